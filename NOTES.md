# Notes

## Open questions
- **What is "back and forth"?** The spec names one folder, but a file can only come back if the place
  that it goes to is looked at too. So a rules file may watch several folders. A file goes back and
  forth if the rules would return it to a folder that it had left, or to a name that it had had, or
  would never stop renaming it.
- **What is a "partial-download companion"?** The spec lists none, so README.md lists the endings that
  the usual browsers and download tools use. They can't be changed in the rules file.
- **Which date and age?** Both come from the time the file was last modified. A tool that keeps the
  server's date, as wget does, makes a new download look old.

## Rules that must always hold
1. No file of mine is ever lost or overwritten, whatever fails. A namesake gets a number.
2. The first rule that matches a file alone decides where it goes.
3. An unfinished download stays put, and so does a file with a partial-download companion, or one that
   hasn't settled.
4. A file that the rules would move back and forth isn't moved, and I'm told which rules they are.
5. Whatever a download is called, it can't leave the folder that my rule names.
6. A rule is only called beaten if there's no file that it could win.
7. Asking for a check or an explanation changes nothing.
