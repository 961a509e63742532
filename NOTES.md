# Notes

## Open questions
- **Is one instant's risk acceptable in a move to another disk?** Linux can't remove a file only if it's
  unchanged. So a file that takes the original's name between the last look and its removal is lost, and
  so is a write that begins then. This is an exception to rule 1. The alternative is to rename the
  original to a hidden name and check it there, but a crash would then hide a file until the next run.
- **Should a move to another disk keep extended attributes?** They're dropped, and with them any tags,
  or a browser's note of where the file came from. Keeping them means letting filer write to a file
  after it has been made, which it never does today. And a disk such as FAT can't hold them.
- **Should `check` find every circle?** It follows one made-up file for each rule. So it passes rules that
  send `bill*` one way and `*.pdf` back, though `explain`, `run` and `watch` report a real `bill.pdf`
  and leave it. The alternative is to try each combination of rules, which could be slow.
- **What is "back and forth"?** The spec names one folder, but a file can only come back if the place
  that it goes to is looked at too. So a rules file may watch several folders. A file goes back and
  forth if the rules would return it to a folder that it had left, or to a name that it had had, or
  would never stop renaming it.
- **What is a "partial-download companion"?** The spec lists none, so README.md lists the endings that
  the usual browsers and download tools use. They can't be changed in the rules file. Finished pieces
  of a larger download, such as `a.mp4.part-Frag3` or `a.f137.mp4`, are filed once they've settled,
  unless a rule keeps them. Should axel's `.st`, lftp's `.lftp-pget-status` and Chrome's `.crswap` count
  too? A paused download of theirs is filed. Finished files can end in `.st`, and would never be filed.
- **Should `age = 1d` last all day?** Ages are compared in seconds, so it's true for one second.
- **Should `watch` go on without inotify?** It stops if it can't get a watch, though it could look
  every minute instead. `run` does go on, but lists a large folder again after each move, so 5,000 files
  take about five times as long. The alternative is to let a new companion go unseen for a second.
- **Should `watch` notice an edit of the rules?** It keeps the old ones until it's started again. Reading
  them again could apply a half-finished edit to every file.
- **Which date and age?** Both come from the time the file was last modified. A tool that keeps the
  server's date, as wget does, makes a new download look old.

## Rules that must always hold
1. No file of mine is ever lost or overwritten, whatever fails. A namesake gets a number.
2. The first rule that matches a file alone decides where it goes.
3. An unfinished download stays put, and so does a file with a partial-download companion, or one that
   hasn't settled.
4. A file that the rules would move back and forth isn't moved, and I'm told which rules they are.
5. Whatever a download is called, it can't leave the folder that my rule names.
6. A rule is only called beaten if there's no file that it could win.
7. Asking for a check or an explanation changes nothing.

## Other rules that a user would notice
- Hidden files, folders, links and pipes are never moved, and subfolders aren't looked into. A rules
  file that's in a watched folder is filed like any other file.
- Moving a file counts as a change to its other hard links, so each of those waits for a later `run`.
- A companion holds its file for as long as it's there, however old it is.
- Linux can only tell that a file is open for writing if it's the user's own and on a local disk. Any
  other file just has to settle.
- `run` waits for the settle time once. A file that changes or arrives meanwhile is left for the next
  run. `run` and `watch` say nothing of a file that the rules leave where it is.
- A namesake gets the first free number from 2, even if its contents are the same. A name that a
  download is waiting for counts as taken, and one that has no room for its number is shortened. A
  number that another program frees may be passed over until the next run, or `watch`'s next look.
- A file that's being copied to another disk takes the next number if a download begins to wait for its
  name meanwhile. If the original is removed or replaced meanwhile, the copy stays and counts as filed.
- `explain` doesn't try a move, so it can't foresee that one will fail, as when a file is in a folder's
  way. Nor does it foresee that a disk will take two new names in different cases for namesakes.
- A folder that can be written but not listed still takes files.
- A file that's already in its rule's folder under a number keeps that number while the plain name is
  taken.
- On a disk that ignores case, a `rename` that would only change a name's case leaves it as it is.
- Each `*` takes as little as it can. `{ext}` has no dot, and includes the tar of tar.gz. For a file with
  no extension, `.{ext}` gives nothing.
- If a destination would have an empty name, `.`, `..` or more than 255 bytes, the file is reported and
  stays. From a folder's first `{field}` on, a link isn't followed out of the folder before it.
- A route of 1,000 steps, or one on which a rule keeps lengthening a name until it's too long, is
  reported as endless.
- `check` follows one made-up file for each rule and doesn't look at the folders, so only a real file
  may show that rules go back and forth. The other commands print its warnings too, and carry on.
- If it would take more than 50,000 made-up names to tell whether a rule can win, `check` warns that
  it can't tell. The rule is still applied.
- Dates are local, and a file that's dated in the future has an age of 0.
- A file that the user may not read is reported and stays if the first rule whose other tests it passes
  tests its opening bytes, or if it would have to be copied to another disk.
- An entry that can't be examined, such as a dead mount, is reported unless its name keeps it there
  anyway. The rest of its folder is still filed.
- A watched folder that's missing is reported, and the others are still filed. A file that would land
  in it is still judged there. Two `watch` lines that lead to one folder by different paths stop the
  program, even if it's missing.
- `watch` reads the rules once. It looks again at least every minute or so, reports each problem once,
  and retries a failed move after five minutes.
