# Notes

## Rules that must always hold
### My files are safe
1. No file of mine is ever lost or overwritten, by filing or by `undo`, whatever fails. That includes one
   that arrives or is written to during a move to another disk. A namesake gets a number. I accept one
   instant's risk in a move within an NFS disk (README.md, Limits).
2. An unfinished download stays put, and so does a file with a partial-download companion, or one that
   hasn't settled.
3. What happens to a file or its new name before the last instant of a move is heeded, whatever its size,
   in `undo` and between disks too.
4. After a crash, the next `run` or `watch` leaves no file of mine under a hidden name that filer gave it.
   The next `undo` also brings back what a crash in an undo left hidden. My own hidden files are never
   touched.
5. Asking for a check, an explanation or the history changes nothing.

### My rules decide
6. The first rule that matches a file alone decides where it goes, and a rule never matches a file whose
   name one of its `except` patterns matches.
7. A file that the rules would move back and forth isn't moved, and I'm told which rules they are.
8. Whatever a download is called, it can't leave the folder that my rule names.
9. A rule is only called beaten if there's no file that it could win.
10. Typing the rules file's path in full, or from any folder, changes only how paths are printed.

### I can take a move back
11. Every move that filer makes is on record, even if it's killed or the power fails just then.
12. Undo moves only a file that filer filed.
13. No rule moves an undone file until I release or change it, even with `watch` running, or after a crash.
    It stays held by whichever path I reach its record.

## Other rules that a user would notice
### Which files are filed
- Hidden files, folders, links and pipes are never moved, and subfolders aren't looked into. A rules
  file that's in a watched folder is filed like any other file.
- A file that the user may not read is reported and stays if the first rule whose other tests it passes
  tests its opening bytes, or if it would have to be copied to another disk.
- Anything that can't be examined, such as a dead mount, is reported unless its name keeps it there
  anyway. The rest of its folder is still filed.

### Unfinished downloads
- A companion makes its file stay for as long as it's there, however old it is.
- A companion may have a tag in its name. `a.zip` waits for `a.TAG.zip.part`, and `a` waits for `a.TAG.part`
  if the tag is eight letters, digits, `-` or `_`. `a.txt` also waits for `a.txt.1.crswap`, with any digits
  from 0 to 9 for its number.
- The list of endings is fixed. Finished pieces of a larger download, such as `a.mp4.part-Frag3` or
  `a.f137.mp4`, are ordinary files.
- The ending .st may be in either case, but the rest of the name has to match exactly. It takes no tag, and
  never makes another name count as taken. So a move may put `demo` and `demo.st` side by side, and in a
  watched folder both then stay. A file that only passes through that folder on its route doesn't stop there.
- A folder or a link named `demo.st` makes `demo` stay too, and a `demo` that can't be examined makes
  `demo.st` stay.

### Patterns and fields
- Each `*` takes as little as it can. `{ext}` has no dot, and includes the tar of tar.gz. For a file with
  no extension, `.{ext}` gives nothing.
- A rule needs no `name` to have an `except`, whose wildcards have no bearing on `{1}` and `{2}`.
- Ages are compared in seconds, so `age = 1d` is true for one second. Dates are local, and a file that's
  dated in the future has an age of 0.
- If a destination would have an empty name, `.`, `..` or more than 255 bytes, the file is reported and
  stays. From a folder's first `{field}` on, a link isn't followed out of the folder before it. That's
  reported as "access is denied", with advice about package.stet that doesn't apply.

### Folders
- A watched folder that's missing is reported, and the others are still filed. A file that would land
  in it is still judged there. Two `watch` lines that lead to one folder by different paths stop the
  program, even if it's missing.
- A relative path is the same as a full one that leads to the rules file's folder and then goes on alike,
  as `Downloads` and `~/Downloads` do in the home folder. Two such `watch` lines count as one, and the folder
  is printed as the first spells it. `in` and `check` see through no other link or `..`.
- A folder that can be written but not listed still takes files.

### Namesakes
- A namesake gets the first free number from 2, even if its contents are the same. A name that a
  download is waiting for counts as taken, and one that has no room for its number is shortened. A
  number that another program frees may be passed over until the next run, or `watch`'s next look.
- A file that's already in its rule's folder under a number keeps that number while the plain name is
  taken.
- On a disk that ignores case, a `rename` that would only change a name's case leaves it as it is.

### Going back and forth
- A file goes back and forth if the rules would return it to a folder that it had left, or to a name
  that it had had, or would never stop renaming it.
- A route of 1,000 steps, or one on which a rule keeps lengthening a name until it's too long, is
  reported as endless.

### `check` and `explain`
- `check` doesn't look in the folders. The other commands that read the rules print its warnings too, and
  carry on.
- A rule's made-up file is as new as its `age` allows, so it's today's if there's no `age`. If earlier rules
  take all of those, it's the newest that they leave. Its date is local, or in UTC if the time zone is unknown.
- `check` heeds `except`. A rule isn't beaten if it can win a name that the earlier ones leave out, and it
  never wins if its own `except` leaves out all of its names.
- If it would take more than 50,000 made-up names to tell whether a rule can win, `check` warns that
  it can't tell. The rule is still applied. Names that are made to fit earlier rules' `except` count too.
- `explain` doesn't try a move, so it can't foresee that one will fail, as when a file is in a folder's
  way. Nor does it foresee that a disk will take two new names in different cases for namesakes.

### `run` and `watch`
- Neither says anything of a file that the rules leave where it is.
- `run` waits for the settle time once. A file that changes or arrives meanwhile is left for the next
  run. It only waits once more for an original that was hidden and put back because its new name was
  taken.
- Moving a file counts as a change to its other hard links, so each of those waits for a later `run`.
- `watch` looks again at least every minute or so, reports each problem once, and retries a failed move
  after five minutes. A file that was hidden and put back only settles again.
- `watch` stops if it can't use inotify. `run` goes on without it, but is slower in a large folder.
- If filer's output can't be written, it goes on filing and exits with 101. A closed pipe ends it.

### Moves to another disk
- A copied original gets a hidden name, such as `.filer-moving-000f9ea893099dd8-a.txt`, or goes in a hidden
  folder if its name is long. If it was written to, or another file took its name, that file is put back and
  filed in its turn, with a number if the name has been taken again.
- A file that's being copied takes the next number if a download begins to wait for its name meanwhile.
  If the original is removed or replaced meanwhile, the copy stays and counts as filed. If it's written to
  or can't be removed, it stays, and its copy is taken back. If the copy is removed or replaced before the
  original has gone, it's made again.
- While an original is hidden, a new .aria2, .lftp-pget-status or .st companion brings it back. Any other
  companion, or one whose file has taken the name, is a new download's that found the name free. That would
  replace the file (rule 1), so the move goes on. An original that has to come back then gets a number.
- After a crash, a hidden original is brought back without a word, and then settles like any other file. It
  gets a number if a download has begun to wait for its name since. Until then, `explain` only says that
  it's hidden. One that can't be brought back is reported.
- If the other disk rounds a copy's modification time down, by less than two seconds, the file counts as
  filed with that time.

### The record of moves
- The record is made by the first move. A file whose move can't be recorded is reported as failed, and stays.
- If something else has the record's name, every command but `check` leaves it alone and exits with 2, as
  `watch` does if that happens later. An empty `.NAME.moves` counts as filer's. A link or a folder doesn't, and
  nor does a record that has whole entries after some damage. One that can't be read stops a command too.
- The record has relative paths from its own folder. So they survive moving it together with the folders
  that they name, but not moving it alone.
- `history`, `undo` and `release` work without the rules file, even by a link that leads nowhere, but exit
  with 2 if the record is missing too.
- A move that fails, or that the last look calls off, takes no number. One that a crash cut off keeps it.
- Moves on one record take turns, so `undo` and `release` wait for a copy that's under way. `history` and
  `explain` wait a second at most, and `history` may then list that move.

### Links to the rules file
- A symbolic link's record is the one beside the file that the links finally lead to, and is named after that
  file, even if it has gone. A link to a pipe isn't followed.
- A link that already has a record beside it, even an empty one, keeps using that. In a chain of links, only the
  one that's typed can. Anything with that record's name counts, and stops the command if it isn't filer's.
- Relative paths in the rules start at the folder of the path that I type, which is the link's. By either path,
  `history` and `undo` go by where the files really went.
- A copy or a hard link is another rules file, with a record of its own.

### `undo`, holds and `release`
- A range that runs backward is malformed, and a number that's given twice counts once.
- A file goes straight back to its old folder, whatever its route was. It also gets a number if a download is
  waiting for its old name.
- `undo` doesn't wait for a file to settle. A folder or a link at the file's name counts as a change. A file
  goes back even if its rule gave it a hidden name, or the ending of an unfinished download.
- An undo that a crash cut off counts as made if the file, or a whole copy, has reached its old folder.
- Each rules file has its own record, so a hold doesn't bind the rules in another file.
- `watch` says nothing of a held file. Undoing an earlier move can still take that file further back.
- A hold applies again if its file is put back as it was, unless filer has moved that file meanwhile.
  `release` ends such a hold too, but only prints those whose files are there.
