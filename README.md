# filer

Files your downloads into their proper folders, by ordered rules about names, sizes, ages and opening
bytes. It waits for each file to settle, leaves unfinished downloads alone, and numbers namesakes, as
in `a (2).pdf`. It remembers every move, so you can take one back. It runs on Linux.

Build it with `stet build`, and copy tmp/main to a folder on your PATH as `filer`. Then write a file
of rules, such as `~/filer.rules`:

    watch ~/Downloads

    rule invoices
      name invoice-*-*.pdf
      move ~/Documents/Invoices/{1}
      rename {year}-{month} {2}.pdf

    rule pictures
      begins-hex 89 50 4e 47 | ff d8 ff
      move ~/Pictures/{year}

    rule disk images
      name *.iso | *.img
      keep

    rule old and large
      age > 30d
      size >= 100MB
      move ~/Downloads/Old

| Command | What it does |
|-|-|
| `filer check ~/filer.rules` | Points out mistakes, rules that earlier ones always beat, and rules that it can see going back and forth |
| `filer explain ~/filer.rules` | Says which rule wins each file and where it would go, and moves nothing. `--why` adds the test that each earlier rule failed |
| `filer run ~/filer.rules` | Files what's there now, once it has settled, and prints each move with its rule |
| `filer watch ~/filer.rules` | Keeps doing that until it's stopped |
| `filer history ~/filer.rules` | Lists every move with its number, oldest first. `--when` adds the local time |
| `filer undo ~/filer.rules [MOVES]` | Takes back moves such as `4 7-9`, or else those of the newest `run` or look by `watch` |
| `filer release ~/filer.rules [MOVES]` | Lets the rules file those moves' undone files again, or else all of them |

The exit code is 1 if a file couldn't be filed or taken back, or `check` found something, and 2 if it
couldn't start.
If its output can't be written, it goes on filing and exits with 101, but a closed pipe ends it.

## Rules
The first rule that matches a file alone decides where it goes. A file has to pass all of a rule's
tests, so a rule with none matches everything. Values take no quotes. A comment is a line that begins
with `#`, or the rest of a line after a `#` with a space or a tab on each side. A relative path starts at
the rules file's folder, however you type that file's path.

| Line | Meaning |
|-|-|
| `watch FOLDER` | Look at the files directly in this folder. Give one or more, before the rules |
| `settle 5s` | How long a file has to stay unchanged (5s by default). This goes before the rules too |
| `rule TITLE` | Begins a rule |
| `in FOLDER` | The file is in this watched folder |
| `name *.pdf` | `*` is any text and `?` is one character. Case is ignored |
| `except draft-*` | Its name matches none of these patterns, which are written as for `name` |
| `size >= 10MB` | Compare by `<`, `<=`, `=`, `>=` or `>`. Units are kB, MB, GB, KiB, MiB and so on |
| `age < 2w` | The time since it was modified, in s, m, h, d or w |
| `begins %PDF-` | Its first bytes are this text |
| `begins-hex 52494646 ???????? 57454250` | Its first bytes are these, where `??` is any byte |
| `move FOLDER` | Move it to this folder, which is made if need be |
| `rename NAME` | Give it this name, with or without `move` |
| `keep` | Leave it where it is |

`name`, `except`, `begins` and `begins-hex` take several choices with `|` between them. Repeating one of
those lines, or `in`, adds choices too, while repeating `size` or `age` narrows the range.

`move` and `rename` can use `{name}`, `{stem}`, `{ext}`, the `{year}`, `{month}` and `{day}` that the file
was modified, and `{1}`, `{2}` and so on for what each wildcard in `name` matched. A run of `?` counts
as one wildcard.

**Leaving names out.** A file that fails `except` goes on to the later rules, as after any failed test. A
rule needs no `name` to have one, and its wildcards have no bearing on `{1}` and `{2}`. A file that's judged
again in a watched folder is tested by the name that it would have there, so this renames each just once:

    rule date the screenshots
      name *.png
      except ????-??-?? * | logo*
      rename {year}-{month}-{day} {name}

**Unfinished downloads.** A name that ends in .part, .partial, .filepart, .crdownload, .opdownload,
.download, .aria2, .ytdl, .!qB, .!ut, .lftp-pget-status or .crswap stays put, and so does the file that
it's a companion of: `a.zip` waits for `a.zip.part` or `a.TAG.zip.part`, and `a` for `a.TAG.part` if the
tag is eight letters, digits, `-` or `_`. `a.txt` also waits for `a.txt.1.crswap`, with any digits from 0
to 9 for its number. A file that a program has open for writing stays too.

A name that ends in .st, as axel's records do, is an unfinished download only while a regular file with
exactly the rest of its name is beside it. Then both stay, so two finished files named `demo` and
`demo.st` both stay too. Otherwise it's an ordinary file. An ending may be in either case.

**Back and forth.** A file that would land in a watched folder is judged again there, and is moved
straight to where that ends. If the rules would bring it back, they're reported and it isn't moved.
To warn of that, or of a rule that would keep renaming a file, `check` judges by a made-up file that's as
new as the rule's `age` allows: today's, if it has none. An older file may still get stuck, and is then
reported, and stays.

**Another disk.** A file is copied there first. The original then gets a hidden name, such as
`.filer-moving-000f9ea893099dd8-a.txt`, and is only removed if it's still the file that was copied. A long
name goes in a hidden folder instead. A file that was written to, or that took the original's name, is
put back and filed in its turn, with a number if the name has been taken again. After a crash, the next
`run` or `watch` of that folder brings back whatever has such a name.

## Recovering from a bad rule
Say that a rule has scattered and renamed your downloads. You can leave `watch` running, and be in any
folder.

    $ filer history ~/filer.rules
    1 /home/ann/Downloads/a.txt -> /home/ann/Junk/x.txt (rule "oops")
    2 /home/ann/Downloads/b.txt -> /home/ann/Junk/x (2).txt (rule "oops")
    $ filer undo ~/filer.rules 1-2
    /home/ann/Junk/x (2).txt -> /home/ann/Downloads/b.txt (undo 2)
    /home/ann/Junk/x.txt -> /home/ann/Downloads/a.txt (undo 1)

The files are now held where they are. Mend the rule, and restart `watch` if it's running, since it only
reads the rules once. Then let the files go:

    $ filer release ~/filer.rules
    /home/ann/Downloads/a.txt is released
    /home/ann/Downloads/b.txt is released
    $ filer run ~/filer.rules

**The record** of the rules file NAME is `.NAME.moves`, beside it. A file whose move can't be recorded
is reported as failed, and stays. If that name has something else, every command but `check` leaves it
alone and exits with 2. `history`, `undo` and `release` work whatever the rules file now says.

**A symbolic link** to the rules shares their history and holds. Its record is the one beside the file that
the links finally lead to, and is named after that file, even if it has gone. But a link that already has
a record beside it, even an empty one, keeps using that. Relative paths in the rules start at the folder of
the path that you type, which is the link's. By either path, `history` and `undo` go by where the files
really went. A copy or a hard link is another rules file, with a record of its own.

**Undo** takes the newest move first. Each file goes straight to its old folder under its old name, with
a number if that's taken or waited for. A file stays, and is reported, if its size or modification time
has changed, or if it has a companion or a writer. You can try it again later.

**A hold** lasts while the file's name, size and modification time stay the same, whatever the rules
say. It goes by the file's path, so renaming its folder ends it. `run` and `explain` print
`stays: move 1 was undone`, and `watch` says nothing. Undoing an earlier move can still take the file
further back.

## What's proved
The proofs are about the calls that the program makes, and trust Linux and Stet's library to carry them
out. They don't rule out every loss: see Limits. "No writer" means that Linux showed no program writing
to the file, and it shows none for another user's file or on a network disk.

- **Nothing is overwritten.** The program calls nothing that's meant to rewrite a file, except for its
  record, which it reads first. Its one rename that could replace a file is to a name that it has just
  found free. Telling its record from someone else's file is only tested.
- **Only a spare file is removed.** That's a file that has just been copied to another disk, or its copy,
  and never both. It's first given a new name, and has to be found there with no writer and with the same
  inode, size and modification time. An original also has to have the checksum that it had when it was
  opened. A copy is only removed once the original, or a file that has taken its name, is seen to be still
  there. Putting files back, and telling that a copy holds nothing else, are only tested.
- **Bringing back a hidden file is harmless.** It can't replace or remove a file. Picking the files to
  bring back, so that your own hidden files are left alone, is only tested.
- **The first rule decides.** A file's route is the steps that the rules take it through. Each step is
  taken by the first rule whose tests the file passes, and goes where that rule asks, under that name or
  with a number. If a route is said to end because no rule matches, or one keeps the file, that's true.
  Reading the rules, applying each test, working out ages and dates, filling in `{fields}` and choosing the
  number are only tested.
- **`except` is obeyed.** No rule wins a file if one of its `except` patterns matches the name that the
  file has at that step. For any other file, the rule's other tests alone decide. Reading and matching the
  patterns, and that they have no bearing on `{1}` and `{2}`, are only tested.
- **No route goes back and forth.** A file is only filed at the end of its own route, which never returns
  to a folder that it had left, or to the same name in the same folder. A route is only called back and
  forth if it does return. Recognizing one folder or name under two spellings, naming the rules at fault,
  and that later runs leave the file at rest are only tested. So are `check`'s warnings, which come from
  made-up files.
- **Unfinished downloads stay.** When a folder is listed, each unfinished download is marked to stay, and
  so is the file that it's a companion of, and both of a regular file and its .st. A marked file isn't
  filed. Recognizing those names, and passing the marks on to the code that files, are only tested.
- **Files settle first.** A file is only filed once its wait is over, with the inode, size and times that
  it had during that wait. Each wait is the whole settle time, and starts again if any of those is seen to
  change. That each look at a folder takes note of every file is only tested.
- **There's a last look.** A file is only filed after a look that found no change in it, no writer, and no
  companion at its old name or its new one. Within a disk, the file is synced, its folder made and its move
  recorded before that look, and the rename after it doesn't sync. After a copy it looks again, before it
  hides the original. Once it has read that, it only removes it after one more look, which found the copy in
  place and no companion at its name. That a look finds every companion, and tells the copy from a file that
  has replaced it, is only tested. So is which companions bring back a hidden original.
- **A move is recorded first.** A file is only filed once an entry with its old and new names, its size and
  its time has been written and synced. Filer only withdraws that entry if the move was called off, or
  failed and found the new name taken, the file still in place or nothing at the new name. That entries
  then stay in the record is only tested: no proof says how much is cut when one is withdrawn, or when a
  half-written one is cleared away. So are finding the record behind a link, reading it back, and the
  folders that an entry names.
- **Undo only moves a file that matches the record.** That's a regular file at the place where a move put
  one, with the size and time that are on record. Another file that matches in all three would pass. It
  goes to the folder that the move took it from, and all that's proved above of overwriting, removing and
  the last look covers it. Choosing the moves, telling which are undone already, and the name that the
  file gets are only tested.
- **An undone file is held.** Its hold is written and synced before it leaves, and isn't withdrawn if the
  move succeeds. A file is only filed if no hold was found on it after the record was locked and read.
  Finding its hold, and that the hold lasts until you release or change the file, even after a crash, are
  only tested.
- `check`, `explain` and `history` write nothing, and `release` moves nothing.

## What's only tested, or checked as it runs
- That files do get filed, and under the first free number, is tested against two simple models, and on
  a real disk. One has renames, namesakes, sizes, ages and companions, and checks `explain` too.
- That no file is lost is tested with kills, power cuts, failing disks, two runs at once, and with
  namesakes and downloads that arrive at the destination between any two file operations.
- While a move reads or syncs, within a disk or between two, other programs take or wait for either of
  its names, or both. That has to be heeded until the original has gone.
- In a move to another disk, the original and its copy are replaced, appended to, rewritten and held open
  before each file operation. The run is also killed, signaled and cut off from power before each, and the
  next one has to leave no original hidden.
- `run` and `undo` are killed, signaled and cut off from power before each file operation, within a disk
  or between two. Each move has to be on record, and no undone file may be hidden or filed afterward.
  An undo also meets `watch`, a `run` or a second undo at each operation.
- A move by one path to the rules is listed, undone, held and released by another, for each pair of
  several kinds of link.
- `check` and `explain` are tested to say the same however the rules file's path is typed.
- Runs, undos, releases and edits in any order are tested against a simple model.
- That a rule is called beaten exactly when it can't win is tested against every file of small worlds,
  with `except` and without.
- That a name can't lead out of its rule's folder is checked on every move.

## Limits
The last look and the move are separate calls, so a companion that comes in the instant between them
doesn't stop the move. Nor does a write or a replacement, within one disk, which is then moved too. That
instant is no longer for a large or a new file.

A move to another disk is a copy and then a removal. A crash between them leaves both, and the next run
files the original again under a number. So does a failure to look at the copy, which then isn't on record.
A crash during the copy leaves a hidden file that ends in `.saving~` at the destination, until that name is
next copied there.

A copy has its name before the look that may take it back. It then gets a very large number first, which a
crash can leave it with. It stays as a duplicate if it matches neither what the original held nor what it
holds now. If you remove or replace the original during the copy, and a download begins to wait for the new
name too, the copy stays under a number, and isn't on record.

The original is read twice more for its checksum, and is hidden during the second reading, which takes a
while for a large file. After a signal, filer gives that five seconds, and then leaves both the original
and its copy in sight.

A write can still be lost if it comes after that reading, from a program that Linux didn't show as a
writer. Linux shows none for another user's file or on a network disk. Nor does it show a program that's
stalled inside its call to open the file, from before the file is hidden until filer has asked.

A copy keeps the file's times and its mode, less the umask, but not its extended attributes or its
holes, and it belongs to whoever runs filer. It takes a lock on the watched folder, so don't run filer
under `flock` on that folder.

After a crash, `history` may list the move that was under way, though it wasn't made. A crash in an undo
between disks can leave both the file that's back, which is held, and the one that was filed, or a
`.saving~` file as above. The record only grows, by about 300 bytes a move, and each move waits for it to
be synced. Removing it forgets every move and ends every hold. Damage to its last entry looks like a
crash, so that entry is dropped.

Undo only looks where that move put the file. Say that move 1 took it from D to E, and move 2 from E to O.
If undoing 2 finds its name in E taken, the file gets a number, and undoing 1 then says that
`E/a.txt has changed`.

Undo knows a file by its place, size and modification time, so it takes a file that matches in all three
for the one that was filed. A disk that rounds times, such as FAT, is allowed for. But if a crash comes just
after a copy there, or the file is then taken further back, undo says that it has changed.

Undo numbers a file that its rule renamed to its own companion, so `a.zip.partial` goes back as `a (2).zip`.
It refuses both of `demo` and `demo.st` if they've been filed side by side, until you move one. It can't
bring a file back from another disk if its folder there can't be listed, or if that disk ignored its time.

A namesake in a watched folder on a file's route gives the file a number, even if the namesake is about to
leave. Later rules judge it by that name, and it keeps the number.

Names are compared by their characters, so `*résumé*` misses a name whose accents are separate ones, as
from a Mac. A shell's `$HOME`, `~ann`, quotes, `[ab]` and `*.{jpg,png}` are taken literally, and so are
commas, and a `#` that ends a line or begins a word in a value. `check` doesn't warn of those.

A rule that keeps renaming is slow to report, at up to 15 ms a file. `check` takes some seconds for a hundred
rules that have only `except *word*`, and the other commands that read the rules do too.

Some disks, such as NFS, have no rename that refuses to replace. A move within one is a link and then a
removal, and a file that takes the old name between the two is lost. That instant's risk is accepted,
since closing it would slow every move. If it has no hard links either, a namesake that arrives in the
instant before a move could be replaced. On a disk that ignores case, a watched folder that isn't there
yet is only recognized in the case that its `watch` line has.

In a folder of more than 50 names, the last look relies on Linux's notices of change. Where there are
none, as for another machine's writes to a network disk, a new companion with a tag, a number or an
ending in another case can go unseen for a second, or for ten times as long as the folder takes to list.
In a folder that can't be listed, such a companion isn't seen at all. A plain `a.zip.part` is always
asked for by name.
