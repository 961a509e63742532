# Reviews

## 2027-01-07, after `except` (603462e)
Three bugs, none of which loses a file. Unless they say otherwise, the rules below begin with `watch D`
and `settle 0s`.

### Bugs, worst first
**1. A link to the rules file has a record of its own, so an undone file is filed again.**
`filer.rules` is a symbolic link to `dotfiles/filer.rules`, which has `watch ~/Downloads`, `settle 0s`,
`rule oops` and `move ~/Junk`. There's one download, `a.txt`.

    filer run dotfiles/filer.rules     files a.txt
    filer history filer.rules          prints nothing
    filer undo filer.rules             "nothing to undo", and exits with 0
    filer undo dotfiles/filer.rules    takes it back, and holds it
    filer run filer.rules              files a.txt again, with no warning

The file should stay: no rule moves an undone file until it's released or changed (NOTES.md, rule 11).
The one exception is for "the rules in another file", and this is the same file. `history` and `undo`
should find the move too. README.md's "`.NAME.moves`, beside it" can be read as beside the link, but
nothing warns that one set of rules then has two records, as when a service uses one path and I type
the other.

**2. `check` says that a sound rule would keep renaming a file.**

    rule shots
      name *.png
      except 20??-??-?? *
      age < 1w
      rename {year}-{month}-{day} {name}

`check` should find no problem. A file under a week old gets a date that begins with 20, and is then
left out. It prints `a file such as D/x.png would stay: rule "shots" would keep renaming it` and exits
with 1. `run` prints that warning each time too, while it renames that very `D/x.png` once, to
`D/2027-01-07 x.png`. The warning also comes without the `age` line, which is README.md's example
with `20??` in place of `????`.

**3. `undo` numbers a file whose old name is free, if its rule gave it a download's ending.**
`D/a.zip` has one byte, and is alone in its folder.

    rule cut short
      name *.zip
      size < 1kB
      rename {name}.partial

After `run`, `undo` should bring back `D/a.zip`. README.md promises the old name unless that's taken or
waited for, and NOTES.md says that such a file goes back. Nothing is downloading, and there's no other
file. It prints `D/a.zip.partial -> D/a (2).zip (undo 1)` and exits with 0. So do `.part` and `.download`:
5,000 files came back with numbers.

### For the owner to decide
I saw each of these. Most are named in README.md or NOTES.md, and may be just what you want.
- **Undo can take the wrong file.** `a.txt` was filed as `O/x.txt` and then moved away by hand. `b.txt`,
  with the same size and time, was filed there next. `undo 1` brought `b.txt` back as `a.txt`, with no
  warning, though the record shows that move 2 put it there. Files from one archive often share a time.
- **Filer can make a pair that it won't undo.** `demo` and `demo.st`, filed to one folder by two runs,
  are both refused by `undo` as an unfinished download, until one is moved by hand.
- **A namesake on the way changes the route.** One rule sends `D/a.pdf` to the watched E, and another sends
  `E/a.pdf` on to O. If E has an `a.pdf` that's about to leave, the first file ends at `E/a (2).pdf` for
  good. Under a wider second rule it reaches O with that number, though the plain name is free there.
- **Parts of a live download are filed:** `v.mp4.part-Frag3` beside `v.mp4.part`, `v.f137.mp4` beside
  `v.f140.m4a.part`, and `c.txt` beside `c.txt.1.crswap`. So is a file whose companion comes in the
  instant before the move, which I saw by delaying that call.
- **A move to another disk and its undo don't restore everything.** The download's origin (an extended
  attribute) was gone, mode 775 became 755, and an empty sparse file took up 500 MB.
- **A move to another disk can leave a duplicate** after one failed look at the copy, and not only after a
  crash. That copy isn't on record, so `undo` leaves it. Under `flock` on the watched folder, the move waits
  and tells me to look for a WASI crash.
- **A rule that keeps renaming is slow to report.** With `rename _{name}`, each `run` or `explain` of 3,000
  files took about 45 s. With a date in front it took 4 s.
- **`check` is unsure, or misses a circle.** It said "may never win" for 259 of 17,725 random rules files
  of 3 to 14 everyday rules with `except`, each within a second. 100 rules that had only `except *word*`
  took 14 s. It passes rules that send `bill*` one way and `*.pdf` back, though `run` reports the file.
- **A `#` at the end of a line isn't a comment.** `name *.pdf #` then matches no PDF, and `move T #texts`
  makes a folder called `T #texts`.
- **A link that leads out of a `{year}` folder** is refused as "access is denied", with advice to edit
  package.stet, which a user can't follow.

### What else I tried, and found sound
- `check`'s "never wins" against brute force, for 26,184 random rules files with `except` and sizes.
- About 24,000 random pairs of watched folders, with links, namesakes and `except`. `run` did what `explain`
  said, lost nothing and came to rest, and `undo` restored every name. The only exceptions that I saw were
  a file in a folder's way, and the `.st` pair above.
- A kill, and an I/O error, at each file call of `run` and `undo`, within ext4 and to tmpfs: 2,062 cases.
  Signals during a 2 GB copy. Two `watch`es, with `run`, `undo` and `release` at once, on 2,755 arrivals.
- Names that aren't UTF-8, or have line breaks or 255 bytes. Times from before 1601 to after 9999, ten
  spellings of TZ, hard links, a record that's cut short, rules from a pipe, and `nohup`.
- Filing and undoing 20,000 files, 10,000 namesakes, and 10,000 new folders: at most 11 s for each command.

Not tried: NFS, FAT, disks that ignore case or are full, real power cuts, and files that the user may
not read or doesn't own.

## 2027-01-07, a second look at the same code (e735023)
Three more bugs, and the first can cost a file. The code hasn't changed, so the three above are still open.

### Bugs, worst first
**1. A large file that was just downloaded is moved a second or more after its last look.** What happens
in that time goes unseen. D and Big are on one disk, `settle` has its default, and I delayed no call.

    watch D
    rule large
      size > 100MB
      move Big

    head -c 2G /dev/zero > D/a.iso
    filer run rules &
    until [ -d Big ]; do sleep 0.01; done; sleep 0.3

Then do one of these, while `a.iso` is still in D. Each time, filer prints
`D/a.iso -> Big/a.iso (rule "large")` and no warning.

| Then | The right answer | What happened |
|-|-|-|
| `echo other > Big/a.iso.part` | The file gets a number, since a download is waiting for its name (NOTES.md) | It took that name. When the download finished, by `mv Big/a.iso.part Big/a.iso`, the 2 GB file was lost |
| `echo small > new; mv new D/a.iso` | The new file stays. It hasn't settled, and no rule matches it (rules 2 and 3) | Its 6 bytes were filed by `size > 100MB`. `undo` then refused: `Big/a.iso has changed` |
| `touch D/a.iso.aria2` | The file stays with its companion (rule 3) | It was filed, and the companion was left behind |

README.md's Limits accept a companion or a write in "the instant" between the look and the move, and say
nothing of a file that's replaced. On this fast disk, that instant was 0.3 s for 500 MB and 1.2 s for 2 GB.
After `sync D/a.iso` it was 1 ms, so expect a slow disk to make it longer.

**2. Renaming a watched folder ends its holds.** The rules are `watch D`, `settle 0s`, `rule all` and
`move O`, and there's one file, `D/a`.

    filer run rules; filer undo rules
    mv D D2; sed -i 's/watch D/watch D2/' rules
    filer run rules

The file should stay, since it was neither released nor changed (NOTES.md, rule 11). README.md says that a
hold "lasts while the file's name, size and modification time stay the same, whatever the rules say".
The last `run` prints `D2/a -> O/a` and exits with 0. If a hold is meant to go by its path, both should say so.

**3. One rules file is accepted or refused, by how its path is typed.** This is `~/filer.rules`:

    watch ~/Downloads
    watch ~/Desktop
    rule papers
      in Downloads
      move Papers

A relative path starts at the rules file's folder, so `in` names a watched folder. `filer check ~/filer.rules`
finds no problem, and `filer run ~/filer.rules` files by it. But in the home folder, `filer check filer.rules`
and `filer run filer.rules` print ``filer.rules:5: no `watch` line names Downloads`` and exit with 2. It's
the same with `watch Downloads` and `in ~/Downloads`. And if two rules go back and forth by `move Desktop`
and `move Downloads`, `check` only reports them when it's given the full path.

### For the owner to decide
- **Some moves to another disk can't be undone.** A folder there that can be written but not listed takes
  the file, and `undo` then fails with "access is denied". If the disk ignores the time that it's given,
  `undo` says that an untouched file "has changed". I saw that one by faking the call.
- **`except *résumé*` doesn't leave out `résumé.pdf`** if the name's accents are separate characters, as they
  can be in a file from a Mac. The two look the same, and the file is filed.
- **A shell's habits pass `check` and mean something else.** `move $HOME/x`, `move ~ann/x` and
  `move "My Docs"` file into new folders with just those names. `name *.{jpg,png}`, `name [ab]*` and
  `name *.jpg, *.png` draw no warning either, though only `*`, `?` and `|` are special.

### What else I tried, and found sound
- `explain` against a separate model in Python, for 34,000 random rules files and 1.5 million files:
  patterns, `except`, every field, opening bytes, sizes, ages, and dates from 1901 to 2242 in 597 time zones.
  No rule that won a file was said never to win.
- Permissions, without the power to override them: unreadable and other users' files, read-only, write-only
  and sticky folders, and a read-only record, within a disk and between two. Nothing was lost or duplicated.
- Disks that are full, or have no locks, syncs, hard links or rename that refuses to replace, all by faking
  those calls. A limit on file size, only 40 open files, closed output, and another program's leases.
- Rules files in oddly named folders, with CRLF or in Latin-1, and odd amounts, times and move numbers.
- 100,000 files: `run` and `undo` took under a minute each, and `release` under a second, in at most 140 MB.
  `watch` filed 1,000 arrivals in about 80 s and stayed under 5 MB. It doesn't wake itself when it's idle.

Still not tried: real NFS, FAT or case-ignoring disks, and real power cuts.
