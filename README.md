# filer

Filer keeps a downloads folder tidy on Linux. You write rules about the names, sizes, ages and opening
bytes of files, and it moves each file to the folder that the first matching rule names. It waits until a
file has stopped changing, leaves unfinished downloads alone, and numbers a file whose name is taken. It
also records every move, so that you can take one back.

## Try it
Build filer with `stet build`, and copy `tmp/main` to a folder on your PATH as `filer`. Then go to an empty
scratch folder and paste these lines, which make some downloads and a file of rules. Nothing in this example
touches anything outside that folder.

```sh
mkdir Downloads Texts
echo 'a bill' > Downloads/invoice-acme-7.pdf
echo 'new notes' > Downloads/notes.txt
echo 'old notes' > Texts/notes.txt
touch Downloads/film.mkv Downloads/film.mkv.part Downloads/song.ogg
cat > rules <<'END'
watch Downloads
settle 1s

rule invoices
  name invoice-*-*.pdf
  move Invoices/{1}
  rename {2}.pdf

rule texts
  name *.txt | *.pdf
  move Texts
END
```

`explain` says what would happen to each file, and moves nothing. `run` makes the moves, and `undo` takes
them back.

```console
$ filer explain rules
Downloads/film.mkv stays: film.mkv.part is still downloading
Downloads/film.mkv.part stays: it's an unfinished download
Downloads/invoice-acme-7.pdf -> Invoices/acme/7.pdf (rule "invoices")
Downloads/notes.txt -> Texts/notes (2).txt (rule "texts")
Downloads/song.ogg stays: no rule matches
$ filer run rules
Downloads/film.mkv stays: film.mkv.part is still downloading
Downloads/invoice-acme-7.pdf -> Invoices/acme/7.pdf (rule "invoices")
Downloads/notes.txt -> Texts/notes (2).txt (rule "texts")
$ filer undo rules
Texts/notes (2).txt -> Downloads/notes.txt (undo 2)
Invoices/acme/7.pdf -> Downloads/invoice-acme-7.pdf (undo 1)
```

## Filing your own downloads
Write a rules file, such as `~/filer.rules`, that begins with `watch ~/Downloads`. Try it with `check` and
`explain`, and then use `run` or `watch`.

| Command | What it does |
|-|-|
| `filer check RULES` | Points out mistakes, rules that earlier ones always beat, and rules that it can see going back and forth. |
| `filer explain RULES` | Says which rule wins each file, and where the file would go. `--why` adds the test that each earlier rule failed. |
| `filer run RULES` | Files what's there now, once it has settled, and prints each move. |
| `filer watch RULES` | Keeps filing until you stop it. It reads the rules only once, so restart it if you change them. |
| `filer history RULES` | Lists every move with its number, oldest first. `--when` adds the local time. |
| `filer undo RULES [MOVES]` | Takes back moves such as `4 7-9`. With no numbers, it takes back the newest `run`, or the newest look by `watch`. |
| `filer release RULES [MOVES]` | Lets the rules have those moves' undone files again. With no numbers, it releases them all. |

Filer exits with 1 if a file couldn't be filed or taken back, or if `check` found something. It exits with 2
if it couldn't start.

### Writing rules
The first rule that matches a file alone decides where it goes. A file has to pass all of a rule's tests, so
a rule with no tests matches everything.

| Line | Meaning |
|-|-|
| `watch FOLDER` | Look at the files that are directly in this folder. Give one or more of these before the rules. |
| `settle 5s` | A file has to stay unchanged for this long, which is 5s by default. This goes before the rules too. |
| `rule TITLE` | A new rule begins. |
| `in FOLDER` | The file is in this watched folder. |
| `name *.pdf` | Its name matches this pattern, where `*` is any text and `?` is one character. Case is ignored. |
| `except draft-*` | Its name doesn't match this pattern. A name that does goes on to the later rules. |
| `size >= 10MB` | Its size compares like this, by `<`, `<=`, `=`, `>=` or `>`. The units are kB, MB, GB, KiB, MiB and so on. |
| `age < 2w` | It was modified this long ago, in s, m, h, d or w. |
| `begins %PDF-` | Its first bytes are this text. |
| `begins-hex 52494646 ???????? 57454250` | Its first bytes are these, where `??` is any byte. |
| `move FOLDER` | Move it to this folder, which is made if need be. |
| `rename NAME` | Give it this name, with or without `move`. |
| `keep` | Leave it where it is. |

Values take no quotes. A relative path starts at the rules file's folder, and `~` is your home folder. A
comment is a line that begins with `#`, or the rest of a line after a `#` with a space or a tab on each side.

`name`, `except`, `begins` and `begins-hex` take several choices with `|` between them. If you repeat one of
those lines, or `in`, you add more choices. If you repeat `size` or `age`, you narrow the range.

`move` and `rename` can use the file's `{name}`, `{stem}` and `{ext}`, and the `{year}`, `{month}` and `{day}`
when it was modified. `{1}`, `{2}` and so on stand for what each wildcard in `name` matched, and a run of `?`
counts as one wildcard.

If a file would land in a watched folder, the rules judge it again there, by the name that it would have.
Filer follows this route to its end, and moves the file straight there. If the rules would bring the file
back, or keep renaming it, filer reports them and leaves the file alone. That's why this rule needs its
`except`:

    rule date the screenshots
      name *.png
      except ????-??-?? *
      rename {year}-{month}-{day} {name}

### Unfinished downloads
A file is an unfinished download if its name ends in .part, .partial, .filepart, .crdownload, .opdownload,
.download, .aria2, .ytdl, .!qB, .!ut, .lftp-pget-status or .crswap, in either case. It stays where it is. It's
also the *companion* of the file that it will become, so `a.zip` stays while `a.zip.part` is beside it. A file
that a program has open for writing stays too.

The downloader axel keeps `a.iso.st` beside `a.iso`, but finished files can end in .st too. So such a name
only counts while a regular file with the rest of the name is beside it, and then both stay.

### Recovering from a bad rule
1. Find the bad moves with `filer history`, and take them back with `filer undo`. You can leave `watch`
   running. The newest move is undone first, and each file gets its old name, with a number if that's taken.
   A file stays where it is if its size or modification time has changed, or if it has a companion or a
   writer. Filer reports that, and you can try again later.
2. Mend the rule. Meanwhile each undone file is *held*, which means that no rule will move it. `run` and
   `explain` say `stays: move 1 was undone`. A hold ends if the file's path, size or modification time changes.
3. Restart `watch` if it's running, and let the files go with `filer release`.

Filer keeps its *record* of moves beside the rules, so the record of `filer.rules` is `.filer.rules.moves`.
`history`, `undo` and `release` go by the record, whatever the rules now say. A symbolic link to the rules
shares their record.

## What's proved
Stet proves these things about the calls that filer makes. The proofs trust Linux and Stet's library to carry
out those calls, and they don't rule out every loss, so read the Limits too. Each point ends with the parts
that are only tested. "No writer" means that Linux showed no program writing to the file.

- **Nothing is overwritten.** Filer calls nothing that's meant to rewrite a file, except for its record,
  which it reads first. It has one rename that could replace a file, and that goes to a name that it has just
  found free. Telling its record from someone else's file is only tested.
- **Only a spare file is removed.** Filer removes a file that it has just copied to another disk, or else the
  copy, and never both. It first renames the file. It then has to find it there with no writer, and with the
  same inode, size and modification time. An original also has to have the checksum that it had when it was
  opened. A copy is only removed once the original, or a file that has taken its name, is seen to be still
  there. Putting files back, and telling that a copy contains nothing else, are only tested.
- **Bringing back a hidden file is harmless.** When filer brings back a file that a crash left hidden, it
  can't replace or remove a file. Choosing those files, and so leaving your own hidden ones alone, is only
  tested.
- **The first rule decides.** Each step of a route is taken by the first rule whose tests the file passes. It
  goes where that rule asks, under that name or with a number. If a route is said to end because no rule
  matches, or because one keeps the file, that's true. Reading the rules, applying each test, working out ages
  and dates, filling in `{fields}` and choosing the number are only tested.
- **`except` is obeyed.** No rule wins a file if one of its `except` patterns matches the name that the file
  has at that step. For any other file, the rule's other tests alone decide. Reading and matching the patterns
  is only tested, and so is that they have no bearing on `{1}` and `{2}`.
- **No route goes back and forth.** A file is only filed at the end of its own route. That route never returns
  to a folder that it had left, or to the same name in the same folder. A route is only called back and forth
  if it does return. Recognizing one folder or name under two spellings, naming the rules at fault, and
  `check`'s warnings are only tested. So is that later runs leave the file at rest.
- **Unfinished downloads stay.** When filer lists a folder, it marks each unfinished download to stay, along
  with the file that it's a companion of. It marks a regular file and its .st file too. A marked file isn't
  filed. Recognizing those names, and passing the marks on to the code that files, are only tested.
- **Files settle first.** A file is only filed once its wait is over, with the inode, size and times that it
  had during that wait. Each wait lasts the whole settle time, and starts again if one of those is seen to
  change. That each look at a folder takes note of every file is only tested.
- **There's a last look.** A file is only filed after a look that found no change in it, no writer, and no
  companion at its old name or its new one. Within a disk, the slow work of syncing the file, making its
  folder and recording its move comes before that look. Between disks, filer looks again before it hides the
  original. It only removes the original after one more look has found the copy in place, with no companion.
  That a look finds every companion, and tells the copy from a file that has replaced it, is only tested. So
  is which companions bring back a hidden original.
- **A move is recorded first.** A file is only filed once an entry with its two names, its size and its time
  has been written and synced. Filer only withdraws that entry if the move was called off or failed. After a
  failure, it also has to find the new name taken, the file still in place, or nothing at the new name. That
  other entries stay in the record is only tested. So are finding the record behind a link, reading it back,
  and the folders that an entry names.
- **Undo only moves a file that matches the record.** That means a regular file at the place where a move put
  one, with the recorded size and time. It goes to the folder that the move took it from. What's proved above
  about overwriting, removing and the last look covers an undo too. Choosing the moves, telling which are
  already undone, working out their folders from the record, and naming the file are only tested.
- **An undone file is held.** Its hold is written and synced before it leaves, and isn't withdrawn if the move
  succeeds. A file is only filed if no hold was found on it after the record was locked and read. Finding the
  hold is only tested, and so is that it lasts until you release or change the file, even after a crash.
- **Asking changes nothing.** `check`, `explain` and `history` write nothing, and `release` moves nothing.

## What's only tested
Most tests run the whole program on a simulated machine, and a few scripts run it on real disks. **NFS, FAT,
disks that ignore case and power cuts have only been simulated.**

- That files do get filed, under the first free number, is tested against two simple models and on a real
  disk. A third model checks runs, undos, releases and edits in any order.
- That no file is lost is tested with failing disks and with two runs at once. Other programs also take, wait
  for, replace and write to a move's two names, before each file operation and while a move waits for the disk.
- `run` and `undo` are killed, signaled and cut off from power before each file operation. Every move has to be
  on record afterward, no original may stay hidden, and no undone file may be filed again.
- An undo meets `watch`, a `run` or a second undo at each file operation.
- Several kinds of link to the rules are tested to share one record. `check` and `explain` are tested to say
  the same however the rules file's path is typed.
- That a rule is called beaten exactly when it can't win is tested against every file of some small worlds.
- That a file's name can't lead it out of its rule's folder is checked on every move, as the program runs.

## Limits
### These can cost a file
- **The last look and the move are separate calls.** A companion that appears in the instant between them
  doesn't stop the move, and a download that's waiting for the new name may later replace the file. Within a
  disk, a file that's written to or replaced in that instant is moved too. The instant is no longer for a
  large or a new file.
- **Linux doesn't show every writer.** It shows none for another user's file or on a network disk, so those
  files only have to settle. It also misses a program that's stalled inside its call to open the file. In a
  move to another disk, such a program's write is lost if it comes after filer's last reading of the original.
- **Some disks, such as NFS, have no rename that refuses to replace.** A move within one is a link and then a
  removal, and a file that takes the old name between the two is lost. That risk is accepted, since closing it
  would slow every move. If the disk has no hard links either, a namesake that arrives in the instant before a
  move could be replaced.
- **Some companions can go unseen.** A plain `a.zip.part` is always asked for by name, but one with a tag, a
  number or an ending in another case only shows in a listing. So it isn't seen in a folder that can't be
  listed. In a folder of more than 50 names, filer also relies on Linux's notices of change, and another
  machine's writes to a network disk send none. Such a companion can then be missed for a second, or for ten
  times as long as the folder takes to list.

### Moves to another disk
- Filer copies the file, hides the original, checks it and then removes it. A crash can leave both files, and
  the next run files the original again under a number. A failure to look at the copy does the same, and that
  copy isn't on record.
- A crash during the copy leaves a hidden file that ends in `.saving~` at the destination. It stays until that
  name is next copied there.
- A copy that has to be taken back first gets a very large number, and a crash can leave it with that name.
  It stays as a duplicate if it matches neither the original's old contents nor its new ones.
- If you remove or replace the original during the copy, and a download also begins to wait for the new name,
  the copy stays under a number and isn't on record.
- The original is read twice more for its checksum, and it's hidden during the second reading. After a signal,
  filer gives that five seconds, and then leaves both the original and its copy in sight.
- A copy keeps the file's times, and its mode less the umask. It loses its extended attributes and its holes,
  and it belongs to whoever runs filer.
- Such a move locks the watched folder, so don't run filer under `flock` on that folder.

### Undo
- Undo knows a file by its place, size and modification time. It takes any file that matches in all three for
  the one that was filed.
- Undo only looks where that move put the file. Say that move 1 took a file from D to E, and move 2 took it on
  to O. If undoing move 2 has to give it a number in E, undoing move 1 says that `E/a.txt has changed`.
- Undo allows for a disk that rounds times, such as FAT. But it says that the file has changed if a crash came
  just after the copy there, or if the file is then taken further back.
- Undo can't bring a file back from another disk if its folder there can't be listed, or if that disk ignored
  its time.
- A file that its rule renamed to its own companion gets a number, so `a.zip.partial` goes back as `a (2).zip`.
- If `demo` and `demo.st` have been filed side by side, undo refuses both until you move one.
- A crash in an undo between disks can leave a `.saving~` file, or both the filed file and the one that's back.
  The one that's back is held.

### The record
- After a crash, `history` may list the move that was under way, though it wasn't made.
- The record only grows, by about 300 bytes a move. If you remove it, filer forgets every move and every hold.
- Damage to the record's last entry looks like a crash, so that entry is dropped.
- A hold goes by the file's path, so renaming its folder ends it.
- If the rules use `~`, HOME has to be a full path. Otherwise the record can name the wrong folder, and undo
  then says that the file has gone.

### Names and rules
- A shell's `$HOME`, `~ann`, quotes, `[ab]` and `*.{jpg,png}` are taken literally. So are commas, and a `#` that
  ends a line or begins a word. `check` doesn't warn of those.
- Names are compared by their characters, so `*résumé*` misses a name whose accents are separate characters,
  as they can be from a Mac.
- `check` follows just one made-up file for each rule, so it can miss rules that go back and forth. A real file
  that they would trap is still reported, and stays.
- A namesake in a watched folder on a file's route gives the file a number, even if the namesake is about to
  leave. Later rules judge the file by that name, and it keeps the number.
- On a disk that ignores case, a watched folder that isn't there yet is only recognized in the case that its
  `watch` line has.

### Speed
- Each move waits for its entry in the record to be synced.
- A rule that keeps renaming is slow to report, at up to 15 ms a file.
- A hundred rules that have only `except *word*` take some seconds to check, and every command that reads the
  rules checks them.
