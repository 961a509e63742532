# filer

Files your downloads into their proper folders, by ordered rules about names, sizes, ages and opening
bytes. It waits for each file to settle, leaves unfinished downloads alone, and numbers namesakes, as
in `a (2).pdf`. It runs on Linux.

Build it with `stet build`, and copy tmp/main to a folder on your PATH as `filer`. Then write a file
of rules, such as `~/filer.rules`:

    watch ~/Downloads

    rule invoices
      name invoice-*-*.pdf
      move ~/Documents/Invoices/{1}
      rename {year}-{month} {2}.pdf

    rule pictures
      begins-hex 89 50 4e 47 | ff d8 ff
      move ~/Pictures/{year}

    rule disk images
      name *.iso | *.img
      keep

    rule old and large
      age > 30d
      size >= 100MB
      move ~/Downloads/Old

| Command | What it does |
|-|-|
| `filer check ~/filer.rules` | Points out mistakes, rules that earlier ones always beat, and rules that it can see going back and forth |
| `filer explain ~/filer.rules` | Says which rule wins each file and where it would go, and moves nothing. `--why` adds the test that each earlier rule failed |
| `filer run ~/filer.rules` | Files what's there now, once it has settled, and prints each move with its rule |
| `filer watch ~/filer.rules` | Keeps doing that until it's stopped |

The exit code is 1 if a file couldn't be filed or `check` found something, and 2 if it couldn't start.

## Rules
The first rule that matches a file alone decides where it goes. A file has to pass all of a rule's
tests, so a rule with none matches everything. Values take no quotes. A comment is a line that begins
with `#`, or the rest of a line after ` # `. A relative path starts at the rules file's folder.

| Line | Meaning |
|-|-|
| `watch FOLDER` | Look at the files directly in this folder. Give one or more, before the rules |
| `settle 5s` | How long a file has to stay unchanged (5s by default). This goes before the rules too |
| `rule TITLE` | Begins a rule |
| `in FOLDER` | The file is in this watched folder |
| `name *.pdf` | `*` is any text and `?` is one character. Case is ignored |
| `size >= 10MB` | Compare by `<`, `<=`, `=`, `>=` or `>`. Units are kB, MB, GB, KiB, MiB and so on |
| `age < 2w` | The time since it was modified, in s, m, h, d or w |
| `begins %PDF-` | Its first bytes are this text |
| `begins-hex 52494646 ???????? 57454250` | Its first bytes are these, where `??` is any byte |
| `move FOLDER` | Move it to this folder, which is made if need be |
| `rename NAME` | Give it this name, with or without `move` |
| `keep` | Leave it where it is |

`name`, `begins` and `begins-hex` take several choices with `|` between them. Repeating one of those
lines, or `in`, adds choices too, while repeating `size` or `age` narrows the range.

`move` and `rename` can use `{name}`, `{stem}`, `{ext}`, the `{year}`, `{month}` and `{day}` that the file
was modified, and `{1}`, `{2}` and so on for what each wildcard in `name` matched. A run of `?` counts
as one wildcard.

**Unfinished downloads.** A name that ends in .part, .partial, .filepart, .crdownload, .opdownload,
.download, .aria2, .ytdl, .!qB or .!ut stays put, and so does the file that it's a companion of: `a.zip`
waits for `a.zip.part` or `a.TAG.zip.part`. So does a file that a program has open for writing.

**Back and forth.** A file that would land in a watched folder is judged again there, and is moved
straight to where that ends. If the rules would bring it back, they're reported and it isn't moved.

## What's proved
- The program calls nothing that replaces or rewrites a file. All that it removes is a file that it has
  just copied to another disk, or that copy.
- Each step of a file's route is taken by the first rule whose tests it passes. Reading the rules,
  applying each test to a file and building destinations are only tested.
- A file is only moved to the end of a route that never returns to a folder that it had left, or to a
  place that it had had, and a route is only called back and forth if it does return. Recognizing one
  folder under two spellings is only tested.
- A file isn't moved if its name was judged unfinished or a companion was found for it, and it's only
  moved after a last look has found no companion, no writer and no change. Finding those, and timing
  the wait, are only tested.
- `check` and `explain` write nothing.

## What's only tested, or checked as it runs
- That files do get filed is tested against a simple model, and on a real disk.
- That no file is lost is tested with kills, power cuts, failing disks and two runs at once.
- That a rule is called beaten exactly when it can't win is tested against every file of small worlds.
- That a name can't lead out of its rule's folder is checked on every move.

A move to another disk is a copy and then a removal. A crash between them leaves both, and the next run
files the original again under a number. A write that begins in the instant between the last look and
that removal would be lost. Such a copy keeps the file's times and its mode, less the umask, but not
its extended attributes.
