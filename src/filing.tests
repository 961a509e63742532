// Whole runs on a fake disk, for the scenes that need links, modes or open files.
import file_details
import io
import system { Disks, FakeDisk }
import unix { FakeWatch }
import ./explaining
import ./wording

with Fs, Disk, Disks, FileInfo, FileControl = FakeDisk.new(), Watch = FakeWatch.new()

fn book_of(text: Str) -> RuleBook {
  rules_file.parse("settle 0s\n{text}", rules_file.Origin { folder: ".", home: none })
}

fn file_paths() -> List<Text> { Fs.files.keys().filter(path => path != ".rules.moves") }

// Runs these rules, and returns the line for each item of the folder `in`. `explain` has to have
// said the same.
fn run_lines(text: Str) -> List<Text> {
  book = book_of(text)
  var explained = List<Text>(), lines = List<Text>()
  explaining.explain(book, Zone.new_utc(), Record.open(".", "rules"), (path, outcome) => {
    if path.cut_last('/').0 == "in" {
      explained.push(wording.outcome_line(book.rules, path, outcome))
    }
  })

  var filer = Filer.new(book, Zone.new_utc(), Record.open(".", "rules"))
  filer.run((path, outcome) => {
    if path.cut_last('/').0 == "in" { lines.push(wording.outcome_line(book.rules, path, outcome)) }
  })

  expect lines == explained
  lines
}

test "a file doesn't go back and forth through a watched folder that isn't there yet" {
  Fs.files["in/a"] = []
  expect run_lines("watch in\nwatch /here/desk\nrule there\nin in\nmove desk\nrule back\nmove in")
    == [
      `in/a stays: rules "there" and "back" would move it back and forth: `
        + "in/a -> /here/desk/a -> in/a",
    ]
  expect io.exists("in/a")
}

const spellings_of_tray: List<Text> = [
  "desk/tray",
  "/here/desk/tray",
  "in/../desk/tray",
  "links/top/desk/tray",
  "links/desk/tray",
  "links/tray",
  "links/chain",
]

fn make_links() {
  io.make_folders("links")
  file_details.make_symlink("..", "links/top")
  file_details.make_symlink("../desk", "links/desk")
  file_details.make_symlink("/here/desk/tray/", "links/tray")
  file_details.make_symlink("./tray", "links/chain")
}

test "a watched folder is told from others however it's spelled, and whenever it's made" {
  make_links()
  io.make_folders(each("in", "desk", "desk/tray"))
  for name in ["b", "c", "d"] { Fs.files["in/{name}"] = [] }
  if each(false, true) { Fs.files["in/a"] = [] }  // Its move makes the folder during the pass.
  watched = each(spellings_of_tray)
  _ = run_lines("""
    watch in
    watch {watched}
    rule back
      in {watched}
      move in
    rule below it
      name a
      move desk/tray/below
    rule there
      name b
      move {each(spellings_of_tray)}
    rule beside it
      name c
      move desk/other
    rule its namesake
      name d
      move other/tray
    """)
  expect io.list_names("in") == ["b"]
}

test "a watched folder that a field names is recognized however it's spelled" {
  make_links()
  io.make_folders(each("in", "desk", "desk/tray"))
  Fs.files["in/tray"] = []
  watch = "watch in\nwatch {each(spellings_of_tray)}"
  _ = run_lines("{watch}\nrule there\nin in\nmove desk/\{name}\nrule back\nmove in")
  expect io.list_names("in") == ["tray"]
}

test "a watched folder that isn't there yet is made for a file that stays in it" {
  make_links()
  Fs.files["in/a"] = []
  _ = run_lines("watch in\nwatch {each(spellings_of_tray)}\nrule there\nin in\nmove desk/tray")
  expect io.exists("desk/tray/a")
}

fn add_unreadable(name: Str) {
  Fs.files["in/{name}"] = copy "%PDF".bytes
  file_details.chmod("in/{name}", 0o200)
}

test "a later rule's `begins` has no say over a file that can't be read" {
  add_unreadable("a.iso")
  expect run_lines("watch in\nrule images\nname *.iso\nmove out\nrule papers\nbegins %PDF\nkeep")
    == [`in/a.iso -> out/a.iso (rule "images")`]
}

// Each test is left out, or is one that the file would pass or fail.
data Sketch { has_name: Bool?, has_opening: Bool? }

test "a file that can't be read stays just if its opening bytes could decide" (
  sketches: [Sketch; 3],
  goes_by_desk: Bool,
) {
  add_unreadable("a")
  var text = "watch in\nwatch desk\n"
  if goes_by_desk { text.add("rule by desk\nin in\nmove desk\n") }
  for at, sketch in sketches {
    text.add("rule {at}\nmove out{at}\n")
    if sketch.has_name is some(passes) {
      text.add(if passes { "name a\n" } else { "name b\n" })
    }

    if sketch.has_opening is some(passes) {
      text.add(if passes { "begins %PDF\n" } else { "begins GIF8\n" })
    }
  }

  lines = run_lines(text)
  match sketches.find_where(sketch => sketch.has_name != false) {
    none => expect file_paths() == [if goes_by_desk { "desk/a" } else { "in/a" }]
    some(at) if sketches[at].has_opening is none => expect file_paths() == ["out{at}/a"]
    some(at) => {
      expect file_paths() == ["in/a"]
      expect lines == ["in/a stays: it can't be read, and rule \"{at}\" tests its opening bytes"]
    }
  }
}

test "a download with no extension waits for its tagged companion" {
  for name in ["kubectl", "kubectl.Xk3_9fQz.part"] { Fs.files["in/{name}"] = [] }
  expect run_lines("watch in\nrule all\nmove out")[0]
    == "in/kubectl stays: kubectl.Xk3_9fQz.part is still downloading"
}

type Presence = absent | file | folder | link

const kin: List<Text> = [
  "a", "A", "a.st", "a.sT", "a.st.st", "a.v2.st", "a.crswap", "a.crswap.st",
  "a.st.LFTP-PGET-STATUS",
]

// Says from the owner's words whether a regular file has to stay, given what's beside it.
fn is_of_a_download(name: Str, there: Map<Text, Presence>) -> Bool {
  always = [".crswap", ".lftp-pget-status"]
  if always.any(ending => name.lower_ascii().ends_with(ending)) { return true }
  there.any((other, presence) => {
    ending_there = other.strip_prefix(name)?.lower_ascii() else ""
    ending_here = name.strip_prefix(other)?.lower_ascii() else ""
    ending_there is ".st" | ".crswap" | ".lftp-pget-status"
      or (ending_here == ".st" and presence is :file)
  })
}

test "whatever is in a folder, just the files of unfinished downloads stay" (
  presences: [Presence; 9],
  is_far: Bool,
) {
  for folder in ["in", "out"] { io.make_folders("./{folder}") }
  if is_far { Fs.mount("out") }
  var there = Map<Text, Presence>()
  for at, name in kin {
    match presences[at] {
      :absent => continue
      :file => io.save("in/{name}", "")
      :folder => io.make_folders("in/{name}")
      :link => file_details.make_symlink("a", "in/{name}")
    }

    there[name] = presences[at]
  }

  _ = run_lines("watch in\nrule all\nmove out")
  for name, presence in there {
    stays = presence is not :file or is_of_a_download(name, there)
    expect io.exists("in/{name}") == stays and io.exists("out/{name}") == not stays
  }
}

test "a file stays if an earlier move has made it one of a .st pair" {
  (new_name, name) = each(("z", "z.st"), ("z.St", "z"))
  for file in ["a", name] { Fs.files["in/{file}"] = [] }
  _ = run_lines("watch in\nrule first\nname a\nrename {new_name}\nrule z\nname {name}\nmove out")
  expect io.exists("in/{name}") and io.exists("in/{new_name}")
}

test "a .st file doesn't stay for a folder that an earlier move makes" {
  for name in ["a", "z.st"] { Fs.files["in/{name}"] = [] }
  _ = run_lines("watch in\nrule first\nname a\nmove in/z\nrule rest\nmove out")
  expect io.exists("out/z.st")
}

test "a .st file pairs with just its exact name, even on a disk that ignores case" {
  Fs.ignores_case = true
  for name in ["a", "A.st"] { Fs.files["in/{name}"] = [] }
  _ = run_lines("watch in\nrule all\nmove out")
  expect io.list_names("in").is_empty()
}

test "an item that can't be examined is reported, and the rest are still filed" {
  for name in ["a", "mount"] { Fs.files["in/{name}"] = [] }
  Fs.denied = ["in/mount"]
  expect run_lines("watch in\nrule all\nmove out")
    == [`in/a -> out/a (rule "all")`, `in/mount failed: "in/mount": access is denied`]
}

test "whichever items can't be examined, each other one fares the same" (is_denied: [Bool; 6]) {
  names = [".hidden", "a", "b", "b.part", "c.part", "z"]
  for name in names { Fs.files["in/{name}"] = [] }
  var expected = List<Text>()
  for at, name in names {
    if is_denied[at] { Fs.denied.push("in/{name}") }
    expected.push(if name is "a" | "z" and not is_denied[at] { "out/{name}" } else { "in/{name}" })
  }

  expect run_lines("watch in\nrule all\nmove out").size == names.size
  expect file_paths().sorted() == expected.sorted()
}

test "a hidden original that can't be brought back is reported, and the rest are still filed" {
  for name in [".filer-moving-0123456789abcdef-a", "b"] { Fs.files["in/{name}"] = [] }
  Fs.denied = ["in/.filer-moving-0123456789abcdef-a"]
  var filer =
    Filer.new(book_of("watch in\nrule all\nmove out"), Zone.new_utc(), Record.open(".", "rules"))
  var problems = List<Text>()
  filer.run((path, outcome) => if outcome.is_problem() { problems.push(path) })
  expect problems == Fs.denied and io.exists("out/b")
}

test "no folder is made for a file that's still being written" {
  io.make_folders("in")
  writer = io.open_to_write("in/film")
  _ = run_lines("watch in\nrule small\nsize < 1kB\nmove scraps")
  writer.close()
  expect not io.exists("scraps")
}

test "the rules aren't blamed for where a file that's still being written would go" {
  io.make_folders("in")
  writer = io.open_to_write("in/film")
  expect run_lines("watch in\nrule small\nsize < 1kB\nmove scraps/\{ext}")
    == ["in/film stays: a program has it open for writing"]
  writer.close()
}

test "on a disk that ignores case, a file isn't its own namesake" {
  Fs.ignores_case = true
  Fs.files["in/IMG.JPG"] = []
  expect run_lines("watch in\nrule lower\nname *.jpg\nrename \{stem}.jpg")
    == [`in/IMG.JPG stays: it's already where rule "lower" puts it`]
}

// Runs the rules on a new folder with just this file in it, and returns where the file ends up.
fn path_after_run(name: Str, text: Str) -> Text {
  for folder in ["in", "desk"] {
    io.remove_tree("./{folder}")
    io.make_folders("./{folder}")
  }

  io.save("in/{name}", "")
  _ = run_lines("watch in\nwatch desk\n{text}")
  file_paths().join(" and ")
}

type Spelled = lower | upper | mixed
type Stem = ab | cd
data Renaming { from: Stem, to: Stem, spelled: Spelled, goes_to_desk: Bool }

fn Spelled.name_for(self, stem: Stem) -> Text {
  match self {
    :lower => "{stem.name}.x"
    :upper => "{stem.name.upper_ascii()}.X"
    :mixed => "{stem.name}.X"
  }
}

test "on a disk that ignores case, the case of a name has no say in where a file ends up" (
  spelled: Spelled,
  renamings: [Renaming; 3],
) {
  Fs.ignores_case = true
  var text = ""
  for at, rule in renamings {
    text.add("rule {at}\nname {rule.from.name}.x\nrename {rule.spelled.name_for(rule.to)}\n")
    if rule.goes_to_desk { text.add("move desk\n") }
  }

  expect path_after_run(spelled.name_for(:ab), text).lower_ascii()
    == path_after_run("ab.x", text.lower_ascii())
}

test "on a disk that heeds case, a name in another case is another name, even for a hard link" {
  io.make_folders("in")
  io.save("in/A", "")
  is_linked = each(false, true)
  if is_linked { file_details.make_hard_link("in/A", "in/a") }
  _ = run_lines("watch in\nrule lower\nrename a")
  expect io.list_names("in") == if is_linked { ["a", "a (2)"] } else { ["a"] }
}

test "`explain` numbers namesakes that reach one folder by two spellings" {
  for name in ["a", "b"] { Fs.files["in/{name}"] = [] }
  expect run_lines("watch in\nrule a\nname a\nmove out\nrule b\nmove /here/out\nrename a")
    == [`in/a -> out/a (rule "a")`, `in/b -> /here/out/a (2) (rule "b")`]
}

test "`explain` numbers a file whose name an earlier move has given to a folder" {
  for name in ["a.pdf", "pdf"] { Fs.files["in/{name}"] = [] }
  expect run_lines("watch in\nrule kinds\nname *.*\nmove out/\{ext}\nrule rest\nmove out")
    == [`in/a.pdf -> out/pdf/a.pdf (rule "kinds")`, `in/pdf -> out/pdf (2) (rule "rest")`]
}

test "`explain` foresees a name being taken by a file or a folder, however they're spelled" {
  make_links()
  io.make_folders(each("in", "desk", "desk/tray"))
  for name in ["a", "b"] { Fs.files["in/{name}"] = [] }
  first = each(
    "move desk/tray\nrename x",
    "move desk/tray/x",
    "move desk/tray/x/y",
    "move desk/tray/\{name}\nrename x",
  )

  second = "move {each(spellings_of_tray)}\nrename {each("x", "y", "a")}"
  lines = run_lines("watch in\nrule first\nname a\n{first}\nrule second\n{second}")
  expect lines.all(line => line.contains(" -> ")) and io.list_names("in").is_empty()
}
