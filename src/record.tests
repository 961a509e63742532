import file_details
import system { Disks, FakeDisk }
import ./rules
import ./rules_file
import ./samples { sample_file, sample_move }

with Fs, Disk, Disks, FileInfo, FileControl = FakeDisk.new()

fn Record.file(edit self, name: Str) {
  var turn = @take_turn()
  @write(edit turn, :filing(sample_move(name)))
}

fn Record.names(edit self) -> List<Text> {
  @catch_up()
  @history.moves.map(move => move.from.name)
}

fn opened() -> Record { Record.open(".", "rules") }

fn names_on_record() -> List<Text> {
  var record = opened()
  record.names()
}

test "reading makes no record, and two commands see each other's moves in order" {
  var first = opened(), second = opened()
  expect first.names().is_empty() and Fs.files.is_empty()
  first.file("a")
  second.file("b")
  first.file("c")
  expect first.names() == ["a", "b", "c"] and second.names() == ["a", "b", "c"]
}

test "a reader that has seen a move under way forgets it if it's withdrawn" {
  var writer = opened(), reader = opened()
  writer.file("a")
  var turn = writer.take_turn()
  writer.write(edit turn, :filing(sample_move("b")))
  expect reader.names() == ["a", "b"]
  turn.withdraw()
  _ = take turn
  writer.file("c")
  expect reader.names() == ["a", "c"] and writer.names() == ["a", "c"]
}

test "a record that's been cut anywhere takes more moves" {
  var record = opened()
  record.file("a")
  size = Fs.files[".rules.moves"].size
  record.file("b")
  cut = each(0..Fs.files[".rules.moves"].size)
  io.open_to_write(".rules.moves").resize(cut)
  if each(false, true) { record = opened() }
  record.file("c")
  expect names_on_record() == if cut < size { ["c"] } else { ["a", "c"] }
}

test "a record that's been removed starts again" {
  var record = opened()
  record.file("a")
  io.remove(".rules.moves")
  record.file("b")
  expect record.names() == ["b"]
}

test "a power cut at any moment leaves a record with all that was written" {
  var record = opened(), written = List<Text>()
  Disk.garbles_torn_writes = each(false, true)
  Disk.power_loss_after = each(0..20)
  for name in ["a", "b"] {
    record.file(name) catch _ { break }
    written.push(name)
  }

  Disk.restart(each(0..10))
  expect names_on_record().first_items(written.size) == written
}

test "someone else's file at the record's name is left alone, even if it comes later" {
  var record = opened()
  if each(false, true) { record.file("a") }
  text = each("my own notes on chess\n", "x", "\u{0}".repeat(100)[..])
  io.save(".rules.moves", text)
  expect opened() fails NotARecord { path: ".rules.moves" }
  expect record.file("b") fails NotARecord { .. }
  expect io.read_text(".rules.moves") == text
}

test "a folder at the record's name is left alone, and a link there isn't followed" {
  var record = opened()
  if each(false, true) {
    io.make_folders(".rules.moves")
  } else {
    file_details.make_symlink("elsewhere", ".rules.moves")
  }

  expect opened() fails NotARecord { .. }
  expect record.file("a") fails NotARecord { .. }
  expect not io.exists("elsewhere")
}

// Returns where the one rule takes a file from the one watched folder, if the rules are in
// `folder`.
fn ends_of_move(text: Str, folder: Str) -> List<Place> {
  book = rules_file.parse(text, rules_file.Origin { folder, home: "/home/ann" })
  file = rules.File { ..sample_file("a.txt"), folder: book.watched[0] }
  to = book.rules[0].place_for(file) else panic("it moves")
  [Place { folder: Folder { base: file.folder }, name: "a.txt" }, to]
}

test "a recorded place is spelled as the rules would spell it from any other folder" {
  watched = each("in", ".", "./~", "../in/", "~/in", "/home/ann/in")
  action = each("move out", `move in/{ext}`, `move {ext}`, "move ~", "move /", "rename b")
  text = "watch {watched}\nrule all\n{action}"
  (then, now) = (each(".", "conf/", "/home/ann/"), each(".", "../", "/", "/home/ann/"))
  (writer, reader) = (Record.open(then, "rules"), Record.open(now, "rules"))
  expect ends_of_move(text, then).map(place => reader.to_place(writer.to_recorded(place)))
    == ends_of_move(text, now)
}
