import file_details
import system { Disks, FakeDisk }
import unix { FakeWatch }
import ./samples { sample_file }

with Fs, Disk, Disks, FileInfo, FileControl = FakeDisk.new(), Watch = FakeWatch.new()

fn book_with(paths: [Str], text: Str) -> RuleBook {
  for path in paths { Fs.files[path] = [] }
  rules_file.parse(text, rules_file.Origin { folder: ".", home: none })
}

fn route_in(book: RuleBook, name: Str) -> Route {
  var planner = Planner.new(book)
  planner.plan(book, sample_file(name))
}

test "a namesake gets the first number that no file, folder or download has" {
  paths = ["in/a.pdf", "out/a.pdf", "out/a (2).pdf/inner", "out/a (3).pdf.part", "out/a (5).pdf"]
  book = book_with(paths, "watch in\nrule r\nmove out")
  expect route_in(book, "a.pdf").destination()?.text() == "out/a (4).pdf"
}

test "a name is taken by any companion that would make a file stay there" {
  companion = each("out/a.Xk3.zip.part", "out/a.zip.PART")
  book = book_with(["in/a.zip", companion, "out/a (2).f137.zip.ytdl"], "watch in\nrule r\nmove out")
  expect route_in(book, "a.zip").destination()?.text() == "out/a (3).zip"
}

test "a file isn't its own namesake, and keeps a number that it needs" {
  book = book_with(["in/a", "in/a (7)"], "watch in\nrule r\nrename a")
  expect route_in(book, each("a", "a (7)")) == Route { steps: [], end: :in_place(0) }
}

test "a pretended move takes one name and frees another" {
  book = book_with(["in/a", "in/b", "in/c"], "watch in\nrule r\nname b | c\nrename a")
  var planner = Planner.new(book)
  folder = Folder.at("in")
  planner.vacancies.pretend(Place { folder, name: "a" }, Place { folder, name: "a (2)" })
  expect planner.plan(book, sample_file("b")).destination()?.name == "a"
  planner.vacancies.pretend(Place { folder, name: "b" }, Place { folder, name: "a" })
  expect planner.plan(book, sample_file("c")).destination()?.name == "a (3)"
}

test "a number may be what sends a file back" {
  text = "watch in\nwatch desk\nrule there\nin in\nmove desk\nrule back\nname * (?)\nmove in"
  book = book_with(["in/a", "in/b", "desk/a"], text)
  expect route_in(book, "a").end is :back_and_forth
  expect route_in(book, "b").destination()?.text() == "desk/b"
}

test "a watched folder is recognized behind a link" {
  text = "watch in\nwatch desk\nrule there\nin in\nmove desk\nrule back\nmove link"
  book = book_with(["in/a", "desk/b"], text)
  file_details.make_symlink("in", "link")
  expect route_in(book, "a").end is :back_and_forth
  expect Planner.new(book_with([], "watch in\nwatch link")) fails WatchedTwice { .. }
}

test "on a disk that ignores case, a file keeps its number in any case" {
  Fs.ignores_case = true
  book = book_with(["in/a", "in/A (2)"], "watch in\nrule r\nrename a")
  expect route_in(book, "A (2)") == Route { steps: [], end: :in_place(0) }
}
