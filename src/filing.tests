// Whole runs on a fake disk, for the scenes that need links, modes or open files.
import io
import system { Disks, FakeDisk }
import unix { FakeWatch }
import ./wording

with Fs, Disk, Disks, FileInfo, FileControl = FakeDisk.new(), Watch = FakeWatch.new()

fn book_of(text: Str) -> RuleBook {
  rules_file.parse("settle 0s\n{text}", rules_file.Origin { folder: ".", home: none })
}

// Runs these rules, and returns the line for each entry of the folder `in`.
fn run_lines(text: Str) -> List<Text> {
  book = book_of(text)
  var filer = Filer.new(book, Zone.new_utc()), lines = List<Text>()
  filer.run((path, outcome) => {
    if path.starts_with("in/") { lines.push(wording.outcome_line(book.rules, path, outcome)) }
  })

  lines
}

test "a file doesn't go back and forth through a watched folder that isn't there yet" {
  Fs.files["in/a"] = []
  expect run_lines("watch in\nwatch /here/desk\nrule there\nin in\nmove desk\nrule back\nmove in")
    == [
      `in/a stays: rules "there" and "back" would move it back and forth: `
        + "in/a -> /here/desk/a -> in/a",
    ]
  expect io.exists("in/a")
}
