// Values that the tests of several modules use.
import system { FileTime }
import time
import ./history { Likeness, Move, RecordedFolder, RecordedPlace }
import ./paths { Base }
import ./pattern { Spelling }
import ./rules { File }

// Returns a file that was last changed on 9 March 2026.
pub fn sample_file(name: Str, folder: Str = "in", contents: [u8] = [], age: Int = 0) -> File {
  date = time.Date.of(2026, 3, 9) else panic("it's a date")
  File {
    folder: Base { path: folder },
    name: Spelling.of(name),
    size: contents.size,
    age,
    date,
    opening: contents,
  }
}

pub fn sample_move(name: Str, batch: Int = 0) -> Move {
  Move {
    batch,
    time: Moment.epoch(),
    from: RecordedPlace { folder: RecordedFolder { base: "in" }, name },
    to: RecordedPlace { folder: RecordedFolder { base: "out", below: [name] }, name },
    titles: ["all"],
    likeness: Likeness { size: 1, modified: FileTime.from_seconds(-1, 5) },
  }
}
