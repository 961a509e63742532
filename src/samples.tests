// Values that the tests of several modules use.
import time
import ./pattern { Spelling }
import ./rules { File }

// Returns a file that was last changed on 9 March 2026.
pub fn sample_file(name: Str, folder: Str = "in", contents: [u8] = [], age: Int = 0) -> File {
  date = time.Date.of(2026, 3, 9) else panic("it's a date")
  File { folder, name: Spelling.of(name), size: contents.size, age, date, opening: contents }
}
