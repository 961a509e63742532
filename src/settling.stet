// Keeps track of how long each file has stayed the same. That's measured by watching, since a
// file's own times may come from another machine's clock.
import ./disk { Stamp }

pub type Settling { waits: Map<Text, Wait> }

type Wait { stamp: Stamp, due: MonotonicTime }

pub fn Settling.new() -> Settling { Settling { waits: Map() } }

// Takes note of all the files that are there now, by their paths, and forgets any others. A file
// that's new or has changed is due at `due`.
pub fn Settling.observe(edit self, stamps: Map<Text, Stamp>, due: MonotonicTime) {
  var waits = Map<Text, Wait>()
  for path, stamp in stamps {
    waits[path] = if @waits.get(path) is some(wait) and wait.stamp == stamp {
      wait
    } else {
      Wait { stamp, due }
    }
  }

  @waits = waits
}

pub fn Settling.is_due(self, path: Str, now: MonotonicTime) -> Bool {
  @waits.get(path) is some(wait) and wait.due <= now
}

// Makes a file wait until `due`, unless it changes first.
pub fn Settling.postpone(edit self, path: Str, due: MonotonicTime) {
  if edit @waits.get(path) is some(wait) { wait.due = due }
}

pub fn Settling.next_due(self, after: MonotonicTime) -> MonotonicTime? {
  @waits.filter_map((_, wait) => if wait.due > after { wait.due } else { none }).min()
}
