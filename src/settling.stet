// Keeps track of how long each file has stayed the same. That's measured by watching, since a
// file's own times may come from another machine's clock.
import ./disk { Stamp }

pub type Settling { waits: Map<Text, Wait> }

type Wait { stamp: Stamp, due: MonotonicTime }

pub fn Settling.new() -> Settling { Settling { waits: Map() } }

// Takes note of all the files that are there now, by their paths, and forgets any others. A file
// that's new or has changed is due at `due`.
pub fn Settling.observe(edit self, stamps: Map<Text, Stamp>, due: MonotonicTime) {
  // A file's wait only counts if nothing about it has changed, and then it isn't started again.
  claim every path: Text, stamp: Stamp, now: MonotonicTime {
    @is_due(path, stamp, now)
      == (stamps.get(path) == stamp
        and if (old @waits).get(path) is some(wait) and wait.stamp == stamp {
          wait.due <= now
        } else {
          due <= now
        })
  }

  var waits = Map<Text, Wait>()
  for path, stamp in stamps {
    waits[path] = if @waits.get(path) is some(wait) and wait.stamp == stamp {
      wait
    } else {
      Wait { stamp, due }
    }
  }

  @waits = waits
}

// Returns whether the file at `path` has had this stamp for long enough.
pub fn Settling.is_due(self, path: Str, stamp: Stamp, now: MonotonicTime) -> Bool {
  @waits.get(path) is some(wait) and wait.stamp == stamp and wait.due <= now
}

// Makes a file wait at least until `due`, unless it changes first.
pub fn Settling.postpone(edit self, path: Str, due: MonotonicTime) {
  // This never cuts a wait short.
  claim every other: Text, stamp: Stamp, now: MonotonicTime {
    if @is_due(other, stamp, now) { (old self).is_due(other, stamp, now) }
  }

  if edit @waits.get(path) is some(wait) { wait.due = max(wait.due, due) }
}

pub fn Settling.next_due(self, after: MonotonicTime) -> MonotonicTime? {
  @waits.filter_map((_, wait) => if wait.due > after { wait.due } else { none }).min()
}
