// Sorts what's in the watched folders into the files that the rules may judge, and the rest.
import io
import ./disk { Stamp }
import ./names
import ./partial
import ./paths { Base, Folder, Place }
import ./route { Route }
import ./rules { File }

// Why something stays where it is, whatever the rules say.
pub type Hold =
  | not_a_file
  | hidden
  | unfinished
  | companion(Text)
  | being_written
  | settling
  | put_back     // its new name was taken while it was hidden, and it has to settle again
  | undone(Int)  // the move with this number was undone

pub type Standing = candidate(Stamp) | held(Hold) | failed(io.Error)

pub data Sighting { place: Place, standing: Standing }

// What became of a file, or would.
pub type Outcome = held(Hold) | routed(File, Route) | failed(io.Error)

pub fn Outcome.is_problem(self) -> Bool {
  match self {
    :held(_) => false
    :routed(_, route) => route.end.is_problem()
    :failed(_) => true
  }
}

pub fn Outcome.is_at_rest(self) -> Bool { self is :routed(_, route) and route.is_at_rest() }

pub fn look_in(folder: Base) -> List<Sighting> {
  // No unfinished download is a candidate, and nor is a file that one beside it is waiting for.
  claim if succeeds {
    every sighting in result {
      if sighting.standing is :candidate(_) {
        not partial.is_unfinished(sighting.place.name) and every other in result {
          not partial.awaited_names(other.place.name).has(sighting.place.name)
        }
      }
    }
  }

  // Nor is either one of a regular file and axel's record of it.
  claim if succeeds {
    every sighting in result {
      if sighting.standing is :candidate(_) {
        every other in result {
          partial.recorded_name(other.place.name) != sighting.place.name
            and (partial.recorded_name(sighting.place.name) != other.place.name
              or other.standing is :held(:not_a_file))
        }
      }
    }
  }

  entries = disk.list(Folder { base: folder })
  listing = entries.map(entry => entry.place.name)
  beside = Neighbors {
    companions: partial.companions(listing),
    records: partial.records(listing),
    files: file_names(entries),
  }

  entries.map(entry => Sighting { place: entry.place, standing: standing(entry, beside) })
}

// What the rest of a folder says about each of its names.
type Neighbors { companions: Map<Text, Text>, records: Map<Text, Text>, files: Set<Text> }

// An entry that can't be examined may be a regular file, so it counts as one.
fn file_names(entries: [disk.Entry]) -> Set<Text> {
  claim every entry in entries { entry.kind is :not_a_file or result.has(entry.place.name) }

  var files = Set<Text>()
  for entry in entries {
    if entry.kind is not :not_a_file { files.add(entry.place.name) }
  }

  files
}

fn Neighbors.is_unfinished(self, name: Str) -> Bool {
  partial.is_unfinished(name)
    or (partial.recorded_name(name) is some(recorded) and @files.has(recorded))
}

fn standing(entry: disk.Entry, beside: Neighbors) -> Standing {
  claim if beside.is_unfinished(entry.place.name)
      or beside.companions.has(entry.place.name)
      or beside.records.has(entry.place.name) {
    result is :held(_)
  }

  claim if entry.kind is :not_a_file { result is :held(:not_a_file) }

  name = entry.place.name
  match entry.kind {
    :not_a_file => :held(:not_a_file)
    _ if beside.is_unfinished(name) => :held(:unfinished)
    _ if beside.companions.get(name) is some(companion) => :held(:companion(companion))
    _ if beside.records.get(name) is some(record) => :held(:companion(record))
    _ if names.is_hidden(name) => :held(:hidden)
    :unknown(error) => :failed(error)
    :file(stamp) => :candidate(stamp)
  }
}
