// Sorts what's in the watched folders into the files that the rules may judge, and the rest.
import io
import ./disk { Stamp }
import ./names
import ./partial
import ./paths { Base, Folder, Place }
import ./route { Route }
import ./rules { File }
import ./stay { Stay }

pub type Standing = candidate(Stamp) | stays(Stay) | failed(io.Error)

pub data Sighting { place: Place, standing: Standing }

// What became of a file, or would.
pub type Outcome = stays(Stay) | routed(File, Route) | failed(io.Error)

pub fn Outcome.is_problem(self) -> Bool {
  match self {
    :stays(_) => false
    :routed(_, route) => route.end.is_problem()
    :failed(_) => true
  }
}

pub fn Outcome.is_at_rest(self) -> Bool { self is :routed(_, route) and route.is_at_rest() }

pub fn look_in(folder: Base) -> List<Sighting> {
  // No unfinished download is a candidate, and nor is a file that one beside it is waiting for.
  claim if succeeds {
    every sighting in result {
      if sighting.standing is :candidate(_) {
        not partial.is_unfinished(sighting.place.name) and every other in result {
          not partial.awaited_names(other.place.name).has(sighting.place.name)
        }
      }
    }
  }

  // Nor is either one of a regular file and its .st file.
  claim if succeeds {
    every sighting in result {
      if sighting.standing is :candidate(_) {
        every other in result {
          partial.st_subject(other.place.name) != sighting.place.name
            and (partial.st_subject(sighting.place.name) != other.place.name
              or other.standing is :stays(:not_a_file))
        }
      }
    }
  }

  items = disk.list(Folder { base: folder })
  listing = items.map(item => item.place.name)
  beside = Neighbors {
    companions: partial.companions(listing),
    st_files: partial.st_files(listing),
    files: file_names(items),
  }

  items.map(item => Sighting { place: item.place, standing: standing(item, beside) })
}

// What the rest of a folder says about each of its names.
type Neighbors { companions: Map<Text, Text>, st_files: Map<Text, Text>, files: Set<Text> }

// An item that can't be examined may be a regular file, so it counts as one.
fn file_names(items: [disk.Item]) -> Set<Text> {
  claim every item in items { item.kind is :not_a_file or result.has(item.place.name) }

  var files = Set<Text>()
  for item in items {
    if item.kind is not :not_a_file { files.add(item.place.name) }
  }

  files
}

fn Neighbors.is_unfinished(self, name: Str) -> Bool {
  partial.is_unfinished(name) or (partial.st_subject(name) is some(subject) and @files.has(subject))
}

fn standing(item: disk.Item, beside: Neighbors) -> Standing {
  claim if beside.is_unfinished(item.place.name)
      or beside.companions.has(item.place.name)
      or beside.st_files.has(item.place.name) {
    result is :stays(_)
  }

  claim if item.kind is :not_a_file { result is :stays(:not_a_file) }

  name = item.place.name
  match item.kind {
    :not_a_file => :stays(:not_a_file)
    _ if beside.is_unfinished(name) => :stays(:unfinished)
    _ if beside.companions.get(name) is some(companion) => :stays(:companion(companion))
    _ if beside.st_files.get(name) is some(st_file) => :stays(:companion(st_file))
    _ if names.is_hidden(name) => :stays(:hidden)
    :unknown(error) => :failed(error)
    :file(stamp) => :candidate(stamp)
  }
}
