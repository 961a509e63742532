// Sorts what's in the watched folders into the files that the rules may judge, and the rest.
import io
import ./disk { Stamp }
import ./names
import ./partial
import ./route { Route }
import ./rules { File, Folder, Place }

// Why something stays where it is, whatever the rules say.
pub type Hold = not_a_file | hidden | unfinished | companion(Text) | being_written | settling

pub type Standing = candidate(Stamp) | held(Hold) | failed(io.Error)

pub data Sighting { place: Place, standing: Standing }

// What became of a file, or would.
pub type Outcome = held(Hold) | routed(File, Route) | failed(io.Error)

pub fn Outcome.is_problem(self) -> Bool {
  match self {
    :held(_) => false
    :routed(_, route) => route.end.is_problem()
    :failed(_) => true
  }
}

pub fn Outcome.is_at_rest(self) -> Bool { self is :routed(_, route) and route.is_at_rest() }

pub fn look_in(folder: Str) -> List<Sighting> {
  // No unfinished download is a candidate, and nor is a file that one beside it is waiting for.
  claim if succeeds {
    every sighting in result {
      if sighting.standing is :candidate(_) {
        not partial.is_unfinished(sighting.place.name) and every other in result {
          not partial.awaited_names(other.place.name).has(sighting.place.name)
        }
      }
    }
  }

  entries = disk.list(Folder { base: folder })
  companions = partial.companions(entries.map(entry => entry.place.name))
  entries.map(entry => Sighting { place: entry.place, standing: standing(entry, companions) })
}

fn standing(entry: disk.Entry, companions: Map<Text, Text>) -> Standing {
  claim if partial.is_unfinished(entry.place.name) or companions.has(entry.place.name) {
    result is :held(_)
  }

  name = entry.place.name
  match entry.kind {
    :not_a_file => :held(:not_a_file)
    _ if partial.is_unfinished(name) => :held(:unfinished)
    _ if companions.get(name) is some(companion) => :held(:companion(companion))
    _ if names.is_hidden(name) => :held(:hidden)
    :unknown(error) => :failed(error)
    :file(stamp) => :candidate(stamp)
  }
}
