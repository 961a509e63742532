// Works out routes against the folders as they are, so that namesakes are numbered.
import zone { Zone }
import ./disk { Identity, Stamp }
import ./names
import ./paths { Base, Folder, Place }
import ./pattern { Spelling }
import ./route { Route }
import ./rules { File }
import ./rules_file { RuleBook }
import ./vacancies { Vacancies }

// What's remembered during one pass over the folders.
pub type Planner { watched: List<Base>, pub vacancies: Vacancies = Vacancies.new() }

pub data WatchedTwice { first: Text, second: Text }

pub fn Planner.new(book: RuleBook) -> Planner {
  var seen = Map<Identity, Text>()
  for base in book.watched {
    identity = watched_identity(base) else continue
    if seen.get(identity) is some(first) { fail WatchedTwice { first, second: base.text() } }
    seen[identity] = base.text()
  }

  Planner { watched: book.watched }
}

// A folder that can't be reached is reported when it's listed.
fn watched_identity(base: Base) -> Identity? {
  some(disk.identity(Folder { base })) catch _ { none }
}

// Gathers what the rules can ask about. A file that's dated in the future has an age of 0.
pub fn describe(place: Place, stamp: Stamp, opening: List<u8>?, now: Moment, local: Zone) -> File {
  claim result.folder == place.folder.as_base() and result.name == Spelling.of(place.name)
  claim result.size == stamp.size and result.opening == opening

  modified = stamp.modified.moment()
  File {
    folder: place.folder.as_base(),
    name: Spelling.of(place.name),
    size: stamp.size,
    age: max((now - modified).seconds(), 0),
    date: local.to_local(modified).date,
    opening,
  }
}

pub fn Planner.plan(edit self, book: RuleBook, file: File) -> Route {
  // The plan is this file's route, so all that's claimed of a route holds for it.
  claim if succeeds { last route.follow(book, file, _) returned result }

  // Each step goes to the landing that was found for its own wish.
  claim if succeeds {
    every step in result.steps {
      any Planner.land(_, wish, _) returned to { wish == step.wish and to == step.to }
    }
  }

  // A route only ends "in place" if its last landing is where the file is by then. So a circle
  // can't be cut short and passed off as a route that ends.
  claim if succeeds and result.end is :in_place(_) {
    last Planner.land returned to and route.is_at(route.last_seen(file, result.steps), to)
  }

  own = Place { folder: Folder { base: file.folder }, name: file.name.text }
  route.follow(book, file, wish => @land(wish, own))
}

// Returns the place that the file at `own` would get if it asked for `wish`.
fn Planner.land(edit self, wish: Place, own: Place) -> Place {
  // That's in the folder that it asked for, under that name or the same with a number. A disk may
  // take the file's own name for one of those.
  claim if succeeds {
    last Planner.respelled(_, wish.folder) returned result.folder
  }

  claim if succeeds {
    is_made_from(result.name, wish.name)
      or (result == own and names.is_numbered(own.name, wish.name))
      or any disk.is_same_name(other, same) returned true {
        result == own and same == own and is_made_from(other.name, wish.name)
      }
  }

  // And unless the file is there already, it's been found free.
  claim if succeeds {
    result == own or last Vacancies.is_taken(_, result) returned false
  }

  folder = @respelled(wish.folder)
  plain = Place { folder, name: wish.name }
  if plain == own or not @vacancies.is_taken(plain) { return plain }
  if folder == own.folder and names.is_numbered(own.name, wish.name) { return own }
  if disk.is_same_name(plain, own) { return own }
  @vacancies.numbered_place(plain, own)
}

spec fn is_made_from(name: Str, wished: Str) -> Bool {
  name == wished or any names.numbered(plain, _) returned made { plain == wished and made == name }
}

// Spells a watched folder as its `watch` line does. One with the same path needs no look, which
// could fail.
fn Planner.respelled(self, folder: Folder) -> Folder {
  path = folder.text()
  loop {
    identity = disk.identity(folder)
    for base in @watched {
      if base.text() == path or watched_identity(base) == identity { return Folder { base } }
    }

    // Making a folder changes its identity, and that may have happened between those looks.
    if identity.missing.is_empty() or disk.identity(folder).missing == identity.missing {
      return folder
    }
  }
}
