// Works out routes against the folders as they are, so that namesakes are numbered.
import zone { Zone }
import ./disk { Identity, Stamp }
import ./lookout { Lookout }
import ./names
import ./partial
import ./paths { Base, Folder, Place }
import ./pattern { Spelling }
import ./route { Route }
import ./rules { File }
import ./rules_file { RuleBook }
import ./stay { Stay }

// How many times to pick a name, if another program keeps taking it first.
pub const max_attempts = 5

// What's remembered during one pass over the folders.
pub type Planner {
  pub lookout: Lookout = Lookout.new(),
  watched: List<Base>,
  // For each place that was asked for, the first number that isn't known to be taken.
  next_number: Map<Text, Int> = Map(),
  // For each numbered place that was found taken, the places that were asked for, and its number.
  passed_over: Map<Text, List<(Text, Int)>> = Map(),
  // Whether a name is taken, if a pretended move has changed that.
  pretended: Map<Identity, Bool> = Map(),
  // The names that pretended moves have given to files.
  arrivals: Set<Identity> = Set(),
}

pub data WatchedTwice { first: Text, second: Text }

pub fn Planner.new(book: RuleBook) -> Planner {
  var seen = Map<Identity, Text>()
  for base in book.watched {
    identity = watched_identity(base) else continue
    if seen.get(identity) is some(first) { fail WatchedTwice { first, second: base.text() } }
    seen[identity] = base.text()
  }

  Planner { watched: book.watched }
}

// This one only finds free names.
pub fn Planner.without_rules() -> Planner { Planner { watched: [] } }

// A folder that can't be reached is reported when it's listed.
fn watched_identity(base: Base) -> Identity? {
  some(disk.identity(Folder { base })) catch _ { none }
}

// Gathers what the rules can ask about. A file that's dated in the future has an age of 0.
pub fn describe(place: Place, stamp: Stamp, opening: List<u8>?, now: Moment, local: Zone) -> File {
  claim result.folder == place.folder.as_base() and result.name == Spelling.of(place.name)
  claim result.size == stamp.size and result.opening == opening

  modified = stamp.modified.moment()
  File {
    folder: place.folder.as_base(),
    name: Spelling.of(place.name),
    size: stamp.size,
    age: max((now - modified).seconds(), 0),
    date: local.to_local(modified).date,
    opening,
  }
}

pub fn Planner.plan(edit self, book: RuleBook, file: File) -> Route {
  // The plan is this file's route, so all that's claimed of a route holds for it.
  claim if succeeds { last route.follow(book, file, _) returned result }

  // Each step goes to the landing that was found for its own wish.
  claim if succeeds {
    every step in result.steps {
      any Planner.land(_, wish, _) returned to { wish == step.wish and to == step.to }
    }
  }

  // A route only ends "in place" if its last landing is where the file is by then. So a circle
  // can't be cut short and passed off as a route that ends.
  claim if succeeds and result.end is :in_place(_) {
    last Planner.land returned to and route.is_at(route.last_seen(file, result.steps), to)
  }

  own = Place { folder: Folder { base: file.folder }, name: file.name.text }
  route.follow(book, file, wish => @land(wish, own))
}

// Has later plans try this place again, since its file may have left.
pub fn Planner.vacate(edit self, place: Place) {
  for (plain, number) in @passed_over.swap_remove(place.text()) else [] {
    @next_number[plain] = min(@next_number.get(plain) else 2, number)
  }
}

// Has later plans take this move as made.
pub fn Planner.pretend(edit self, from: Place, to: Place) {
  @vacate(from)
  @pretended[name_identity(from)] = false

  var made = name_identity(to)
  @arrivals.add(made)

  // Each folder that would be made takes a name too.
  while not made.missing.is_empty() {
    @pretended[made] = true
    _ = made.missing.pop()
  }
}

// Returns why a file would stay, if a pretended move has made it one of a file and its .st file.
pub fn Planner.pretended_stay(self, place: Place) -> Stay? {
  if @arrivals.is_empty() { return none }
  folder = disk.identity(place.folder)
  if partial.st_subject(place.name) is some(name) and @arrivals.has(below(folder, name)) {
    return :unfinished
  }

  for ending in partial.st_endings {
    name = place.name + ending
    if @pretended.get(below(folder, name)) == true { return :companion(name) }
  }

  none
}

// Tells a name from any other, however its folder is spelled.
fn name_identity(place: Place) -> Identity { below(disk.identity(place.folder), place.name) }

fn below(folder: Identity, name: Text) -> Identity {
  Identity { ..folder, missing: folder.missing + [name] }
}

// Returns the place that the file at `own` would get if it asked for `wish`.
fn Planner.land(edit self, wish: Place, own: Place) -> Place {
  // That's in the folder that it asked for, under that name or the same with a number. A disk may
  // take the file's own name for one of those.
  claim if succeeds {
    last Planner.respelled(_, wish.folder) returned result.folder
  }

  claim if succeeds {
    is_made_from(result.name, wish.name)
      or (result == own and names.is_numbered(own.name, wish.name))
      or any disk.is_same_name(other, same) returned true {
        result == own and same == own and is_made_from(other.name, wish.name)
      }
  }

  // And unless the file is there already, it's been found free.
  claim if succeeds {
    result == own or last Planner.is_taken(_, result) returned false
  }

  folder = @respelled(wish.folder)
  plain = Place { folder, name: wish.name }
  if plain == own or not @is_taken(plain) { return plain }
  if folder == own.folder and names.is_numbered(own.name, wish.name) { return own }
  if disk.is_same_name(plain, own) { return own }
  @numbered_place(plain, own)
}

// Returns `wish` if it's free, or else the first free place with a number.
pub fn Planner.free_place(edit self, wish: Place) -> Place {
  if @is_taken(wish) { @numbered_place(wish, none) } else { wish }
}

// Returns the first place with a number that's free, or that's the file's `own`.
fn Planner.numbered_place(edit self, plain: Place, own: Place?) -> Place {
  var number = @next_number.get(plain.text()) else 2
  loop {
    place = Place { ..plain, name: names.numbered(plain.name, number) }
    if not @is_taken(place) {
      @next_number[plain.text()] = number
      return place
    }

    if own is some(current) and disk.is_same_name(place, current) { return current }
    @passed_over.get_or_insert(place.text(), []).push_unique((plain.text(), number))
    number += 1
  }
}

spec fn is_made_from(name: Str, wished: Str) -> Bool {
  name == wished or any names.numbered(plain, _) returned made { plain == wished and made == name }
}

// Spells a watched folder as its `watch` line does.
fn Planner.respelled(self, folder: Folder) -> Folder {
  path = folder.text()
  loop {
    identity = disk.identity(folder)
    for base in @watched {
      if base.text() == path or watched_identity(base) == identity { return Folder { base } }
    }

    // Making a folder changes its identity, and that may have happened between those looks.
    if identity.missing.is_empty() or disk.identity(folder).missing == identity.missing {
      return folder
    }
  }
}

// A name that a download is waiting for is taken too, since the download would replace the file.
fn Planner.is_taken(edit self, place: Place) -> Bool {
  if not @pretended.is_empty() and @pretended.get(name_identity(place)) is some(is_taken) {
    return is_taken
  }

  disk.exists(place) or disk.find_companion(edit @lookout, place) is not none
}
