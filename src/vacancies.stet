// Finds free names, during one pass over the folders or one `undo`. `explain` moves nothing, so it
// has this pretend that its moves were made.
import io
import ./disk { Identity }
import ./lookout { Lookout }
import ./names
import ./partial
import ./paths { Place }
import ./stay { Stay }

// How many times to pick a name, if another program keeps taking it first.
const max_attempts = 5

// Calls `attempt`, which picks a free name and moves a file there, until that name hasn't been
// taken meanwhile. `attempt` is told whether it has been called before.
pub fn retry_if_taken<T, E>(attempt: fn(Bool) -> T fails io.Error | E) -> T {
  var attempts = 0
  loop {
    attempts += 1
    return attempt(attempts > 1) catch io.Error(e) {
      if e.reason is :exists and attempts < max_attempts { continue }
      fail e
    }
  }
}

pub type Vacancies {
  pub lookout: Lookout = Lookout.new(),
  // For each place that was asked for, the first number that isn't known to be taken.
  next_number: Map<Text, Int> = Map(),
  // For each numbered place that was found taken, the places that were asked for, and its number.
  passed_over: Map<Text, List<(Text, Int)>> = Map(),
  // Whether a name is taken, if a pretended move has changed that.
  pretended: Map<Identity, Bool> = Map(),
  // The names that pretended moves have given to files.
  arrivals: Set<Identity> = Set(),
}

pub fn Vacancies.new() -> Vacancies { Vacancies {} }

// A name that a download is waiting for is taken too, since the download would replace the file.
pub fn Vacancies.is_taken(edit self, place: Place) -> Bool {
  if not @pretended.is_empty() and @pretended.get(name_identity(place)) is some(is_taken) {
    return is_taken
  }

  disk.exists(place) or disk.find_companion(edit @lookout, place) is not none
}

// Returns `wish` if it's free, or else the first free place with a number.
pub fn Vacancies.free_place(edit self, wish: Place) -> Place {
  if @is_taken(wish) { @numbered_place(wish, none) } else { wish }
}

// Returns the first place with a number that's free, or that's the file's `own`.
pub fn Vacancies.numbered_place(edit self, plain: Place, own: Place?) -> Place {
  var number = @next_number.get(plain.text()) else 2
  loop {
    place = Place { ..plain, name: names.numbered(plain.name, number) }
    if not @is_taken(place) {
      @next_number[plain.text()] = number
      return place
    }

    if own is some(current) and disk.is_same_name(place, current) { return current }
    @passed_over.get_or_insert(place.text(), []).push_unique((plain.text(), number))
    number += 1
  }
}

// Has later searches try this place again, since its file may have left.
pub fn Vacancies.vacate(edit self, place: Place) {
  for (plain, number) in @passed_over.swap_remove(place.text()) else [] {
    @next_number[plain] = min(@next_number.get(plain) else 2, number)
  }
}

// Has later searches take this move as made.
pub fn Vacancies.pretend(edit self, from: Place, to: Place) {
  @vacate(from)
  @pretended[name_identity(from)] = false

  var made = name_identity(to)
  @arrivals.add(made)

  // Each folder that would be made takes a name too.
  while not made.missing.is_empty() {
    @pretended[made] = true
    _ = made.missing.pop()
  }
}

// Returns why a file would stay, if a pretended move has made it one of a file and its .st file.
pub fn Vacancies.pretended_stay(self, place: Place) -> Stay? {
  if @arrivals.is_empty() { return none }
  folder = disk.identity(place.folder)
  if partial.st_subject(place.name) is some(name) and @arrivals.has(below(folder, name)) {
    return :unfinished
  }

  for ending in partial.st_endings {
    name = place.name + ending
    if @pretended.get(below(folder, name)) == true { return :companion(name) }
  }

  none
}

// Tells a name from any other, however its folder is spelled.
fn name_identity(place: Place) -> Identity { below(disk.identity(place.folder), place.name) }

fn below(folder: Identity, name: Text) -> Identity {
  Identity { ..folder, missing: folder.missing + [name] }
}
