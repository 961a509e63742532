// Files whatever has settled.
import io
import tasks
import zone { Zone }
import ./disk { Readiness, Stamp }
import ./hiding
import ./history { Likeness, Move }
import ./paths { Base, Place }
import ./planner { Planner }
import ./record { Record, Turn }
import ./route { Route, never_goes_back }
import ./rules { File }
import ./rules_file { RuleBook }
import ./settling { Settling }
import ./stay { Stay }
import ./survey { Outcome, Sighting }
import ./undoing
import ./vacancies { retry_if_taken }

// A failed move may have been a long copy, so it isn't tried again at once.
const retry_delay = 5m

// Each pass draws its batch from this many, so that commands needn't agree on one.
const batch_numbers = 1 << 52

pub type Filer {
  pub readonly book: RuleBook,
  local: Zone,
  record: Record,
  batch: Int = 0,  // tells this pass's moves from all others on record
  settling: Settling = Settling.new(),
}

pub fn Filer.new(take book: RuleBook, take local: Zone, take record: Record) -> Filer {
  Filer { book, local, record }
}

// Waits for the files that are there now to settle, and files those that do.
pub fn Filer.run(edit self, report: fn(Str, Outcome)) {
  if not @wait_to_settle() { return }
  var put_back = Set<Text>()
  @pass((path, outcome) => {
    if outcome is :stays(:put_back) { put_back.add(path) } else { report(path, outcome) }
  })

  if not put_back.is_empty() { @file_again(put_back, report) }
}

// Gives the files that filer itself has unsettled (see `why_changed`) one more wait and one more
// try, in the same batch. Anything else that has changed or arrived is left for the next run.
fn Filer.file_again(edit self, put_back: Set<Text>, report: fn(Str, Outcome)) {
  if not @wait_to_settle() { return }
  sightings = @look((_, _) => {}).filter(sighting => put_back.has(sighting.place.text()))
  var plans = Planner.new(@book)
  @handle_all(edit plans, sightings, report)
}

// Returns false if the program is stopping. A folder that can't be listed is left to a pass.
fn Filer.wait_to_settle(edit self) -> Bool {
  not @look((_, _) => {}).any(sighting => sighting.standing is :candidate(_))
    or tasks.sleep(@book.settle_time) is :woke
}

// Calls `report` with the path and outcome of each item in the folders, and of each folder that
// can't be listed.
pub fn Filer.pass(edit self, report: fn(Str, Outcome)) {
  var plans = Planner.new(@book)
  @batch = Random.below(batch_numbers)
  sightings = @look(report)
  @handle_all(edit plans, sightings, report)
}

fn Filer.handle_all(
  edit self,
  edit plans: Planner,
  sightings: [Sighting],
  report: fn(Str, Outcome),
) {
  for sighting in sightings {
    if not tasks.yield_now() { return }
    if @handle(edit plans, sighting) is some(outcome) { report(sighting.place.text(), outcome) }
  }
}

// Returns the first time at which a file that was waiting at `after` can be filed.
pub fn Filer.next_due(self, after: MonotonicTime) -> MonotonicTime? { @settling.next_due(after) }

fn Filer.look(edit self, report: fn(Str, Outcome)) -> List<Sighting> {
  // A wait lasts for the whole settle time, from the time of this look.
  claim before Settling.observe(_, _, due) {
    last Clock.monotonic returned now and due == now + (old @book.settle_time)
  }

  var sightings = List<Sighting>(), stamps = Map<Text, Stamp>()
  for folder in @book.watched {
    sightings.append(recover_and_look_in(folder, report)) catch e {
      report(folder.text(), :failed(e))
    }
  }

  // An undo is recorded before its file arrives, so this knows of any that were just listed.
  @record.catch_up() catch io.Error(e) {
    if e.reason is not :canceled { report(@record.text(), :failed(e)) }
  }

  undoing.recover(edit @record, (path, error) => report(path, :failed(error)))

  for sighting in sightings {
    if sighting.standing is :candidate(stamp) { stamps[sighting.place.text()] = stamp }
  }

  @settling.observe(stamps, Clock.monotonic() + @book.settle_time)
  sightings
}

// Lists a folder, once it has brought back any file that a crash left hidden there.
fn recover_and_look_in(folder: Base, report: fn(Str, Outcome)) -> List<Sighting> {
  sightings = survey.look_in(folder)
  left = sightings.filter(sighting => hiding.unmarked(sighting.place.name) is not none)
  if left.is_empty() { return sightings }
  for sighting in left {
    disk.bring_back(sighting.place) catch e { report(sighting.place.text(), :failed(e)) }
  }

  survey.look_in(folder)
}

// Returns none if there's nothing to tell, because the file has gone or the program is stopping.
fn Filer.handle(edit self, edit plans: Planner, sighting: Sighting) -> Outcome? {
  claim if sighting.standing is :stays(_) { disk.move never called }

  // The file that's moved is the one that was sighted, and it has settled with that very stamp.
  claim before disk.move(_, from, stamp, _, _) {
    from == sighting.place
      and sighting.standing == :candidate(stamp)
      and any Settling.is_due(_, path, settled, now) returned true {
        path == from.text() and settled == stamp and Clock.monotonic returned now
      }
  }

  place = sighting.place
  stamp = match sighting.standing {
    :stays(stay) => return :stays(stay)
    :failed(error) => return :failed(error)
    :candidate(stamp) => stamp
  }

  undone = @record.hold_on(place, stamp) catch e { return :failed(e) }
  if undone is some(number) { return :stays(:undone(number)) }
  if not @settling.is_due(place.text(), stamp, Clock.monotonic()) { return :stays(:settling) }
  @file(edit plans, place, stamp) catch io.Error(e) {
    has_gone = e.reason is :missing and disk.has_gone(place)
    if has_gone or e.reason is :canceled { return none }
    @settling.postpone(place.text(), Clock.monotonic() + retry_delay)
    Outcome.failed(e)
  }
}

fn Filer.file(edit self, edit plans: Planner, place: Place, stamp: Stamp) -> Outcome? {
  // However many attempts it takes, only this file is moved.
  claim before disk.move(_, from, moved, _, _) { from == place and moved == stamp }

  // A file only goes to the end of a route that has no problem.
  claim before disk.move(_, _, _, to, _) {
    last Planner.plan returned route
      and route.end is (:no_rule | :kept(_) | :in_place(_) | :out_of_sight)
      and route.steps.last()?.to == to
      and never_goes_back(route.steps)
  }

  // That route was planned for this file, by the owner's rules.
  claim before Planner.plan(_, book, file) {
    book == (old @book)
      and file.folder == place.folder.as_base()
      and file.name.text == place.name
      and file.size == stamp.size
      and last disk.read_opening(place, rules.opening_size(book.rules)) returned file.opening
  }

  // While a file has a writer, nothing is done about it, and the rules aren't blamed for it.
  claim before disk.move(_, from, _, _, _) { last disk.is_being_written(from) returned false }
  claim if succeeds and result is some(:routed(_, route)) and route.end.is_problem() {
    last disk.is_being_written(place) returned false
  }

  // A file is only moved if no hold was found on it once this command had its turn at the record.
  claim before disk.move(_, from, moved, _, _) {
    Record.take_turn returned _
      and after Record.take_turn returned _ { last Record.hold_on(_, from, moved) returned none }
  }

  // A move is reported exactly when it's been made.
  claim if succeeds {
    (result is some(:routed(_, route)) and route.destination() is not none)
      == disk.move returned :ready
  }

  opening = disk.read_opening(place, rules.opening_size(@book.rules))
  file = planner.describe(place, stamp, opening, Clock.now(), @local)
  retry_if_taken(is_retry => @try_to_file(edit plans, place, stamp, file, is_retry))
}

// Plans the file's route, and moves it to the end of that. Fails with :exists if another program
// takes that name first.
fn Filer.try_to_file(
  edit self,
  edit plans: Planner,
  place: Place,
  stamp: Stamp,
  file: File,
  is_retry: Bool,
) -> Outcome? {
  route = plans.plan(@book, file)
  if route.is_at_rest() { return :routed(file, route) }
  if disk.is_being_written(place) { return :stays(:being_written) }
  destination = route.destination() else return :routed(file, route)

  // No undo can come between this look at the holds and the move.
  var turn = @record.take_turn()
  if @record.hold_on(place, stamp) is some(number) { return :stays(:undone(number)) }
  state = @move_on_record(edit turn, edit plans, place, stamp, destination, route)
  plans.vacancies.vacate(place)
  match state {
    :ready => :routed(file, route)
    :blocked(:gone) => none
    :blocked(:changed) => :stays(why_changed(place, stamp, is_retry))
    :blocked(:stays(stay)) => :stays(stay)
  }
}

// An attempt that hid the file, and then lost its new name, has put it back. Those two renames
// change its stamp, so the retry finds it changed though nobody wrote to it. It has to settle
// again, but `run` needn't leave it for next time.
fn why_changed(place: Place, stamp: Stamp, is_retry: Bool) -> Stay {
  if is_retry and disk.is_unmoved(place, stamp) { :put_back } else { :settling }
}

// The move is written down first, so that no crash can keep it off the record.
fn Filer.move_on_record(
  edit self,
  edit turn: Turn,
  edit plans: Planner,
  from: Place,
  stamp: Stamp,
  to: Place,
  route: Route,
) -> Readiness {
  claim before disk.move(_, source, moved, target, _) {
    Turn.withdraw never called
      and last Record.write(_, _, written) returned _
      and written is :filing(move)
      and (move.from.name, move.to.name) == (source.name, target.name)
      and (move.likeness.size, move.likeness.modified) == (moved.size, moved.modified)
  }

  // It's only taken off the record if it wasn't made.
  claim before Turn.withdraw(_) {
    disk.move never returned :ready
      and (disk.move returned _
        or disk.move failed io.Error { reason: :exists, .. }
        or disk.is_unmoved(from, stamp) returned true
        or disk.has_gone(to) returned true)
  }

  arrival = route.steps.first_where(step => step.to.folder == to.folder)
    else panic("some step leads to the destination")
  move = Move {
    batch: @batch,
    time: Clock.now(),
    from: @record.to_recorded(from),
    to: @record.to_recorded(to),
    titles: route.steps.map(step => @book.rules[step.rule].title),
    likeness: Likeness.of(stamp),
  }

  @record.end_lapsed_holds(edit turn, to, move.likeness)
  @record.write(edit turn, :filing(move))
  tag = disk.random_tag()
  state = disk.move(
    edit plans.vacancies.lookout,
    from,
    stamp,
    to,
    arrival.wish.folder,
    tag,
  ) catch e {
    // Either sign that the file wasn't filed is enough, since the next run finds a hidden original
    // without this entry. An undo needs both.
    if e.reason is :exists or disk.is_unmoved(from, stamp) or disk.has_gone(to) { turn.withdraw() }
    fail e
  }

  if state is not :ready {
    turn.withdraw()
    return state
  }

  // The move is made and on record even if this fails.
  {
    if disk.stamp_at(to) is some(found) and disk.is_rounded(stamp, found) {
      @record.write(edit turn, :rounded(found.modified))
    }
  } catch _ {}

  :ready
}
