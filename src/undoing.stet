// Takes recorded moves back. The rules have no say in this.
import io
import tasks
import ./disk { Obstacle }
import ./history { Likeness, Move, RecordedPlace, Undo }
import ./paths { Place }
import ./record { Record, Turn }
import ./vacancies { Vacancies, retry_if_taken }

// What became of the file of a move that was to be undone.
pub type UndoResult = went_to(Place) | blocked(Obstacle) | failed(io.Error)

// Undoes these moves from the last to the first, but for those that are undone already. Calls
// `report` with each one's number, the path that it had taken its file to, and what happened.
pub fn undo(edit record: Record, numbers: [Int], report: fn(Int, Str, UndoResult)) {
  var vacant = Vacancies.new()
  left = numbers.filter(number => not record.is_undone(number))
  moves = left.map(number => record.history.moves.get(number - 1) else fail record.error(:changed))
  for at, number in reverse left {
    if not tasks.yield_now() { return }
    undo_result = retry_if_taken(_ => {
      move_back(edit record, edit vacant, number, moves[at])
    }) catch io.Error(e) {
      if e.reason is :canceled { return }
      some(UndoResult.failed(e))
    }

    if undo_result is some(told) { report(number, record.to_place(moves[at].to).text(), told) }
  }
}

// Returns none if another command has undone it meanwhile.
fn move_back(edit record: Record, edit vacant: Vacancies, number: Int, move: Move) -> UndoResult? {
  // The file that's moved is a regular one at the place where a recorded move put a file, with that
  // file's size and modification time. It goes to the folder that the move took it from.
  claim before disk.move(_, from, stamp, to, _) {
    any Record.is_undone(read, asked) returned false {
      asked == number
        and read.history.moves.get(number - 1) == move
        and from == read.to_place(move.to)
        and to.folder == read.to_place(move.from).folder
    }
      and disk.stamp_at(from) returned stamp
      and (stamp.size, stamp.modified) == (move.likeness.size, move.likeness.modified)
  }

  // Its hold is on record before it leaves, and isn't withdrawn if it has gone back.
  claim before disk.move(_, _, _, to, _, tag) {
    Turn.withdraw never called
      and last Record.write(_, _, written) returned _
      and written is :undoing(undo)
      and undo == Undo { number, back: RecordedPlace { ..move.from, name: to.name }, tag }
  }

  claim before Turn.withdraw(_) { disk.move never returned :ready }

  // Nor is it withdrawn after a failure that may have left a copy or a hidden file.
  claim before Turn.withdraw(_) {
    disk.move returned _
      or disk.move failed io.Error { reason: :exists, .. }
      or (disk.is_unmoved returned true and disk.has_gone returned true)
  }

  // It's said to have gone back exactly when it has.
  claim if succeeds { (result is some(:went_to(_))) == disk.move returned :ready }

  var turn = record.take_turn()
  if record.history.moves.get(number - 1) != move { fail record.error(:changed) }
  if record.is_undone(number) { return none }
  from = record.to_place(move.to)
  stamp = disk.stamp_at(from) else return :blocked(if disk.exists(from) { :changed } else { :gone })
  if Likeness.of(stamp) != move.likeness { return :blocked(:changed) }

  // `disk.move` looks again, but by then it has made the folder.
  if disk.readiness(edit vacant.lookout, from, stamp) is :blocked(obstacle) {
    return :blocked(obstacle)
  }

  to = vacant.free_place(record.to_place(move.from))
  back = RecordedPlace { ..move.from, name: to.name }
  tag = disk.random_tag()
  record.end_lapsed_holds(edit turn, to, move.likeness)
  record.write(edit turn, :undoing(Undo { number, back, tag }))
  state = disk.move(edit vacant.lookout, from, stamp, to, to.folder, tag) catch e {
    // This asks more than filing does before it withdraws. Only this entry holds a copy that has
    // arrived, and leads `recover` to a hidden file. So a failure that may have left either is
    // treated as a crash.
    if e.reason is :exists or (disk.is_unmoved(from, stamp) and disk.has_gone(to)) {
      turn.withdraw()
    }

    fail e
  }

  if state is :blocked(obstacle) {
    turn.withdraw()
    return :blocked(obstacle)
  }

  vacant.vacate(from)

  // The file is back and held even if this fails, and `recover` will find that out.
  {
    record.write(edit turn, :ended(tag, :done))
    record.end_lapsed_holds(edit turn, from, move.likeness)
  } catch _ {}

  :went_to(to)
}

// Brings back whatever an undo that was cut off has left hidden, and records how far it got. Calls
// `report` with each failure.
pub fn recover(edit record: Record, report: fn(Str, io.Error)) {
  claim never uses disk.move

  for undo in record.history.cut_off + record.history.begun.values() {
    move = record.history.moves.get(undo.number - 1) else return  // The record has been replaced.
    home = record.to_place(move.to)
    {
      disk.bring_back_to(home, undo.tag)
      record_ending(edit record, undo)
    } catch io.Error(e) {
      if e.reason is not :canceled { report(home.text(), e) }
    }
  }
}

fn record_ending(edit record: Record, undo: Undo) {
  if not record.history.begun.has(undo.tag) or record.found_ending(undo) is none { return }

  // It may only be under way, in which case this waits for it.
  var turn = record.take_turn()
  if record.history.begun.has(undo.tag) and record.found_ending(undo) is some(ending) {
    // Its rename may not have reached the disk, and a power cut mustn't make this untrue.
    disk.sync_name(record.to_place(undo.back))
    disk.sync_name(record.to_place(record.history.moves[undo.number - 1].to))
    record.write(edit turn, :ended(undo.tag, ending))
  }
}

// Ends the holds of these moves, or of all if that's none. Returns the places of the files that
// were being held.
pub fn release(edit record: Record, numbers: Set<Int>?) -> List<Place> {
  claim never uses disk.move

  if chosen_holds(record, numbers).is_empty() { return [] }
  var turn = record.take_turn()
  holds = chosen_holds(record, numbers)
  record.write(edit turn, :released(holds))

  // A file that can't be examined may well be there.
  holds
    .filter(undo => record.is_back(undo) catch _ { true })
    .map(undo => record.to_place(undo.back))
}

fn chosen_holds(record: Record, numbers: Set<Int>?) -> List<Undo> {
  record.history.all_holds().filter(undo => numbers?.has(undo.number) != false)
}
