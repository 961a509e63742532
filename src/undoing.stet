// Takes recorded moves back. The rules have no say in this.
import io
import tasks
import ./disk { Readiness }
import ./filing { max_attempts }
import ./history { Likeness, Move, Undo }
import ./planner { Planner }
import ./record { Record }
import ./rules { Place }
import ./survey { Hold }

// What became of the file of a move that was to be undone.
pub type Verdict = went_to(Place) | changed | gone | held(Hold) | failed(io.Error)

// Undoes these moves from the last to the first, but for those that are undone already. Calls
// `report` with each one's number, the path that it had taken its file to, and what happened.
pub fn undo(edit record: Record, numbers: [Int], report: fn(Int, Str, Verdict)) {
  var plans = Planner.without_rules()
  left = numbers.filter(number => not record.history.undone.has(number))
  moves = left.map(number => record.history.moves[number - 1])
  for at, number in reverse left {
    if not tasks.yield_now() { return }
    result = undo_move(edit record, edit plans, number, moves[at]) catch io.Error(e) {
      if e.reason is :canceled { return }
      some(Verdict.failed(e))
    }

    if result is some(verdict) { report(number, record.located(moves[at].to).text(), verdict) }
  }
}

// Returns none if another command has undone it meanwhile.
pub fn undo_move(edit record: Record, edit plans: Planner, number: Int, move: Move) -> Verdict? {
  from = record.located(move.to)
  var attempts = 0
  loop {
    attempts += 1
    var turn = record.take_turn()
    if record.history.moves.get(number - 1) != move { fail record.error(:changed) }
    if record.history.undone.has(number) { return none }
    stamp = disk.stamp_at(from) else return if disk.exists(from) { :changed } else { :gone }
    if Likeness.of(stamp) != move.likeness { return :changed }

    // `disk.move` looks again, but by then it has made the folder.
    if refusal(disk.readiness(edit plans.lookout, from, stamp)) is some(verdict) { return verdict }
    to = plans.free_place(record.located(move.from))
    record.end_lapsed_holds(edit turn, to, move.likeness)
    record.write(edit turn, :undoing(Undo { number, back: Place { ..move.from, name: to.name } }))
    state = disk.move(edit plans.lookout, from, stamp, to, to.folder) catch e {
      if e.reason is :exists {
        turn.withdraw()
        if attempts < max_attempts { continue }
      }

      fail e
    }

    if refusal(state) is some(verdict) {
      turn.withdraw()
      return verdict
    }

    plans.vacate(from)
    record.write(edit turn, :undone(number))
    record.end_lapsed_holds(edit turn, from, move.likeness)
    return :went_to(to)
  }
}

// Ends the holds of these moves, or of all if that's none. Returns the places of the files that
// were being held.
pub fn release(edit record: Record, numbers: Set<Int>?) -> List<Place> {
  claim never uses disk.move

  if chosen_holds(record, numbers).is_empty() { return [] }
  var turn = record.take_turn()
  holds = chosen_holds(record, numbers)
  record.write(edit turn, :released(holds))

  // A file that can't be examined may well be there.
  holds.filter(undo => record.is_back(undo) catch _ { true }).map(undo => record.located(undo.back))
}

fn chosen_holds(record: Record, numbers: Set<Int>?) -> List<Undo> {
  record.history.all_holds().filter(undo => numbers?.has(undo.number) != false)
}

fn refusal(state: Readiness) -> Verdict? {
  match state {
    :ready => none
    :gone => :gone
    :changed => :changed
    :being_written => :held(:being_written)
    :unfinished => :held(:unfinished)
    :companion(name) => :held(:companion(name))
  }
}
