// Helpers that interrupt a command before each of its file operations in turn.
import sim
import server/scenarios { CommandResult, power_loss, run_command, start_command, wait }
import ./meddling { Deed }

// More file operations than a run in any of these scenes makes.
const max_operations = 520

// The same, for an undo.
pub const max_undo_operations = 320

// Pauses filer before each file operation that it makes during `work`, in turn, and calls
// `meanwhile` with the paused process. Its result is none if `work` had ended by then.
pub fn pause_at_each_operation<A, B>(
  work: concurrent fn() -> A,
  meanwhile: concurrent fn(Int) -> B,
  most: Int = max_operations,
) -> (A, B?) {
  // A second run may wait for the first's lock. A far longer pause times out a copy.
  longest_pause = 5s
  operation = each(1..=most)
  results = sim.pause_at_file_operation(operation, longest_pause, work, meanwhile)
  if operation == most { expect results.1 is none }  // So no operation was left out.
  results
}

// Pauses a run before each of its file operations in turn, and calls `meanwhile`. Its result is
// none if the run had ended by then.
pub fn run_with_pause<R: Copy>(
  meanwhile: concurrent fn() -> R,
  command: Str = "run rules",
) -> (CommandResult, R?) {
  pause_at_each_operation(() => run_command(command), _ => meanwhile())
}

// Pauses an undo before each of its file operations in turn, and calls `meanwhile`.
pub fn undo_with_pause<R: Copy>(
  meanwhile: concurrent fn() -> R,
  command: Str = "undo rules",
) -> (CommandResult, R?) {
  expect run_command("run rules").exit_code == 0
  run_with_pause(meanwhile, command)
}

// Has a deed done before each of a run's file operations in turn. Returns whether it was done.
pub fn run_with_deed(deed: Deed, folder: Str) -> Bool {
  (_, other) = run_with_pause(() => {
    started = start_command("", program: "{deed.name} {folder}")
    wait(1s)
    started
  })

  other is some(started) and started.wait_for_exit(2m) == 0
}

pub type Interruption = killed | power_cut | signaled

// Cuts a command off before each of its file operations in turn.
pub fn cut_off(command: Str, interruption: Interruption, most: Int = max_operations) {
  filer = start_command(command)
  _ = pause_at_each_operation(
    () => wait(1s),
    caller => match interruption {
      :killed => sim.kill(caller)
      :power_cut => power_loss()
      :signaled => filer.signal(:term)
    },
    most,
  )

  wait(1m)
}
