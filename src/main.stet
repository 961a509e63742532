// filer COMMAND RULES
//
// Exits with 1 if it has reported a problem with a file or a rule, and with 2 if it couldn't start.
import cli
import file_details
import io
import settings
import sockets
import system
import zone { UnknownZone, Zone }
import ./checking
import ./disk { NoWatchesLeft }
import ./explaining
import ./filing { Filer }
import ./history { BadChoice }
import ./paths
import ./planner { WatchedTwice }
import ./record { NotARecord, Record }
import ./rules_file { Mistake, Origin, RuleBook }
import ./settling { Settling }
import ./undoing
import ./watching
import ./wording

// Nothing that could rewrite a file is ever called, but for the record's own calls, and only
// `io.rename` could replace one.
claim never uses files except [
  files.read,
  io.File.lock,
  io.sync,
  io.sync_parent,
  Record.take_turn,
  Record.write,
  record.Turn.withdraw,
  io.make_folders,
  io.lock,
  io.rename,
  io.rename_new,
  file_details.copy_new,
  io.remove,
  io.remove_folder_if_empty,
]

// A file is only moved to file it or to undo that, so the claims there cover every move. All else
// that's done is to keep the record, and to bring back a file that a move had hidden.
claim never uses files except [
  files.read,
  disk.move,
  disk.bring_back,
  disk.bring_back_to,
  io.File.lock,
  io.sync_parent,
  Record.take_turn,
  Record.write,
  record.Turn.withdraw,
]

claim never uses disk.move except [Filer.move_on_record, undoing.move_back]
claim never uses Filer.move_on_record except [Filer.file]
claim never uses Filer.file except [Filer.handle]
claim never uses io.rename except [disk.set_aside]

// Only a look at the folders starts a wait, so the claim there covers every wait.
claim never uses Settling.observe except [Filer.look]

// All that's ever set aside is a file that has been copied, or the copy that was just made. Its new
// name has been found free.
claim before io.rename(source, target, _) {
  last file_details.copy_new(original, duplicate, _) returned _
    and (identical(source, original) or identical(source, duplicate))
    and last io.exists(asked) returned false
    and identical(asked, target)
}

// Another program can use a name between any two calls, so no look makes a known name safe to
// remove. A file is only removed under a name that this program has just given it.
claim before io.remove(removed, _) {
  last io.rename(_, aside, _) returned _ and identical(removed, aside)
}

// A file is renamed an instant after a look for downloads. Nothing that waits for the disk comes
// between the two, and a durable rename would begin by syncing the file.
claim before io.rename_new(_, _, is_durable) {
  not is_durable
    and disk.find_companion returned _
    and after io.sync returned _ { disk.find_companion returned _ }
    and after io.sync_parent returned _ { disk.find_companion returned _ }
    and after io.make_folders returned _ { disk.find_companion returned _ }
    and after io.lock returned _ { disk.find_companion returned _ }
    and after file_details.copy_new returned _ { disk.find_companion returned _ }
    and after disk.checksum returned _ { disk.find_companion returned _ }
    and after Record.write returned _ { disk.find_companion returned _ }
}

// Files downloads into their proper folders, by the rules in the file RULES.
type Command =
  | check(rules: cli.File)  // point out mistakes, and rules that never win or go in circles
  | explain(rules: cli.File, Explain)  // say what would happen to each file, and move nothing
  | run(rules: cli.File)  // file what's there now, once it has settled
  | watch(rules: cli.File)  // keep filing until stopped
  | history(rules: cli.File, Listing)  // list the moves that have been made
  | undo(rules: cli.File, moves: List<Text>)  // take back the newest run, or moves such as 4 7-9
  | release(rules: cli.File, moves: List<Text>)  // let the rules file undone files again

data Explain {
  why: Bool,  // also say why each earlier rule lost
}

data Listing {
  when: Bool,  // also say when each move was made
}

Command is cli.Cli
Listing is cli.Cli
Explain is cli.Cli

fn Command.rules_file(self) -> cli.File {
  match self {
    :check(file) | :explain(file, _) | :run(file) | :watch(file) => file
    :history(file, _) | :undo(file, _) | :release(file, _) => file
  }
}

fn load(file: cli.File) -> RuleBook {
  folder = paths.split_last(file.text()).0
  home = settings.text("HOME").map(setting => "{setting}")
  text = io.read_text(file.path())

  // The parser can't ask the disk which of the rules' full paths lead to their own folder.
  aliases = rules_file.full_folders(text, home).filter(full => disk.is_same_folder(full, folder))
  rules_file.parse(text, Origin { folder, home, aliases })
}

fn load_and_warn(file: cli.File) -> RuleBook {
  book = load(file)
  for line in warning_lines(file, book, zone_or_utc()) { Log.line(line) }
  book
}

fn warning_lines(file: cli.File, book: RuleBook, local: Zone) -> List<LogLine> {
  checking.warnings(book, Clock.now(), local).map(warning => {
    at_line(file, book.rules[warning.rule].line, wording.warning_text(book.rules, warning))
  })
}

// The rules can be checked without a time zone, and the commands that need one report it.
fn zone_or_utc() -> Zone {
  zone.local(system.time_zone()) catch UnknownZone(_) { Zone.new_utc() }
}

// The rules file needn't be there, since a bad rule may have filed it. But if there's no record
// either, its name is probably mistyped.
fn open_record(file: cli.File) -> Record {
  (folder, name) = paths.split_last(file.text())
  opened = Record.open(folder, name)
  if not opened.exists() and io.stat(file.path()) is none { fail io.error(file.path(), :missing) }
  opened
}

// A download chooses its own name, so control characters are escaped.
fn print(line: Str) { Console.line(system.unquoted_line(line)) }

fn at_line(file: cli.File, line: Int, text: Str) -> LogLine {
  system.unquoted_line("{file.text()}:{line}: {text}")
}

fn check(file: cli.File, book: RuleBook, local: Zone) -> u8 {
  claim never uses files

  warnings = warning_lines(file, book, local)
  for line in warnings { Console.line(line) }
  if not warnings.is_empty() { return 1 }
  print("{book.rules.size.with_noun("rule", "rules")}, and no problems found")
  0
}

fn explain(moves: Record, book: RuleBook, options: Explain) -> u8 {
  claim never uses files except [files.read]

  var exit_code: u8 = 0
  explaining.explain(book, zone.local(system.time_zone()), moves, (path, outcome) => {
    if outcome.is_problem() { exit_code = 1 }
    print(wording.outcome_line(book.rules, path, outcome))
    if options.why and outcome is :routed(file, _) {
      for line in wording.losers(book.rules, file) { print(line) }
    }
  })

  exit_code
}

fn run(take moves: Record, book: RuleBook) -> u8 {
  var filer = Filer.new(book, zone.local(system.time_zone()), moves), exit_code: u8 = 0
  until_stopped(() => filer.run((path, outcome) => {
    if outcome.is_problem() { exit_code = 1 }
    if outcome.is_at_rest() or outcome is :stays(:not_a_file | :hidden | :unfinished) { return }
    print(wording.outcome_line(book.rules, path, outcome))
  }))

  exit_code
}

fn watch(take moves: Record, book: RuleBook) -> u8 {
  var filer = Filer.new(book, zone.local(system.time_zone()), moves)
  until_stopped(() => watching.watch(edit filer, print))
  0
}

fn list_moves(moves: Record, options: Listing) -> u8 {
  claim never uses files except [files.read]

  local = if options.when { some(zone.local(system.time_zone())) } else { none }
  for at, move in moves.history.moves {
    time = if local is some(here) { here.format(" %Y-%m-%d %H:%M", move.time) } else { "" }
    ending = if moves.is_undone(at + 1) { ", undone" } else { "" }
    print("{at + 1}{time} {wording.recorded_line(moves, move)}{ending}")
  }

  0
}

fn undo(take moves: Record, words: [Text]) -> u8 {
  moves.catch_up(forever)
  numbers = if words.is_empty() {
    moves.history.newest_batch()
  } else {
    moves.history.chosen(words)
  }

  var exit_code: u8 = 0, has_any = false
  until_stopped(() => {
    undoing.recover(edit moves, (path, error) => {
      exit_code = 1
      print(wording.failure_line(path, error))
    })

    undoing.undo(edit moves, numbers, (number, path, undo_result) => {
      has_any = true
      if undo_result is not :went_to(_) { exit_code = 1 }
      print(wording.undo_line(number, path, undo_result))
    })
  })

  if not has_any { print("nothing to undo") }
  exit_code
}

fn release(take moves: Record, words: [Text]) -> u8 {
  moves.catch_up(forever)
  numbers = if words.is_empty() { none } else { some(Set.of(moves.history.chosen(words))) }
  places = undoing.release(edit moves, numbers)
  for place in places { print("{place.text()} is released") }
  if places.is_empty() { print("nothing to release") }
  0
}

// A signal cancels the work, so that it stops between two files, and then ends the program.
fn until_stopped<E>(work: fn() fails E) {
  (_, received) = sockets.until_signal([:int, :term, :hup], 10s, work)
  if received is some(signal) { Signals.exit_with_signal(signal) }
}

fn perform(command: Command) -> u8 {
  claim if command is :check(_) | :explain(_, _) | :history(_, _) | :release(_, _) {
    disk.move never called and disk.bring_back never called and disk.bring_back_to never called
  }

  // The record can't be changed without a turn.
  claim if command is :check(_) | :explain(_, _) | :history(_, _) {
    Record.take_turn never called and disk.sync_name never called
  }

  // The record is opened first, so a wrong one is reported before anything in the rules is.
  match command {
    :check(file) => check(file, load(file), zone_or_utc())
    :explain(file, options) => explain(open_record(file), load_and_warn(file), options)
    :run(file) => run(open_record(file), load_and_warn(file))
    :watch(file) => watch(open_record(file), load_and_warn(file))
    :history(file, options) => list_moves(open_record(file), options)
    :undo(file, words) => undo(open_record(file), words)
    :release(file, words) => release(open_record(file), words)
  }
}

fn main() -> u8 {
  command = cli.read<Command>("filer") catch e { return cli.report(e) }
  perform(command) catch e {
    io.report(2, match e {
      Mistake(mistake) => at_line(command.rules_file(), mistake.line, mistake.reason)
      WatchedTwice(twice) => "filer: {twice.first} and {twice.second} are the same folder"
      NotARecord(other) => "filer: {other.path} isn't filer's record of moves, or is damaged"
      BadChoice(:malformed(word)) => "filer: {word} isn't a number, or a range such as 7-9"
      BadChoice(:unrecorded(number)) => "filer: move {number} isn't on record"
      NoWatchesLeft(refusal) => "filer: {refusal}"
      UnknownZone(unknown) => "filer: {unknown}"
      io.Error(error) => "filer: {error}"
      settings.Invalid(invalid) => "filer: {invalid}"
    })
  }
}
