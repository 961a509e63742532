// The sentences that the program prints.
import io
import ./checking { Warning }
import ./history { Move }
import ./paths
import ./record { Record }
import ./route { Route }
import ./rules { File, Rule }
import ./stay { Stay }
import ./survey { Outcome }
import ./undoing { UndoResult }

pub fn warning_text(all: [Rule], warning: Warning) -> Text {
  rule = title(all[warning.rule])
  match warning.fault {
    :beaten_by(winners) => "{rule} never wins: it's always beaten by {titles(all, winners)}"
    :matches_nothing => "{rule} never wins: no file that can be filed passes its tests"
    :undecided => "{rule} may never win: its name patterns are too intricate to tell"
    :circle(example, route) => {
      path = paths.joined(example.folder.text(), example.name.text)
      "a file such as {path} would stay: {route_reason(all, path, route)}"
    }
  }
}

pub fn outcome_line(all: [Rule], path: Str, outcome: Outcome) -> Text {
  match outcome {
    :stays(stay) => stay_line(path, stay)
    :failed(error) => failure_line(path, error)
    :routed(_, route) => if route.destination() is some(destination) {
      move_line(path, destination.text(), route.steps.map(step => all[step.rule].title))
    } else {
      "{path} stays: {route_reason(all, path, route)}"
    }
  }
}

pub fn undo_line(number: Int, path: Str, undo_result: UndoResult) -> Text {
  match undo_result {
    :went_to(back) => "{path} -> {back.text()} (undo {number})"
    :blocked(:changed) => "move {number} isn't undone: {path} has changed"
    :blocked(:gone) => "move {number} isn't undone: {path} has gone"
    :blocked(:stays(stay)) => stay_line(path, stay)
    :failed(error) => failure_line(path, error)
  }
}

fn stay_line(path: Str, stay: Stay) -> Text { "{path} stays: {stay_reason(stay)}" }

pub fn failure_line(path: Str, error: io.Error) -> Text { "{path} failed: {error}" }

pub fn recorded_line(record: Record, move: Move) -> Text {
  move_line(record.to_place(move.from).text(), record.to_place(move.to).text(), move.titles)
}

fn move_line(from: Str, to: Str, rule_titles: [Text]) -> Text {
  "{from} -> {to} ({rule_titles.map(text => "rule \"{text}\"").join(", then ")})"
}

fn stay_reason(stay: Stay) -> Text {
  match stay {
    :not_a_file => "it isn't a regular file"
    :hidden => "it's hidden"
    :unfinished => "it's an unfinished download"
    :companion(name) => "{name} is still downloading"
    :being_written => "a program has it open for writing"
    :settling => "it's still changing"
    :put_back => "another program took its new name"
    :undone(number) => "move {number} was undone"
  }
}

fn route_reason(all: [Rule], path: Str, route: Route) -> Text {
  match route.end {
    :no_rule => "no rule matches"
    :kept(rule) => "{title(all[rule])} keeps it"
    :in_place(rule) => "it's already where {title(all[rule])} puts it"
    :back_and_forth => {
      stops = route.steps.map(step => step.to.text()).join(" -> ")
      "{titles(all, route.movers())} would move it back and forth: {path} -> {stops}"
    }
    :endless => "{titles(all, route.movers())} would keep renaming it"
    :bad_name(rule, text) => "{title(all[rule])} gives \"{text}\", which can't be a name"
    :unreadable(rule) => "it can't be read, and {title(all[rule])} tests its opening bytes"
    :out_of_sight => panic("a file that goes out of sight has a destination")
  }
}

// Says which test the file failed in each rule before the one that won it.
pub fn losers(all: [Rule], file: File) -> List<Text> {
  var lines = List<Text>()
  for rule in all {
    test = rule.failed_test(file) else break
    lines.push("  not {title(rule)}: it fails `{test.keyword}`")
  }

  lines
}

fn title(rule: Rule) -> Text { "rule \"{rule.title}\"" }

// Lists some rules, as in `rules "a", "b" and "c"`.
fn titles(all: [Rule], positions: [Size]) -> Text {
  require not positions.is_empty()

  if positions is [only] { return title(all[only]) }
  quoted = positions.map(position => "\"{all[position].title}\"")
  last = quoted.size - 1
  "rules {quoted[..last].join(", ")} and {quoted[last]}"
}
