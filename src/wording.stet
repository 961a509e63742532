// The sentences that the program prints.
import ./beaten
import ./rules { Rule }
import ./rules_file { RuleBook }

// Something that's wrong with the rule that starts at `line`.
pub data Warning { line: Int, text: Text }

pub fn beaten_warnings(book: RuleBook) -> List<Warning> {
  var warnings = List<Warning>()
  for position, rule in book.rules {
    reason = match beaten.judge(book, position) {
      :wins(_) => continue
      :beaten_by(winners) => "it's always beaten by {titles(book.rules, winners)}"
      :matches_nothing => "no file that can be filed passes all of its tests"
    }

    warnings.push(Warning { line: rule.line, text: "{title(rule)} never wins: {reason}" })
  }

  warnings
}

fn title(rule: Rule) -> Text { "rule \"{rule.title}\"" }

// Lists some rules, as in `rules "a", "b" and "c"`.
fn titles(all: [Rule], positions: [Size]) -> Text {
  require not positions.is_empty()

  if positions is [only] { return title(all[only]) }
  quoted = positions.map(position => "\"{all[position].title}\"")
  last = quoted.size - 1
  "rules {quoted[..last].join(", ")} and {quoted[last]}"
}
