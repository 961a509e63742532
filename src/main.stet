// filer COMMAND RULES
//
// Exits with 1 if it has reported a problem with a file or a rule, and with 2 if it couldn't start.
import cli
import io
import settings
import system
import ./rules_file { Mistake, Origin, RuleBook }
import ./wording

// Files downloads into their proper folders, by the rules in the file RULES.
type Command =
  | check(rules: cli.File)  // point out mistakes, and rules that can never win

Command is cli.Cli

fn load(file: cli.File) -> RuleBook {
  (before, name) = file.text().cut_last('/')
  origin = Origin {
    folder: if name is none { "." } else { "{before}/" },
    home: settings.text("HOME").map(home => "{home}"),
  }

  rules_file.parse(io.read_text(file.path()), origin)
}

fn check(file: cli.File, book: RuleBook) -> u8 {
  warnings = wording.beaten_warnings(book)
  for warning in warnings {
    Console.line(system.unquoted_line("{file.text()}:{warning.line}: {warning.text}"))
  }

  if not warnings.is_empty() { return 1 }
  Console.print("{book.rules.size.with_noun("rule", "rules")}, and no problems found")
  0
}

fn main() -> u8 {
  command = cli.read<Command>("filer") catch e { return cli.report(e) }
  :check(file) = command
  book = load(file) catch e {
    return match e {
      Mistake(mistake) => {
        io.report(2, system.unquoted_line("{file.text()}:{mistake.line}: {mistake.reason}"))
      }
      io.Error(error) => io.report(2, "filer: {error}")
      settings.Invalid(invalid) => settings.report(invalid)
    }
  }

  check(file, book)
}
