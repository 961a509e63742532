// These tests run the real main on a simulated machine.
import server/scenarios { CommandResult, run_command }

// Plays a scene on a machine that has these files, and the rules in a file called rules.
fn with_rules(rules: Str, files: [(Str, [u8])] = [], scene: fn()) {
  all_files = [("rules", rules.bytes[..])] + files
  scenarios.run(main, autostart: false, settings: ["HOME=/here/home"], files: all_files, scene)
}

fn lines(texts: [Str]) -> Text { texts.map(text => "{text}\n").join("") }

test "check points out the rules that never win" with scenarios {
  rules = """
    watch in
    rule small
      size < 1MB
      keep
    rule large
      size >= 1MB
      move big
    rule bills
      name bill*
      move bills
    rule halves
      name *.part
      move trash
    """
  with_rules(rules, () => {
    expect run_command("check rules") == CommandResult {
      exit_code: 1,
      stdout: lines([
        `rules:8: rule "bills" never wins: it's always beaten by rules "small" and "large"`,
        `rules:11: rule "halves" never wins: no file that can be filed passes all of its tests`,
      ]),
    }
  })
}

test "check passes good rules" with scenarios {
  with_rules("watch ~/in\nrule all\nkeep", () => {
    expect run_command("check rules") == CommandResult { stdout: "1 rule, and no problems found\n" }
  })
}

test "a rules file that's wrong or missing stops the program" with scenarios {
  with_rules("watch in\nrule all\nmove", () => {
    expect run_command("check rules")
      == CommandResult { exit_code: 2, stderr: "rules:3: `move` needs a value\n" }
    expect run_command("check x")
      == CommandResult { exit_code: 2, stderr: "filer: \"x\": no such file or folder\n" }
    expect run_command("").exit_code == 2
  })
}
