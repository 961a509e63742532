// What `check` says of a rules file.
import system { FileTime }
import server/scenarios { CommandResult, run_command, write_file }
import ../main { with_rules, with_rules_for_d }
import ./machine { lines, set_modified }

test "check passes good rules" with scenarios {
  with_rules("watch ~/D\nrule all\nkeep", () => {
    expect run_command("check rules") == CommandResult { stdout: "1 rule, and no problems found\n" }
  })
}

test "a rules file that's wrong or missing stops the program" with scenarios {
  with_rules("watch D\nrule all\nmove", () => {
    expect run_command("check rules")
      == CommandResult { exit_code: 2, stderr: "rules:3: `move` needs a value\n" }
    expect run_command("check x")
      == CommandResult { exit_code: 2, stderr: "filer: \"x\": no such file or folder\n" }
    expect run_command("").exit_code == 2
  })
}

test "check points out the rules that never win" with scenarios {
  rules = """
    watch D
    rule small
      size < 1MB
      keep
    rule large
      size >= 1MB
      move big
    rule bills
      name bill*
      move bills
    rule halves
      name *.part
      move trash
    """
  with_rules(rules, () => {
    expect run_command("check rules") == CommandResult {
      exit_code: 1,
      stdout: lines([
        `rules:8: rule "bills" never wins: it's always beaten by rules "small" and "large"`,
        `rules:11: rule "halves" never wins: no file that can be filed passes its tests`,
      ]),
    }
  })
}

test "check knows which names a rule leaves out" with scenarios {
  rules = """
    watch D
    rule papers
      name *.pdf
      except *statement*
      move Papers
    rule statements
      name *.pdf
      move Bank
    rule late
      name bank*.pdf
      keep
    rule none
      name *.iso
      except *o
      keep
    """
  with_rules(rules, () => {
    expect run_command("check rules") == CommandResult {
      exit_code: 1,
      stdout: lines([
        `rules:9: rule "late" never wins: it's always beaten by rules "papers" and "statements"`,
        `rules:12: rule "none" never wins: no file that can be filed passes its tests`,
      ]),
    }
  })
}

test "a rule can win a .st file, but never a .crswap file" with scenarios {
  rules = "watch D\nsettle 0s\nrule swap\nname *.crswap\nmove O\nrule disks\nname *.st\nmove O"
  with_rules(rules, () => {
    expect run_command("check rules") == CommandResult {
      exit_code: 1,
      stdout: lines([
        `rules:3: rule "swap" never wins: no file that can be filed passes its tests`,
      ]),
    }
  })
}

test "check points out rules that go back and forth, once for each circle" with scenarios {
  with_rules(
    "watch a\nwatch b\nrule there\nin a\nname *.txt\nmove b\nrule back\nin b\nname *.txt\nmove a",
    () => {
      expect run_command("check rules") == CommandResult {
        exit_code: 1,
        stdout: lines([
          `rules:3: a file such as a/z.txt would stay: rules "there" and "back" would move it `
            + "back and forth: a/z.txt -> b/z.txt -> a/z.txt",
        ]),
      }
    },
  )
}

fn dating_rule(tests: Str) -> Text {
  "rule shots\nname *.png\n{tests}\nrename \{year}-\{month}-\{day} \{name}"
}

test "check passes a rule that leaves out the dates that it gives" with scenarios {
  with_rules_for_d(
    dating_rule("except 20??-??-?? *\n{each("", "age < 1w", "age > 30d")}"),
    [],
    () => {
      expect run_command("check rules")
        == CommandResult { stdout: "1 rule, and no problems found\n" }
    },
  )
}

test "check warns of a dating rule that only leaves out the last century's dates" with scenarios {
  with_rules_for_d(dating_rule("except 19??-??-?? *"), [], () => {
    expect run_command("check rules") == CommandResult {
      exit_code: 1,
      stdout: lines([
        `rules:3: a file such as D/x.png would stay: rule "shots" would keep renaming it`,
      ]),
    }
  })
}

test "a real file that would keep being renamed is reported, and stays" with scenarios {
  with_rules_for_d(dating_rule("except 20??-??-?? *"), ["D/new.png", "D/old.png"], () => {
    set_modified("D/old.png", FileTime.from_seconds(0))
    expect run_command("run rules") == CommandResult {
      exit_code: 1,
      stdout: lines([
        `D/new.png -> D/2027-03-01 new.png (rule "shots")`,
        `D/old.png stays: rule "shots" would keep renaming it`,
      ]),
    }
  })
}

test "check warns of endless renaming just if the newest file that the rule can win would stay"
    with scenarios {
  left_out = each("19??-*", "20??-*", "2027-03-01 *", "2027-02-*", "2027-01-30 *")
  (tests, days) = each(("", 0), ("age < 1w", 0), ("age >= 30d", 30), ("age >= 10000d", 10_000))

  // An earlier rule may take all of the newer files, or just the empty ones.
  (earlier, least_days) = each(("size < 0", 0), ("age < 20d", 20), ("age < 20d\nsize = 0", 0))
  zone = each("UTC", "UTC+11")  // It's still February there.
  rules = "rule earlier\nname *.png\n{earlier}\nkeep\n{dating_rule("except {left_out}\n{tests}")}"
  with_rules_for_d(rules, ["D/x.png"], () => {
    modified = Clock.now() - 24h * max(days, least_days)
    set_modified("D/x.png", FileTime.of(modified))
    is_stuck = run_command("TZ={zone} explain rules").stdout.contains("keep renaming")
    expect run_command("TZ={zone} check rules").stdout.contains("keep renaming") == is_stuck
  })
}

test "check needs no time zone, and takes any age" with scenarios {
  with_rules_for_d(dating_rule("except *-* *\n{each("", "age >= {Int.max_value()}s")}"), [], () => {
    expect run_command("TZ={each("UTC", "Nowhere/Land")} check rules")
      == CommandResult { stdout: "1 rule, and no problems found\n" }
  })
}

test "check and run warn of a circle and a beaten rule, with the rules in another folder"
    with scenarios {
  rules = """
    watch A
    watch B
    settle 0s
    rule there
      in A
      size < 1MB
      move B
    rule back
      size < 1MB
      move A
    rule large
      size >= 1MB
      keep
    rule late
      name *.pdf
      move O
    """
  with_rules("", [("conf/rules", rules)], () => {
    circle = `rules "there" and "back" would move it back and forth`
    warnings = lines([
      "conf/rules:4: a file such as conf/A/x would stay: {circle}: conf/A/x -> conf/B/x -> conf/A/x",
      `conf/rules:14: rule "late" never wins: it's always beaten by rules "there", "back" and "large"`,
    ])
    expect run_command("check conf/rules") == CommandResult { exit_code: 1, stdout: warnings }

    write_file("conf/A/a.pdf", "small")
    expect run_command("run conf/rules") == CommandResult {
      exit_code: 1,
      stdout: lines([
        `conf/B failed: "conf/B": no such file or folder`,
        "conf/A/a.pdf stays: {circle}: conf/A/a.pdf -> conf/B/a.pdf -> conf/A/a.pdf",
      ]),
      stderr: warnings,
    }
  })
}
