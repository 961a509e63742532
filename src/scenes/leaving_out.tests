// Rules that leave names out with `except`.
import server/scenarios { CommandResult, run_command }
import ../main { with_rules, with_rules_for_d }
import ./machine { lines }

test "a file that a rule leaves out goes on to the later rules" with scenarios {
  rules =
    "rule papers\nname *.pdf\nexcept *statement* | draft-?.pdf\nmove Papers\n" + "rule rest\nmove O"
  names = ["Bank-STATEMENT.pdf", "a.pdf", "draft-1.pdf", "draft-12.pdf", "statement.txt"]
  paths = names.map(name => "D/{name}")
  with_rules_for_d(rules, paths.map(path => path[..]), () => {
    explained: List<Str> = [
      `D/Bank-STATEMENT.pdf -> O/Bank-STATEMENT.pdf (rule "rest")`,
      "  not rule \"papers\": it fails `except`",
      `D/a.pdf -> Papers/a.pdf (rule "papers")`,
      `D/draft-1.pdf -> O/draft-1.pdf (rule "rest")`,
      "  not rule \"papers\": it fails `except`",
      `D/draft-12.pdf -> Papers/draft-12.pdf (rule "papers")`,
      `D/statement.txt -> O/statement.txt (rule "rest")`,
      "  not rule \"papers\": it fails `name`",
    ]
    expect run_command("explain rules --why") == CommandResult { stdout: lines(explained) }
    expect run_command("run rules")
      == CommandResult { stdout: lines(explained.filter(line => line.starts_with("D/"))) }
  })
}

test "`except` needs no `name`, may be repeated anywhere, and comes before `size`" with scenarios {
  rules = "watch D\nsettle 0s\nrule large\nsize > 3\nexcept *.iso\nmove O\nexcept *.img"
  files: List<(Str, [u8])> = [
    ("D/a.iso", "x"),
    ("D/b.img", "large"),
    ("D/c.txt", "large"),
    ("D/d.txt", "x"),
  ]

  with_rules(rules, files, () => {
    expect run_command("explain rules --why") == CommandResult {
      stdout: lines([
        "D/a.iso stays: no rule matches",
        "  not rule \"large\": it fails `except`",
        "D/b.img stays: no rule matches",
        "  not rule \"large\": it fails `except`",
        `D/c.txt -> O/c.txt (rule "large")`,
        "D/d.txt stays: no rule matches",
        "  not rule \"large\": it fails `size`",
      ]),
    }
  })
}

test "a rule that leaves out the names that it gives renames each file once" with scenarios {
  rules = "rule mark\nname *.png\nexcept seen-*\nrename seen-\{name}"
  with_rules_for_d(rules, ["D/a.png", "D/b.png", "D/seen-a.png"], () => {
    expect run_command("run rules") == CommandResult {
      stdout: lines([
        `D/a.png -> D/seen-a (2).png (rule "mark")`,
        `D/b.png -> D/seen-b.png (rule "mark")`,
      ]),
    }

    expect run_command("run rules") == CommandResult {}
  })
}

test "a rule that dates screenshots, and leaves out dated names, renames each once" with scenarios {
  rules = """
    rule date the screenshots
      name *.png
      except ????-??-?? * | logo*
      rename \{year}-\{month}-\{day} \{name}
    """
  with_rules_for_d(rules, ["D/2020-01-02 old.png", "D/Logo.png", "D/shot.png"], () => {
    expect run_command("run rules") == CommandResult {
      stdout: lines([`D/shot.png -> D/2027-03-01 shot.png (rule "date the screenshots")`]),
    }

    expect run_command("run rules") == CommandResult {}
  })
}

test "a file that's judged again is left out by the number that it would have" with scenarios {
  rules = "watch E\nrule first\nin D\nmove E\nrule second\nexcept * (?)\nmove O"
  with_rules_for_d(rules, ["D/a", "D/c", "E/a/in the way"], () => {
    expect run_command("run rules") == CommandResult {
      stdout: lines([
        `D/a -> E/a (2) (rule "first")`,
        `D/c -> O/c (rule "first", then rule "second")`,
      ]),
    }
  })
}

test "wildcards in `except` don't count toward a field's number, or limit it" with scenarios {
  rules = "rule invoices\nexcept *-test-* | invoice-acme-0.pdf\nname invoice-*-*.pdf\n"
    + "move Bills/\{1}\nrename \{2}.pdf"
  paths = ["D/invoice-acme-0.pdf", "D/invoice-acme-7.pdf", "D/invoice-test-8.pdf"]
  with_rules_for_d(rules, paths, () => {
    expect run_command("run rules") == CommandResult {
      stdout: lines([`D/invoice-acme-7.pdf -> Bills/acme/7.pdf (rule "invoices")`]),
    }
  })
}

test "a field that only `except` could fill is a mistake, and so is a / in it" with scenarios {
  (rules, message) = each(
    ("except draft-*\nmove O/\{1}", "rules:5: \{1} needs a wildcard 1 in each `name` pattern"),
    ("except Old/*\nmove O", "rules:4: a name can't have a / in it"),
  )
  with_rules_for_d("rule rest\n{rules}", ["D/a.txt"], () => {
    expect run_command("run rules") == CommandResult { exit_code: 2, stderr: lines([message]) }
  })
}
