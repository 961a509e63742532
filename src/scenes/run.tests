// What `run` does when nothing interrupts it.
import server/scenarios {
  CommandResult, main_host, move_clock, run_command, start_command, wait, write_file,
}
import ../main { downloads, file_everything, with_downloads, with_rules, with_rules_for_d }
import ./machine { all_files, lines }

test "run files what it can, and a second run has nothing left to move" with scenarios {
  with_downloads(() => {
    waiting = `D/bill-gas-8.pdf stays: bill-gas-8.pdf.part is still downloading`
    expect run_command("run rules") == CommandResult {
      stdout: lines([
        `D/bill-gas-7.pdf -> docs/gas/2027-03 7.pdf (rule "bills")`,
        waiting,
        `D/cat -> /here/home/Pictures/cat (2) (rule "pictures")`,
      ]),
    }

    var expected = downloads.filter(((path, _)) => path is not ("D/bill-gas-7.pdf" | "D/cat"))
    expected.append([("docs/gas/2027-03 7.pdf", "seven"), ("home/Pictures/cat (2)", "GIF89a")])
    expect all_files() == expected.sorted()
    expect run_command("run rules") == CommandResult { stdout: lines([waiting]) }
    expect all_files() == expected.sorted()
  })
}

test "a file is filed by its age, and one from the future is new" with scenarios {
  with_rules("watch D\nrule old\nage >= 7d\nmove old\nrule new\nkeep", () => {
    main_host().edit_disk(disk => disk.write_file("D/a", ""))  // This gives it today's date.
    move_clock(-24h)
    expect run_command("explain rules").stdout == lines([`D/a stays: rule "new" keeps it`])
    move_clock(24h * 8 - 1m)
    expect run_command("run rules") == CommandResult {}
    move_clock(1m)
    expect run_command("run rules").stdout == lines([`D/a -> old/a (rule "old")`])
  })
}

test "a namesake gets a number that an earlier move has freed" with scenarios {
  rules = "watch D\nrule away\nbegins old\nmove O\nrule same\nname a | z\nrename m.txt"
  with_rules(rules, [("D/a", ""), ("D/m.txt", ""), ("D/m (2).txt", "old"), ("D/z", "")], () => {
    printed = run_command(each("explain rules", "run rules")).stdout.lines()
    expect printed.filter(line => line.contains(" -> ")) == [
      `D/a -> D/m (3).txt (rule "same")`,
      `D/m (2).txt -> O/m (2).txt (rule "away")`,
      `D/z -> D/m (2).txt (rule "same")`,
    ]
  })
}

test "run leaves a file that changes or arrives while it waits" with scenarios {
  with_rules(file_everything, [("D/growing", "1"), ("D/still", "1")], () => {
    filer = start_command("run rules")
    wait(4s)
    write_file("D/growing", "12")
    write_file("D/late", "1")
    expect filer.wait_for_exit(1m) == 0
    expect all_files() == [("D/growing", "12"), ("D/late", "1"), ("O/still", "1")]
    expect filer.stdout().contains("D/growing stays: it's still changing")
  })
}

test "run reports rules that go back and forth, and leaves only that file" with scenarios {
  rules = "watch a\nwatch b\nrule there\nin a\nmove b\nrule back\nname *.txt\nmove a"
  with_rules(rules, [("a/x.txt", "x"), ("a/y.png", "y"), ("b/z", "z")], () => {
    expect run_command("run rules") == CommandResult {
      exit_code: 1,
      stdout: lines([
        `a/x.txt stays: rules "there" and "back" would move it back and forth: `
          + "a/x.txt -> b/x.txt -> a/x.txt",
        `a/y.png -> b/y.png (rule "there")`,
      ]),
      stderr: lines([
        `rules:6: a file such as b/z.txt would stay: rules "there" and "back" would move it `
          + "back and forth: b/z.txt -> a/z.txt -> b/z.txt",
      ]),
    }

    expect all_files() == [("a/x.txt", "x"), ("b/y.png", "y"), ("b/z", "z")]
  })
}

test "a file that can't be moved is reported, and the rest are still filed" with scenarios {
  rules = "watch D\nrule all\nname *-*\nmove O/\{1}"
  with_rules(rules, [("D/a-1", "a"), ("D/b-1", "b"), ("O/a", "in the way")], () => {
    result = run_command("run rules")
    expect result.exit_code == 1 and result.stdout.starts_with("D/a-1 failed: ")
    expect all_files() == [("D/a-1", "a"), ("O/a", "in the way"), ("O/b/b-1", "b")]
  })
}

test "a destination that's missing is a failure, and isn't taken for a file that's gone"
    with scenarios {
  with_rules("watch D\nrule all\nmove nowhere/../O", [("D/a", "a")], () => {
    result = run_command("run rules")
    expect result.exit_code == 1 and result.stdout.starts_with("D/a failed: ")
    expect all_files() == [("D/a", "a")]
  })
}

test "a file whose name would lead out of its rule's folder is reported, and stays" with scenarios {
  rules = "rule by sender\nname from-*-*\nmove O/\{1}"
  with_rules_for_d(rules, ["D/from-..-1", "D/from-ann-2-3"], () => {
    expect run_command("run rules") == CommandResult {
      exit_code: 1,
      stdout: lines([
        `D/from-..-1 stays: rule "by sender" gives "..", which can't be a name`,
        `D/from-ann-2-3 -> O/ann/from-ann-2-3 (rule "by sender")`,
      ]),
    }
  })
}
