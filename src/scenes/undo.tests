// What `undo` does when nothing interrupts it.
import system { FileTime }
import server/scenarios {
  CommandResult, kill, main_host, read_file, remove_file, run_command, start_command, wait,
  write_file,
}
import ../main { with_far_move, with_filed, with_paths, with_rules }
import ./interrupting { run_with_pause }
import ./machine { all_files, copies_of, history_lines, lines, set_mode, set_modified }

test "undo takes back the newest run, and then has nothing left" with scenarios {
  with_paths(["D/a"], () => {
    expect run_command("undo rules") == CommandResult { stdout: "nothing to undo\n" }
    expect read_file(".rules.moves") is none
    if each(false, true) { _ = start_command("watch rules") } else { _ = run_command("run rules") }
    wait(10s)
    for name in ["b", "c"] { write_file("D/{name}", name) }
    wait(10s)
    _ = run_command("run rules")
    kill()
    expect run_command("undo rules")
      == CommandResult { stdout: lines(["O/c -> D/c (undo 3)", "O/b -> D/b (undo 2)"]) }
    expect run_command("undo rules {each("", "2-3")}").stdout == "nothing to undo\n"
    expect all_files() == [("D/b", "b"), ("D/c", "c"), ("O/a", "D/a")]
  })
}

test "a wrong number is named before anything changes" with scenarios {
  with_filed(["D/a"], () => {
    word = each("99", "0", "1-99", "x", "-1", "2-1")
    result = run_command("{each("undo", "release")} rules 1 {word}")
    expect result.exit_code == 2 and result.stdout.is_empty()
    expect result.stderr.contains(word.trim_prefix("1-")) and all_files() == [("O/a", "D/a")]
  })
}

test "a file goes straight back, to a folder that's made again, without the rules" with scenarios {
  rules =
    "watch a\nwatch b\nrule on\nin a\nmove b\nrule off\nmove O/\{ext}\nrename {each("x", ".x")}"
  with_rules("", [("conf/rules", rules), ("conf/a/1.txt", "one")], () => {
    if each(false, true) {
      main_host().edit_disk(disk => {
        disk.folders["conf/O"] = true
        disk.mount("conf/O")
      })
    }

    _ = run_command("run /here/conf/rules")
    remove_file("conf/rules")
    main_host().edit_disk(disk => { _ = disk.folders.swap_remove("conf/a") })
    expect not main_host().edit_disk(disk => disk.is_folder("conf/a"))
    expect run_command("undo conf/rules").stdout.ends_with("x -> conf/a/1.txt (undo 1)\n")
    expect copies_of("one") == ["conf/a/1.txt"]
    expect main_host().edit_disk(disk => disk.is_folder("conf/O/txt"))
  })
}

test "undo numbers a file whose old name is taken or waited for" with scenarios {
  with_filed(["D/a.txt"], () => {
    write_file(each("D/a.txt", "D/a.txt.part", "D/a.Tag.txt.part", "D/a.txt/inner"), "rival")
    write_file("D/a (2).txt.crdownload", "")
    expect run_command("undo rules").stdout == lines(["O/a.txt -> D/a (3).txt (undo 1)"])
    expect copies_of("rival").size == 1
  })
}

test "undo reports a file that has changed, gone or got a companion, and can be tried again"
    with scenarios {
  with_filed(["D/a", "D/b", "D/c", "D/d", "D/e", "D/f"], () => {
    wait(1s)
    write_file("O/f", "D/f")
    remove_file("O/e")
    remove_file("O/d")
    write_file("O/d/inner", "")
    write_file("O/c.part", "")
    write_file("O/b.st", "")
    expect run_command("undo rules") == CommandResult {
      exit_code: 1,
      stdout: lines([
        "move 6 isn't undone: O/f has changed",
        "move 5 isn't undone: O/e has gone",
        "move 4 isn't undone: O/d has changed",
        "O/c stays: c.part is still downloading",
        "O/b stays: b.st is still downloading",
        "O/a -> D/a (undo 1)",
      ]),
    }

    remove_file("O/c.part")
    expect run_command("undo rules 1 3") == CommandResult { stdout: "O/c -> D/c (undo 3)\n" }
    expect history_lines().map(line => line.ends_with(", undone"))
      == [true, false, true, false, false, false]
  })
}

test "undo leaves a file that has a writer, or that can't be moved" with scenarios {
  with_far_move(() => {
    _ = run_command("run rules")
    before = read_file(".rules.moves")
    folder: Path = if each(false, true) { "D" } else { "O" }
    set_mode(folder, 0o555)
    result = run_command("undo rules")
    expect result.exit_code == 1 and result.stdout.starts_with("O/a.txt failed: ")
    expect read_file(".rules.moves") == before and all_files() == [("O/a.txt", "first")]
    set_mode(folder, 0o755)
    _ = start_command("", program: "append_late O")
    wait(1s)
    expect run_command("undo rules") == CommandResult {
      exit_code: 1,
      stdout: "O/a.txt stays: a program has it open for writing\n",
    }

    expect history_lines() == [`1 D/a.txt -> O/a.txt (rule "all")`]
  })
}

test "a file goes back from a disk that has rounded its time, but not if it's changed"
    with scenarios {
  (seconds, is_rounded) = each((1000, true), (999, false), (1002, false))
  with_far_move(() => {
    set_modified("D/a.txt", FileTime.from_seconds(1001, 500))

    // The fake disk keeps nanoseconds, so this rounds the copy while the original is hidden.
    (_, was_hidden) = run_with_pause(() => {
      is_hidden = copies_of("first").any(path => path.starts_with("D/."))
      if is_hidden { set_modified("O/a.txt", FileTime.from_seconds(seconds)) }
      is_hidden
    })

    if was_hidden != true { return }
    expect run_command("undo rules").exit_code == if is_rounded { 0 } else { 1 }
    expect run_command("run rules").stdout
      == if is_rounded { "D/a.txt stays: move 1 was undone\n" } else { "" }
  })
}

test "a bad rule is undone, mended and run again" with scenarios {
  rules = "watch D\nrule invoices\nname invoice-*-*.pdf\nmove Bills/\{1}\nrename \{2}.pdf\n"
    + "rule rest\nmove O"
  files: List<(Str, [u8])> = [
    ("D/a.txt", "a\n"),
    ("D/b.txt", "b\n"),
    ("D/c.txt", "c\n"),
    ("D/invoice-acme-7.pdf", "%PDF-\n"),
    ("O/a.txt", "an older a\n"),
  ]

  with_rules(rules, files, () => {
    first_moves: List<Text> = [
      `D/a.txt -> O/a (2).txt (rule "rest")`,
      `D/b.txt -> O/b.txt (rule "rest")`,
      `D/c.txt -> O/c.txt (rule "rest")`,
      `D/invoice-acme-7.pdf -> Bills/acme/7.pdf (rule "invoices")`,
    ]
    expect run_command("run rules") == CommandResult { stdout: first_moves.join("\n") + "\n" }

    write_file("D/b.txt", "a new b\n")
    write_file("O/c.txt", "c, edited since\n")
    expect run_command("undo rules") == CommandResult {
      exit_code: 1,
      stdout: lines([
        "Bills/acme/7.pdf -> D/invoice-acme-7.pdf (undo 4)",
        "move 3 isn't undone: O/c.txt has changed",
        "O/b.txt -> D/b (2).txt (undo 2)",
        "O/a (2).txt -> D/a.txt (undo 1)",
      ]),
    }

    expect run_command("run rules") == CommandResult {
      stdout: lines([
        "D/a.txt stays: move 1 was undone",
        "D/b (2).txt stays: move 2 was undone",
        `D/b.txt -> O/b.txt (rule "rest")`,
        "D/invoice-acme-7.pdf stays: move 4 was undone",
      ]),
    }

    expect run_command("undo rules 5 99")
      == CommandResult { exit_code: 2, stderr: "filer: move 99 isn't on record\n" }
    expect run_command("release rules 2-4") == CommandResult {
      stdout: lines(["D/b (2).txt is released", "D/invoice-acme-7.pdf is released"]),
    }

    write_file("rules", "watch D\nrule all\nmove P")
    expect run_command("run rules") == CommandResult {
      stdout: lines([
        "D/a.txt stays: move 1 was undone",
        `D/b (2).txt -> P/b (2).txt (rule "all")`,
        `D/invoice-acme-7.pdf -> P/invoice-acme-7.pdf (rule "all")`,
      ]),
    }

    write_file("rules", "half an edit\n")
    expect history_lines() == [
      "1 {first_moves[0]}, undone",
      "2 {first_moves[1]}, undone",
      "3 {first_moves[2]}",
      "4 {first_moves[3]}, undone",
      `5 D/b.txt -> O/b.txt (rule "rest")`,
      `6 D/b (2).txt -> P/b (2).txt (rule "all")`,
      `7 D/invoice-acme-7.pdf -> P/invoice-acme-7.pdf (rule "all")`,
    ]
  })
}
