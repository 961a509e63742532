// The record of moves, and what `history` shows of it.
import system { FileTime }
import server/scenarios {
  CommandResult, main_host, move_clock, read_file, remove_file, run_command, start_command, wait,
  write_file,
}
import ../main { a_is_held, not_a_record, with_far_move, with_namesake, with_paths, with_rules }
import ./interrupting { Interruption, cut_off, run_with_pause }
import ./machine {
  all_files, copies_of, history_lines, lines, numbered_moves, set_mode, set_modified,
}

test "moves are numbered across runs, and a route of several steps is one move" with scenarios {
  rules = "watch a\nwatch b\nrule on\nin a\nmove b\nrule off\nmove O\nrename x"
  with_rules(rules, [("a/1", ""), ("b/2", "")], () => {
    expect history_lines().is_empty() and read_file(".rules.moves") is none
    _ = run_command("run rules")
    write_file("b/new\nline", "")
    _ = start_command("watch rules")
    wait(10s)
    before = read_file(".rules.moves")
    expect history_lines() == [
      `1 a/1 -> O/x (rule "on", then rule "off")`,
      `2 b/2 -> O/x (2) (rule "off")`,
      `3 b/new\x0aline -> O/x (3) (rule "off")`,
    ]
    expect read_file(".rules.moves") == before
  })
}

test "history --when gives the local time of each move" with scenarios {
  with_paths(["D/a"], () => {
    move_clock(5m)
    _ = run_command("run rules")
    move_clock(24h)
    expect run_command("TZ=UTC-2 history rules --when").stdout
      == lines([`1 2027-03-01 11:05 D/a -> O/a (rule "all")`])
  })
}

test "history shows paths as run would from here, whatever the rules file says" with scenarios {
  with_rules("", [("conf/rules", "watch D\nrule all\nmove ~/O"), ("conf/D/a", "")], () => {
    _ = run_command("run {each("conf/rules", "/here/conf/rules")}")
    if each(false, true) { remove_file("conf/rules") } else { write_file("conf/rules", "half") }
    for folder in ["conf", "/here/conf", "home/../conf"] {
      expect run_command("history {folder}/rules").stdout
        == lines(["1 {folder}/D/a -> /here/home/O/a (rule \"all\")"])
    }

    expect run_command("history x")
      == CommandResult { exit_code: 2, stderr: "filer: \"x\": no such file or folder\n" }
  })
}

test "a record that isn't filer's stops every command but check" with scenarios {
  with_paths(["D/a.txt"], () => {
    write_file(".rules.moves", "my own notes on chess\n")
    command = each("run", "watch", "explain", "history", "undo", "release")
    expect run_command("{command} rules") == CommandResult { exit_code: 2, stderr: not_a_record }
    expect run_command("check rules").exit_code == 0
    expect read_file(".rules.moves") == "my own notes on chess\n"
    expect all_files() == [("D/a.txt", "D/a.txt")]
  })
}

test "watch stops if its record is replaced by someone else's file" with scenarios {
  with_paths(["D/a"], () => {
    filer = start_command("watch rules")
    wait(10s)
    write_file(".rules.moves", "my own notes on chess\n")
    write_file("D/b", "")
    expect filer.wait_for_exit(2m) == 2
    expect read_file(".rules.moves") == "my own notes on chess\n" and read_file("D/b") == ""
  })
}

test "a file whose move can't be recorded is reported, and stays" with scenarios {
  with_paths(["D/a"], () => {
    _ = run_command("run rules")
    write_file("D/b", "b")
    if each(false, true) {
      set_mode(".rules.moves", 0o444)
    } else {
      main_host().edit_disk(disk => { disk.free_bytes = 20 })
    }

    result = run_command("run rules")
    expect result.exit_code == 1 and result.stdout.starts_with("D/b failed: ")
    expect result.stdout.contains(".rules.moves")
    expect copies_of("b") == ["D/b"] and history_lines().size == 1
  })
}

test "a move that fails takes no number" with scenarios {
  rules = "watch D\nrule all\nname *-*\nmove O/\{1}"
  with_rules(rules, [("D/a-1", "a"), ("D/b-1", "b"), ("O/a", "in the way")], () => {
    _ = run_command("run rules")
    expect history_lines() == [`1 D/b-1 -> O/b/b-1 (rule "all")`]
  })
}

test "a move that's called off at any moment takes no number" with scenarios {
  rival = each("D/a.txt.part", "O/a.txt.part")
  with_far_move(() => {
    (result, _) = run_with_pause(() => write_file(rival, ""))
    expect history_lines() == numbered_moves(result.stdout)
  })
}

test "however a run is cut off, each move is on record, and at most one more" with scenarios {
  set_time_limit(120s)
  interruption = each(Interruption.all)
  with_namesake(each(false, true), () => {
    cut_off("run rules", interruption)
    made = ["O/new/a (2)", "O/b/b"].count(path => read_file(path) is not none)
    listed = history_lines()
    both: List<Text> = [`1 D/a -> O/new/a (2) (rule "a")`, `2 D/b -> O/b/b (rule "b")`]
    expect listed == both.first_items(listed.size)
    expect made <= listed.size <= made + if interruption is :signaled { 0 } else { 1 }
  })
}

test "a wrong record is reported before a mistake in the rules" with scenarios {
  with_rules("half an edit", [(".rules.moves", "my own notes on chess\n")], () => {
    expect run_command("{each("run", "watch", "explain")} rules")
      == CommandResult { exit_code: 2, stderr: not_a_record }
  })
}

// An earlier filer wrote this. It filed a and b, undid both, released b and filed it again.
const earlier_record: [u8] = embed "version_1.moves"

test "a record that an earlier filer wrote is listed, heeded and undone" with scenarios {
  files: List<(Str, [u8])> = [
    ("conf/rules", "watch D\nrule all\nmove ../O/\{name}"),
    ("conf/.rules.moves", earlier_record),
    ("conf/D/a", "a"),
    ("O/b/b", "b"),
  ]

  with_rules("", files, () => {
    set_modified("conf/D/a", FileTime.from_seconds(1000))
    set_modified("O/b/b", FileTime.from_seconds(1000))
    expect run_command("history conf/rules").stdout == lines([
      `1 conf/D/a -> conf/../O/a/a (rule "all"), undone`,
      `2 conf/D/b -> conf/../O/b/b (rule "all"), undone`,
      `3 conf/D/b -> conf/../O/b/b (rule "all")`,
    ])
    expect run_command("run conf/rules") == CommandResult { stdout: "conf/{a_is_held}" }
    expect run_command("undo conf/rules").stdout == "conf/../O/b/b -> conf/D/b (undo 3)\n"
  })
}
