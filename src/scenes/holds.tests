// The holds that an undo leaves on its files, and what ends them.
import server/scenarios { CommandResult, run_command, start_command, wait, write_file }
import ../main { a_is_held, with_filed, with_rules }
import ./machine { all_files, history_lines, lines }
import ./meddling { rename }

test "an undone file is held, however the rules change or spell its folder" with scenarios {
  with_filed(["D/a"], () => {
    _ = run_command("undo rules")
    for command in ["explain rules --why", "run rules"] {
      expect run_command(command) == CommandResult { stdout: a_is_held }
    }

    write_file("rules", "watch /here/O/../D\nrule all\n{each("keep", "rename b", `move {ext}`)}")
    expect run_command("run rules") == CommandResult { stdout: "/here/O/../{a_is_held}" }
  })
}

test "a held file is filed again once it changes, and so is another file of that name"
    with scenarios {
  with_filed(["D/a"], () => {
    _ = run_command("undo rules")
    wait(1s)
    write_file("D/a", each("D/a", "longer"))
    expect run_command("run rules").stdout == lines([`D/a -> O/a (rule "all")`])
    expect history_lines() == [`1 D/a -> O/a (rule "all"), undone`, `2 D/a -> O/a (rule "all")`]
  })
}

test "a hold doesn't bind its file's twin in another folder" with scenarios {
  with_rules("watch D\nwatch E\nrule all\nmove O", [("D/a", ""), ("E/a", "")], () => {
    write_file("rules", "watch D\nrule all\nmove O")
    _ = run_command("run rules")
    _ = run_command("undo rules")
    write_file("rules", "watch D\nwatch E\nrule all\nmove O")
    expect run_command("run rules").stdout == a_is_held + lines([`E/a -> O/a (rule "all")`])
  })
}

test "an earlier move's undoing takes a held file further back, and ends that hold" with scenarios {
  with_filed(["D/a"], () => {
    write_file("rules", "watch O\nrule all\nmove P")
    _ = run_command("run rules")
    expect run_command("undo rules").stdout == "P/a -> O/a (undo 2)\n"
    expect run_command("run rules").stdout == "O/a stays: move 2 was undone\n"
    expect run_command("undo rules 1").stdout == "O/a -> D/a (undo 1)\n"
    rename("D/a", "O/a")
    expect run_command("run rules").stdout == lines([`O/a -> P/a (rule "all")`])
  })
}

test "a file that its owner has renamed isn't held when a rule gives it that name" with scenarios {
  with_filed(["D/a"], () => {
    _ = run_command("undo rules")
    rename("D/a", "D/b")
    write_file("rules", "watch D\nrule all\nrename a")
    expect run_command("run rules").stdout == lines([`D/b -> D/a (rule "all")`])
    expect run_command("run rules") == CommandResult {}
  })
}

test "release ends holds, oldest move first, and moves nothing" with scenarios {
  with_filed(["D/a", "D/b", "D/c", "D/d"], () => {
    nothing = CommandResult { stdout: "nothing to release\n" }
    expect run_command("release rules") == nothing
    _ = run_command("undo rules")
    expect run_command("release rules 2 9").exit_code == 2
    expect run_command("release rules 3") == CommandResult { stdout: "D/c is released\n" }
    expect run_command("release rules 3") == nothing
    rename("D/d", "D/.d")
    expect run_command("release rules").stdout == lines(["D/a is released", "D/b is released"])
    rename("D/.d", "D/d")
    expect all_files().all(((path, text)) => path == text)
    expect run_command("run rules").stdout.count(" -> ") == 4
    expect history_lines().map(line => line.ends_with(", undone"))
      == List.filled_by(8, at => at < 4)
  })
}

test "watch files a file once it's released" with scenarios {
  with_filed(["D/a"], () => {
    _ = run_command("undo rules")
    filer = start_command("watch rules")
    wait(10m)
    expect run_command("release rules").stdout == "D/a is released\n"
    wait(70s)
    expect filer.stdout() == lines([`D/a -> O/a (rule "all")`])
    expect run_command("undo rules").stdout == "O/a -> D/a (undo 2)\n"
  })
}
