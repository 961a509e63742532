// An undo that meets a crash, a failure, another command or another program.
import server/scenarios {
  CommandResult, main_host, power_loss, read_file, run_command, start_command, wait, write_file,
}
import ../main {
  a_is_held, expect_nothing_lost, with_far_move, with_filed, with_hidden_by_undo, with_namesake,
}
import ./interrupting {
  Interruption, cut_off, max_undo_operations, pause_at_each_operation, undo_with_pause,
}
import ./machine { all_files, copies_of, history_lines, lines }
import ./meddling { rename }

test "watch leaves an undone file, and says nothing, whenever the undo comes" with scenarios {
  set_time_limit(120s)
  with_far_move(() => {
    filer = start_command("watch rules")
    (_, undone) = pause_at_each_operation(() => wait(3s), _ => run_command("undo rules"))
    wait(10s)
    printed = (undone?.stdout else "") + run_command("undo rules").stdout
    expect printed.count("O/a.txt -> D/a.txt (undo 1)") == 1
    wait(2m)
    expect all_files() == [("D/a.txt", "first")]
    expect filer.stdout() == lines([`D/a.txt -> O/a.txt (rule "all")`])
  })
}

test "neither a run nor a second undo takes a file, at any moment of its undo" with scenarios {
  set_time_limit(120s)
  other = each("run rules", "undo rules")
  with_far_move(() => {
    (first, second) = undo_with_pause(() => run_command(other))
    expect first.exit_code == 0 and (second is none or second?.exit_code == 0)
    expect (first.stdout + (second?.stdout else "")).count(" -> ") == 1
    expect all_files() == [("D/a.txt", "first")]
  })
}

test "a file that takes the old name at any moment of an undo isn't overwritten" with scenarios {
  set_time_limit(120s)
  with_namesake(each(false, true), () => {
    (result, arrived) = undo_with_pause(() => {
      is_free = read_file("D/a") is none
      if is_free { write_file("D/a", "newcomer") }
      is_free
    }, "undo rules 1")

    expect result.exit_code == 0
    expect copies_of("first") == [if arrived == true { "D/a (2)" } else { "D/a" }]
    if arrived == true { expect copies_of("newcomer") == ["D/a"] }
  })
}

test "whatever fails in an undo, nothing is lost or filed again, and the next one finishes"
    with scenarios {
  with_namesake(each(false, true), () => {
    expect run_command("run rules").exit_code == 0
    write_file("D/a.part", "")
    simulate(() => { _ = run_command("undo rules") })
    expect_nothing_lost()
    expect run_command("run rules").stdout.count(" -> ") == 0
    expect run_command("undo rules").exit_code == 0
    expect read_file("D/a (2)") == "first" and read_file("D/b") == "second"
    power_loss()
    expect_nothing_lost()
    expect run_command("run rules").stdout.count(" -> ") == 0
    expect not all_files().any(((path, _)) => path.contains(".filer-moving"))
  })
}

test "however an undo is cut off, nothing stays hidden, and no rule takes the file" with scenarios {
  set_time_limit(120s)
  (name, filed_name) = each(("a", "a"), ("a", ".a"), ("x".repeat(250)[..], "x".repeat(250)[..]))
  interruption = each(Interruption.all)
  with_far_move(name, () => {
    write_file("rules", "watch D\nsettle 0s\nrule all\nmove O\nrename {filed_name}")
    expect run_command("run rules").exit_code == 0
    cut_off("undo rules", interruption, max_undo_operations)
    is_back = read_file("D/{name}") is not none
    expect history_lines().map(line => line.ends_with(", undone")) == [is_back]

    held = "D/{name} stays: move 1 was undone\n"
    expect run_command("run rules") == CommandResult { stdout: if is_back { held } else { "" } }
    expect not all_files().any(((path, _)) => path.contains(".filer-moving"))
    expect not main_host().edit_disk(disk => disk.folders.any((path, _) => path.starts_with("O/")))

    expect run_command("undo rules").exit_code == 0
    expect run_command("run rules") == CommandResult { stdout: held }
    expect all_files().all(((path, text)) => {
      text == "first" and (path == "D/{name}" or (is_back and path == "O/{filed_name}"))
    })
  })
}

test "undo and watch bring back what a killed undo hid, even if its disk was away at first"
    with scenarios {
  set_time_limit(120s)
  with_hidden_by_undo(() => {
    hidden = copies_of("first")[1]
    if each(false, true) {
      rename(hidden, "O/away")
      _ = run_command("run rules")
      rename("O/away", hidden)
    }

    _ = start_command(each("undo rules", "watch rules"))
    wait(10s)
    expect all_files() == [("D/a.txt", "first"), ("O/a.txt", "first")]
  })
}

test "a killed undo's hold lasts even if the disk was away, and it stays undone once released"
    with scenarios {
  set_time_limit(120s)
  with_filed(["D/a"], () => {
    cut_off("undo rules", :killed, max_undo_operations)
    if read_file("D/a") is none { return }
    rename("D", "away")
    _ = run_command("run rules")
    rename("away", "D")
    if each(false, true) { expect run_command("run rules").stdout == a_is_held }
    expect run_command("release rules").stdout == "D/a is released\n"
    _ = run_command("run rules")
    expect history_lines() == [`1 D/a -> O/a (rule "all"), undone`, `2 D/a -> O/a (rule "all")`]
  })
}
