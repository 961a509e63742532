// A run that meets a failure, a second run or another program.
import server/scenarios {
  main_host, power_loss, read_file, run_command, set_disk_fault, start_command, wait, write_file,
}
import ../main { expect_all_on_record, expect_nothing_lost, with_namesake, with_rules }
import ./interrupting { run_with_pause }
import ./machine { all_files, copies_of, history_lines }

test "whatever fails, no file is lost or overwritten, and the next run finishes" with scenarios {
  is_far = each(false, true)
  with_namesake(is_far, () => {
    simulate(() => { _ = run_command("run rules") })
    expect_nothing_lost()
    expect_all_on_record()

    // A move whose sync failed may be undone by a power cut, which leaves it for another run.
    expect run_command("run rules").exit_code == 0
    power_loss()
    expect_nothing_lost()

    expect run_command("run rules").exit_code == 0
    power_loss()
    expect_nothing_lost()
    expect_all_on_record()
    expect read_file("O/new/a (2)") == "first" and read_file("O/b/b") == "second"
    expect not all_files().any(((path, _)) => path.starts_with("D/"))
  })
}

test "two runs at once file each file once" with scenarios {
  set_time_limit(120s)
  with_namesake(each(false, true), () => {
    (first, second) = run_with_pause(() => run_command("run rules"))
    expect first.exit_code == 0 and (second is none or second?.exit_code == 0)
    expect all_files() == [("O/b/b", "second"), ("O/new/a", "older"), ("O/new/a (2)", "first")]
    expect history_lines() == [`1 D/a -> O/new/a (2) (rule "a")`, `2 D/b -> O/b/b (rule "b")`]
  })
}

test "a namesake that arrives at any moment isn't overwritten" with scenarios {
  with_namesake(each(false, true), () => {
    (result, arrived) = run_with_pause(() => {
      is_free = read_file("O/new/a (2)") is none
      if is_free { write_file("O/new/a (2)", "newcomer") }
      is_free
    })

    expect result.exit_code == 0
    expect copies_of("first") == [if arrived == true { "O/new/a (3)" } else { "O/new/a (2)" }]
    if arrived == true { expect copies_of("newcomer") == ["O/new/a (2)"] }
  })
}

test "a file doesn't go back and forth through a folder that's made at any moment" with scenarios {
  rules = "watch D\nwatch /here/desk\nsettle 0s\nrule there\nin D\nmove desk\nrule back\nmove D"
  with_rules(rules, [("D/a", "a")], () => {
    _ = run_with_pause(() => write_file("desk/.keep", ""))
    expect copies_of("a") == ["D/a"]
  })
}

test "what happens while a slow disk syncs a file is heeded" with scenarios {
  (newcomer, end) = each(
    ("Big/a.iso.part", some("Big/a (2).iso")),
    ("D/a.iso", none),
    ("D/a.iso.aria2", some("D/a.iso")),
  )

  with_rules(
    "watch D\nsettle 0s\nrule large\nsize > 6\nmove Big",
    [("D/a.iso", "an image")],
    () => {
      set_disk_fault(:slow(2s))
      filer = start_command("run rules")
      while not main_host().edit_disk(disk => disk.is_folder("Big")) { wait(100ms) }
      wait(3s)  // The new folder has been synced by then.
      expect copies_of("an image") == ["D/a.iso"]
      main_host().edit_disk(disk => disk.write_file(newcomer, "small\n"))
      expect filer.wait_for_exit(5m) == 0
      expect copies_of("small\n") == [newcomer] and copies_of("an image").first() == end
    },
  )
}
