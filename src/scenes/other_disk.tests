// Moves to another disk, where a file is copied, hidden and then removed.
import server/scenarios {
  CommandResult, kill, main_host, read_file, remove_file, run_command, set_disk_fault,
  start_command, wait, write_file,
}
import ../main { file_everything, with_far_move, with_namesake, with_paths, with_rules }
import ./interrupting {
  Interruption, cut_off, pause_at_each_operation, run_with_deed, run_with_pause,
}
import ./machine { all_files, copies_of, lines, set_mode }
import ./meddling { Deed }

test "a file that's been copied isn't lost, whenever its original is replaced" with scenarios {
  with_namesake(true, () => {
    (_, was_copied) = run_with_pause(() => {
      if read_file("D/a") is not none { remove_file("D/a") }
      write_file("D/a", "newcomer")
      read_file("O/new/a (2)") == "first"
    })

    if was_copied == true { expect copies_of("first") == ["O/new/a (2)"] }
  })
}

// Files what's left, and returns the contents of the files, none of which may be hidden.
fn contents_once_filed() -> List<Text> {
  expect run_command("run rules").exit_code == 0
  expect all_files().all(((path, _)) => path.starts_with("O/a"))
  all_files().map(((_, text)) => text).sorted()
}

test "a file that takes the original's name at any moment is filed in its turn" with scenarios {
  with_far_move(() => {
    is_like_nfs = each(false, true)
    main_host().edit_disk(disk => { disk.supports_new_renames = not is_like_nfs })
    if run_with_deed(:replace, "D") {
      expect contents_once_filed() is ["second"] | ["first", "second"]
    }
  })
}

test "a line that's appended to the original's name at any moment is kept" with scenarios {
  with_far_move(() => {
    if run_with_deed(each(Deed.append, :append_late), "D") {
      expect contents_once_filed() is ["first+line"] | ["+line", "first"]
    }
  })
}

test "a write at any moment is kept, even if it keeps the original's size and time" with scenarios {
  with_far_move(() => {
    if run_with_deed(:retouch, "D") { expect contents_once_filed() == ["First"] }
  })
}

test "a folder that takes the original's name at any moment stays there" with scenarios {
  with_far_move(() => {
    if run_with_deed(:put_folder, "D") { expect copies_of("second") == ["D/a.txt/inner"] }
  })
}

test "a copy gives way to a download that begins at any moment before it lands" with scenarios {
  with_namesake(true, () => {
    (result, was_early) = run_with_pause(() => {
      write_file("O/new/a (2).PART", "download")
      read_file("O/new/a (2)") is none
    })

    expect result.exit_code == 0
    if was_early == true { expect copies_of("first") == ["O/new/a (3)"] }
  })
}

test "a copy that has landed gives way to a download while its original is being read"
    with scenarios {
  with_far_move(() => {
    (result, was_hidden) = run_with_pause(() => {
      is_hidden = copies_of("first").any(path => path.starts_with("D/."))
      if is_hidden { write_file("O/a.txt.part", "download") }
      is_hidden
    })

    // It keeps its name if the last look was over by then.
    if was_hidden != true or copies_of("first") == ["O/a.txt"] { return }
    expect result == CommandResult { stdout: lines([`D/a.txt -> O/a (2).txt (rule "all")`]) }
    expect copies_of("first") == ["O/a (2).txt"]
    expect run_command("undo rules").stdout == "O/a (2).txt -> D/a.txt (undo 1)\n"
  })
}

test "taking a copy back loses nothing, whatever is done with its name, and when" with scenarios {
  set_time_limit(120s)
  deed = each(Deed.all)
  with_far_move(() => {
    set_mode("D", 0o555)
    if not run_with_deed(deed, "O") { return }
    written = match deed {
      :replace | :put_folder => "second"
      :append | :append_late => "+line"
      :retouch => "First"
    }

    expect read_file("D/a.txt") == "first"
    expect all_files()
      .any(((path, text)) => path.starts_with("O/a.txt") and text.ends_with(written))
  })
}

// Appends to the original before each of a run's file operations in turn. Returns whether the run
// went on to hide it, in which case a slow disk is holding the run up there.
fn has_hidden_a_changed_original() -> Bool {
  _ = start_command("run rules")
  _ = pause_at_each_operation(
    () => wait(1s),
    _ => {
      expect main_host().run_command("", program: "append D").exit_code == 0
      set_disk_fault(:slow(3s), optional: true)
    },
  )

  wait(1s)
  set_disk_fault(:ok)
  copies_of("first+line").any(path => path.starts_with("D/."))
}

test "an original that has to stay gets a number if its name has been taken" with scenarios {
  with_far_move(() => if has_hidden_a_changed_original() {
    write_file("D/a.txt", "second")
    wait(1m)
    expect all_files() == [("D/a (2).txt", "first+line"), ("D/a.txt", "second")]
  })
}

test "a write isn't lost if filer is killed while it has the file hidden" with scenarios {
  with_far_move(() => if has_hidden_a_changed_original() {
    kill()
    expect contents_once_filed() == ["first", "first+line"]
  })
}

test "however a move is cut off, the next run leaves nothing hidden" with scenarios {
  set_time_limit(120s)
  name = each("a.txt", "x".repeat(250)[..])
  interruption = each(Interruption.all)
  with_far_move(name, () => {
    cut_off("run rules", interruption)
    if interruption is :signaled {
      expect all_files() is [_] and not all_files()[0].0.contains("/.")
    }

    expect run_command("run rules").exit_code == 0
    expect read_file("O/{name}") == "first"
    expect all_files().all(((path, text)) => {
      path.ends_with(".saving~") or (text == "first" and path.starts_with("O/{name[..1]}"))
    })

    expect not main_host().edit_disk(disk => disk.folders.any((path, _) => path.starts_with("D/")))
  })
}

const mark = ".filer-moving-0123456789abcdef-"

test "run and watch bring back what a crash left hidden, and file it" with scenarios {
  long = "x".repeat(255)
  own = [("D/.filer-moving-notes", "own"), ("D/.filer-moving/a", "own"), ("D/.own", "own")]
  with_rules(file_everything, own.map(((path, text)) => (path, text.bytes[..])), () => {
    var expected = all_files() + [("O/a.txt", "short"), ("O/{long}", "long")]
    write_file("D/{mark}a.txt", "short")
    write_file("D/{mark}/{long}", "long")
    before = all_files()
    for command in ["check rules", "explain rules"] { expect run_command(command).exit_code == 0 }
    expect all_files() == before

    filer = start_command(each("run rules", "watch rules"))
    wait(10s)
    expect filer.stdout()
      == lines([`D/a.txt -> O/a.txt (rule "all")`, "D/{long} -> O/{long} (rule \"all\")"])
    expect all_files() == expected.sorted()
    expect not main_host().edit_disk(disk => disk.is_folder("D/{mark}"))
  })
}

test "a file that's brought back gets a number if its name is taken or awaited" with scenarios {
  rival = each("D/a.txt", "D/a.txt.part")
  with_rules("watch D\nrule all\nkeep", [(rival, "second"), ("D/a (2).txt.part", "")], () => {
    write_file("D/{mark}a.txt", "first")
    expect run_command("run rules") == CommandResult {}
    expect copies_of("first") == ["D/a (3).txt"] and copies_of("second") == [rival]
  })
}

test "a file that's brought back under a number is filed before its namesake" with scenarios {
  hidden = "D/{mark}a.txt"
  paths: List<Str> = [
    hidden,
    "D/.filer-moving-notes",
    "D/a.txt",
    "D/b.zip",
    "D/b.Xk3_9fQz.zip.part",
  ]
  with_paths(paths, () => {
    expect run_command("run rules") == CommandResult {
      stdout: lines([
        `D/a (2).txt -> O/a (2).txt (rule "all")`,
        `D/a.txt -> O/a.txt (rule "all")`,
        "D/b.zip stays: b.Xk3_9fQz.zip.part is still downloading",
      ]),
    }
  })
}
