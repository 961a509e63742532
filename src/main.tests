// These tests run the real main on a simulated machine.
import server/scenarios {
  CommandResult, main_host, power_loss, read_file, run_command, start_command, wait, write_file,
}
import ./scenes/interrupting {
  Interruption, cut_off, max_undo_operations, pause_at_each_operation, undo_with_pause,
}
import ./scenes/machine { all_files, copies_of, history_lines, lines, make_link }
import ./scenes/meddling { meddler, rename }

// Plays a scene on a machine that has these files, and the rules in a file called rules.
pub fn with_rules(rules: Str, files: [(Str, [u8])] = [], scene: fn()) {
  all_files = [("rules", rules.bytes[..])] + files
  scenarios.run(
    main,
    autostart: false,
    settings: ["HOME=/here/home"],
    files: all_files,
    other_programs: meddler,
    scene,
  )
}

pub const household = """
  watch D
  rule bills
    name bill-*-*.pdf
    move docs/\{1}
    rename \{year}-\{month} \{2}.pdf
  rule pictures
    begins GIF8
    move ~/Pictures
  rule installers
    name *.iso
    keep
  """

pub const downloads: List<(Text, Text)> = [
  ("D/.hidden", "GIF8"),
  ("D/album/a.gif", "GIF8"),
  ("D/bill-gas-7.pdf", "seven"),
  ("D/bill-gas-8.pdf", ""),
  ("D/bill-gas-8.pdf.part", "eig"),
  ("D/cat", "GIF89a"),
  ("D/linux.iso", "boot"),
  ("D/new\nline", "?"),
  ("home/Pictures/cat", "an older cat"),
]

pub fn with_downloads(scene: fn()) {
  with_rules(household, downloads.map(((path, text)) => (path[..], text.bytes[..])), scene)
}

pub const file_everything = "watch D\nrule all\nmove O"

// Plays a scene in which these rules watch D, and these files are there.
pub fn with_rules_for_d(rules: Str, paths: [Str], scene: fn()) {
  with_rules("watch D\nsettle 0s\n{rules}", paths.map(path => (path, path.bytes[..])), scene)
}

// Plays a scene in which one rule moves everything from D to O, and these files are there.
pub fn with_paths(paths: [Str], scene: fn()) { with_rules_for_d("rule all\nmove O", paths, scene) }

// Plays a scene in which D/a and D/b have to go to O/new, where there's already an a. With
// `is_far`, O is on another disk.
pub fn with_namesake(is_far: Bool, scene: fn()) {
  files: List<(Str, [u8])> = [("D/a", "first"), ("D/b", "second"), ("O/new/a", "older")]
  with_rules("watch D\nsettle 0s\nrule a\nname a\nmove O/new\nrule b\nmove O/b", files, () => {
    if is_far { main_host().edit_disk(disk => disk.mount("O")) }
    scene()
  })
}

pub fn expect_nothing_lost() {
  expect copies_of("older") == ["O/new/a"]
  expect not copies_of("first").is_empty() and not copies_of("second").is_empty()
}

// Plays a scene in which a file has to go from D to O, which is on another disk.
pub fn with_far_move(name: Str = "a.txt", scene: fn()) {
  path = "D/{name}"
  with_rules("watch D\nsettle 0s\nrule all\nmove O", [(path, "first")], () => {
    main_host().edit_disk(disk => {
      disk.folders["O"] = true
      disk.mount("O")
    })

    scene()
  })
}

pub const not_a_record = "filer: .rules.moves isn't filer's record of moves, or is damaged\n"

// Each file that has left its folder has to be on record as going to where it is.
pub fn expect_all_on_record() {
  listed = history_lines()
  for (from, contents) in [("D/a", "first"), ("D/b", "second")] {
    copies = copies_of(contents)
    expect copies.any(path => {
      path.starts_with("D/") or listed.any(line => line.contains(" {from} -> {path} (rule"))
    })
  }
}

// Plays a scene in which these files have been filed from D to O.
pub fn with_filed(paths: [Str], scene: fn()) {
  with_paths(paths, () => {
    expect run_command("run rules").exit_code == 0
    scene()
  })
}

pub const a_is_held = "D/a stays: move 1 was undone\n"

test "an undone file is held, however the rules change or spell its folder" with scenarios {
  with_filed(["D/a"], () => {
    _ = run_command("undo rules")
    for command in ["explain rules --why", "run rules"] {
      expect run_command(command) == CommandResult { stdout: a_is_held }
    }

    write_file("rules", "watch /here/O/../D\nrule all\n{each("keep", "rename b", `move {ext}`)}")
    expect run_command("run rules") == CommandResult { stdout: "/here/O/../{a_is_held}" }
  })
}

test "a held file is filed again once it changes, and so is another file of that name"
    with scenarios {
  with_filed(["D/a"], () => {
    _ = run_command("undo rules")
    wait(1s)
    write_file("D/a", each("D/a", "longer"))
    expect run_command("run rules").stdout == lines([`D/a -> O/a (rule "all")`])
    expect history_lines() == [`1 D/a -> O/a (rule "all"), undone`, `2 D/a -> O/a (rule "all")`]
  })
}

test "a hold doesn't bind its file's twin in another folder" with scenarios {
  with_rules("watch D\nwatch E\nrule all\nmove O", [("D/a", ""), ("E/a", "")], () => {
    write_file("rules", "watch D\nrule all\nmove O")
    _ = run_command("run rules")
    _ = run_command("undo rules")
    write_file("rules", "watch D\nwatch E\nrule all\nmove O")
    expect run_command("run rules").stdout == a_is_held + lines([`E/a -> O/a (rule "all")`])
  })
}

test "an earlier move's undoing takes a held file further back, and ends that hold" with scenarios {
  with_filed(["D/a"], () => {
    write_file("rules", "watch O\nrule all\nmove P")
    _ = run_command("run rules")
    expect run_command("undo rules").stdout == "P/a -> O/a (undo 2)\n"
    expect run_command("run rules").stdout == "O/a stays: move 2 was undone\n"
    expect run_command("undo rules 1").stdout == "O/a -> D/a (undo 1)\n"
    rename("D/a", "O/a")
    expect run_command("run rules").stdout == lines([`O/a -> P/a (rule "all")`])
  })
}

test "a file that its owner has renamed isn't held when a rule gives it that name" with scenarios {
  with_filed(["D/a"], () => {
    _ = run_command("undo rules")
    rename("D/a", "D/b")
    write_file("rules", "watch D\nrule all\nrename a")
    expect run_command("run rules").stdout == lines([`D/b -> D/a (rule "all")`])
    expect run_command("run rules") == CommandResult {}
  })
}

test "watch leaves an undone file, and says nothing, whenever the undo comes" with scenarios {
  set_time_limit(120s)
  with_far_move(() => {
    filer = start_command("watch rules")
    (_, undone) = pause_at_each_operation(() => wait(3s), _ => run_command("undo rules"))
    wait(10s)
    printed = (undone?.stdout else "") + run_command("undo rules").stdout
    expect printed.count("O/a.txt -> D/a.txt (undo 1)") == 1
    wait(2m)
    expect all_files() == [("D/a.txt", "first")]
    expect filer.stdout() == lines([`D/a.txt -> O/a.txt (rule "all")`])
  })
}

test "neither a run nor a second undo takes a file, at any moment of its undo" with scenarios {
  set_time_limit(120s)
  other = each("run rules", "undo rules")
  with_far_move(() => {
    (first, second) = undo_with_pause(() => run_command(other))
    expect first.exit_code == 0 and (second is none or second?.exit_code == 0)
    expect (first.stdout + (second?.stdout else "")).count(" -> ") == 1
    expect all_files() == [("D/a.txt", "first")]
  })
}

test "release ends holds, oldest move first, and moves nothing" with scenarios {
  with_filed(["D/a", "D/b", "D/c", "D/d"], () => {
    nothing = CommandResult { stdout: "nothing to release\n" }
    expect run_command("release rules") == nothing
    _ = run_command("undo rules")
    expect run_command("release rules 2 9").exit_code == 2
    expect run_command("release rules 3") == CommandResult { stdout: "D/c is released\n" }
    expect run_command("release rules 3") == nothing
    rename("D/d", "D/.d")
    expect run_command("release rules").stdout == lines(["D/a is released", "D/b is released"])
    rename("D/.d", "D/d")
    expect all_files().all(((path, text)) => path == text)
    expect run_command("run rules").stdout.count(" -> ") == 4
    expect history_lines().map(line => line.ends_with(", undone"))
      == List.filled_by(8, at => at < 4)
  })
}

test "watch files a file once it's released" with scenarios {
  with_filed(["D/a"], () => {
    _ = run_command("undo rules")
    filer = start_command("watch rules")
    wait(10m)
    expect run_command("release rules").stdout == "D/a is released\n"
    wait(70s)
    expect filer.stdout() == lines([`D/a -> O/a (rule "all")`])
    expect run_command("undo rules").stdout == "O/a -> D/a (undo 2)\n"
  })
}

test "however an undo is cut off, nothing stays hidden, and no rule takes the file" with scenarios {
  set_time_limit(120s)
  (name, filed_name) = each(("a", "a"), ("a", ".a"), ("x".repeat(250)[..], "x".repeat(250)[..]))
  interruption = each(Interruption.all)
  with_far_move(name, () => {
    write_file("rules", "watch D\nsettle 0s\nrule all\nmove O\nrename {filed_name}")
    expect run_command("run rules").exit_code == 0
    cut_off("undo rules", interruption, max_undo_operations)
    is_back = read_file("D/{name}") is not none
    expect history_lines().map(line => line.ends_with(", undone")) == [is_back]

    held = "D/{name} stays: move 1 was undone\n"
    expect run_command("run rules") == CommandResult { stdout: if is_back { held } else { "" } }
    expect not all_files().any(((path, _)) => path.contains(".filer-moving"))
    expect not main_host().edit_disk(disk => disk.folders.any((path, _) => path.starts_with("O/")))

    expect run_command("undo rules").exit_code == 0
    expect run_command("run rules") == CommandResult { stdout: held }
    expect all_files().all(((path, text)) => {
      text == "first" and (path == "D/{name}" or (is_back and path == "O/{filed_name}"))
    })
  })
}

// Kills an undo before each of its file operations in turn, and plays the scene if that has left
// the file hidden.
fn with_hidden_by_undo(scene: fn()) {
  with_far_move(() => {
    _ = run_command("run rules")
    cut_off("undo rules", :killed, max_undo_operations)
    if copies_of("first").any(path => path.starts_with("O/.")) { scene() }
  })
}

test "undo and watch bring back what a killed undo hid, even if its disk was away at first"
    with scenarios {
  set_time_limit(120s)
  with_hidden_by_undo(() => {
    hidden = copies_of("first")[1]
    if each(false, true) {
      rename(hidden, "O/away")
      _ = run_command("run rules")
      rename("O/away", hidden)
    }

    _ = start_command(each("undo rules", "watch rules"))
    wait(10s)
    expect all_files() == [("D/a.txt", "first"), ("O/a.txt", "first")]
  })
}

test "a killed undo's hold lasts even if the disk was away, and it stays undone once released"
    with scenarios {
  set_time_limit(120s)
  with_filed(["D/a"], () => {
    cut_off("undo rules", :killed, max_undo_operations)
    if read_file("D/a") is none { return }
    rename("D", "away")
    _ = run_command("run rules")
    rename("away", "D")
    if each(false, true) { expect run_command("run rules").stdout == a_is_held }
    expect run_command("release rules").stdout == "D/a is released\n"
    _ = run_command("run rules")
    expect history_lines() == [`1 D/a -> O/a (rule "all"), undone`, `2 D/a -> O/a (rule "all")`]
  })
}

test "whatever fails in an undo, nothing is lost or filed again, and the next one finishes"
    with scenarios {
  with_namesake(each(false, true), () => {
    expect run_command("run rules").exit_code == 0
    write_file("D/a.part", "")
    simulate(() => { _ = run_command("undo rules") })
    expect_nothing_lost()
    expect run_command("run rules").stdout.count(" -> ") == 0
    expect run_command("undo rules").exit_code == 0
    expect read_file("D/a (2)") == "first" and read_file("D/b") == "second"
    power_loss()
    expect_nothing_lost()
    expect run_command("run rules").stdout.count(" -> ") == 0
    expect not all_files().any(((path, _)) => path.contains(".filer-moving"))
  })
}

test "a file that takes the old name at any moment of an undo isn't overwritten" with scenarios {
  set_time_limit(120s)
  with_namesake(each(false, true), () => {
    (result, arrived) = undo_with_pause(() => {
      is_free = read_file("D/a") is none
      if is_free { write_file("D/a", "newcomer") }
      is_free
    }, "undo rules 1")

    expect result.exit_code == 0
    expect copies_of("first") == [if arrived == true { "D/a (2)" } else { "D/a" }]
    if arrived == true { expect copies_of("newcomer") == ["D/a"] }
  })
}

// Plays a scene in which link leads to dotfiles/rules, which moves everything from D to O.
pub fn with_linked_rules(scene: fn()) {
  files: List<(Str, [u8])> = [
    ("dotfiles/rules", "watch ~/D\nsettle 0s\nrule all\nmove ~/O"),
    ("home/D/a", "a"),
  ]

  with_rules("", files, () => {
    make_link("dotfiles/rules", "link")
    scene()
  })
}
