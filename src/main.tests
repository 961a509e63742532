// Sets the stage for the tests in scenes/, which run the real main on a simulated machine. Files
// arrive in the folder D and are filed to O, unless a scene needs more folders than that.
import server/scenarios { main_host, run_command }
import ./scenes/interrupting { cut_off, max_undo_operations }
import ./scenes/machine { copies_of, history_lines, make_link }
import ./scenes/meddling { meddler }

// Plays a scene on a machine that has these files, and the rules in a file called rules.
pub fn with_rules(rules: Str, files: [(Str, [u8])] = [], scene: fn()) {
  all_files = [("rules", rules.bytes[..])] + files
  scenarios.run(
    main,
    autostart: false,
    settings: ["HOME=/here/home"],
    files: all_files,
    other_programs: meddler,
    scene,
  )
}

// Plays a scene in which these rules watch D, and these files are there.
pub fn with_rules_for_d(rules: Str, paths: [Str], scene: fn()) {
  with_rules("watch D\nsettle 0s\n{rules}", paths.map(path => (path, path.bytes[..])), scene)
}

// Plays a scene in which one rule moves everything from D to O, and these files are there.
pub fn with_paths(paths: [Str], scene: fn()) { with_rules_for_d("rule all\nmove O", paths, scene) }

// Plays a scene in which these files have been filed from D to O.
pub fn with_filed(paths: [Str], scene: fn()) {
  with_paths(paths, () => {
    expect run_command("run rules").exit_code == 0
    scene()
  })
}

// Plays a scene in which a file has to go from D to O, which is on another disk.
pub fn with_far_move(name: Str = "a.txt", scene: fn()) {
  path = "D/{name}"
  with_rules("watch D\nsettle 0s\nrule all\nmove O", [(path, "first")], () => {
    main_host().edit_disk(disk => {
      disk.folders["O"] = true
      disk.mount("O")
    })

    scene()
  })
}

// Kills an undo before each of its file operations in turn, and plays the scene if that has left
// the file hidden.
pub fn with_hidden_by_undo(scene: fn()) {
  with_far_move(() => {
    _ = run_command("run rules")
    cut_off("undo rules", :killed, max_undo_operations)
    if copies_of("first").any(path => path.starts_with("O/.")) { scene() }
  })
}

// Plays a scene in which link leads to dotfiles/rules, which moves everything from D to O.
pub fn with_linked_rules(scene: fn()) {
  files: List<(Str, [u8])> = [
    ("dotfiles/rules", "watch ~/D\nsettle 0s\nrule all\nmove ~/O"),
    ("home/D/a", "a"),
  ]

  with_rules("", files, () => {
    make_link("dotfiles/rules", "link")
    scene()
  })
}

// Plays a scene in which D/a and D/b have to go to O/new, where there's already an a. With
// `is_far`, O is on another disk.
pub fn with_namesake(is_far: Bool, scene: fn()) {
  files: List<(Str, [u8])> = [("D/a", "first"), ("D/b", "second"), ("O/new/a", "older")]
  with_rules("watch D\nsettle 0s\nrule a\nname a\nmove O/new\nrule b\nmove O/b", files, () => {
    if is_far { main_host().edit_disk(disk => disk.mount("O")) }
    scene()
  })
}

pub fn expect_nothing_lost() {
  expect copies_of("older") == ["O/new/a"]
  expect not copies_of("first").is_empty() and not copies_of("second").is_empty()
}

// Each file that has left its folder has to be on record as going to where it is.
pub fn expect_all_on_record() {
  listed = history_lines()
  for (from, contents) in [("D/a", "first"), ("D/b", "second")] {
    copies = copies_of(contents)
    expect copies.any(path => {
      path.starts_with("D/") or listed.any(line => line.contains(" {from} -> {path} (rule"))
    })
  }
}

pub const household = """
  watch D
  rule bills
    name bill-*-*.pdf
    move docs/\{1}
    rename \{year}-\{month} \{2}.pdf
  rule pictures
    begins GIF8
    move ~/Pictures
  rule installers
    name *.iso
    keep
  """

pub const downloads: List<(Text, Text)> = [
  ("D/.hidden", "GIF8"),
  ("D/album/a.gif", "GIF8"),
  ("D/bill-gas-7.pdf", "seven"),
  ("D/bill-gas-8.pdf", ""),
  ("D/bill-gas-8.pdf.part", "eig"),
  ("D/cat", "GIF89a"),
  ("D/linux.iso", "boot"),
  ("D/new\nline", "?"),
  ("home/Pictures/cat", "an older cat"),
]

// Plays a scene with the household's rules and downloads.
pub fn with_downloads(scene: fn()) {
  with_rules(household, downloads.map(((path, text)) => (path[..], text.bytes[..])), scene)
}

pub const file_everything = "watch D\nrule all\nmove O"

pub const not_a_record = "filer: .rules.moves isn't filer's record of moves, or is damaged\n"

pub const a_is_held = "D/a stays: move 1 was undone\n"
