// Helpers that look at a scene's machine, or change it.
import file_details
import io
import system { FileTime }
import server/scenarios { main_host, run_command }

pub fn lines(texts: [Str]) -> Text { texts.map(text => "{text}\n").join("") }

// Returns the path and contents of every file on the machine, but for the rules and their record.
pub fn all_files() -> List<(Text, Text)> {
  files = main_host().edit_disk(disk => disk.files.map((path, bytes) => (path, bytes.utf8_lossy())))
  files.filter(((path, _)) => path is not ("rules" | ".rules.moves")).sorted()
}

pub fn copies_of(contents: Str) -> List<Text> {
  all_files().filter(((_, text)) => text == contents).map(((path, _)) => path)
}

pub fn history_lines() -> List<Text> {
  result = run_command("history rules")
  expect result.exit_code == 0 and result.stderr.is_empty()
  result.stdout.lines().map(line => copy line)
}

// Returns the moves that a run printed, as the history should list them.
pub fn numbered_moves(printed: Str) -> List<Text> {
  var moves = List<Text>()
  for line in printed.lines() {
    if line.contains(" -> ") { moves.push("{moves.size + 1} {line}") }
  }

  moves
}

pub fn set_mode(path: Path, mode: Int) {
  main_host().edit_disk(disk => {
    with Fs, Disk, FileInfo, FileControl = edit disk { file_details.chmod(path, mode) }
  })
}

pub fn set_modified(path: Path, time: FileTime) {
  main_host().edit_disk(disk => {
    with Fs, Disk, FileInfo, FileControl = edit disk { file_details.set_times(path, time, time) }
  })
}

pub fn make_link(target: Path, at: Path) {
  main_host().edit_disk(disk => {
    with Fs, Disk, FileInfo, FileControl = edit disk { file_details.make_symlink(target, at) }
  })
}

// Returns the file that a printed path leads to.
pub fn real_path(printed: Str) -> Text {
  main_host().edit_disk(disk => {
    with Fs, Disk, FileInfo, FileControl = edit disk { io.real_path(system.any_path(printed)) }
  })
}
