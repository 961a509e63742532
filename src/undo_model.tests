// A slow model of filing, undoing and releasing, written from the ticket. It calls none of the
// program. Each version of each file has its own size, and a hold is a mark on the file itself.

pub type Folder = d | e
pub type Name = a | b
pub type Number = Int where 1 <= it <= 4

pub type Step =
  | write(Folder, Name)
  | remove(Folder, Name)
  | run(Folder)  // with a rule that moves everything from there to the other folder
  | undo(Number?)
  | release(Number?)

pub fn Folder.other(self) -> Folder {
  if self is :d { :e } else { :d }
}

pub data File { folder: Folder, name: Text, size: Int, held_by: Int? = none }

pub fn File.path(self) -> Text { "{@folder.name}/{@name}" }

pub data Move { before: File, after: File, run: Int, is_undone: Bool = false }

pub data World { files: List<File> = [], moves: List<Move> = [], steps: Int = 0 }

// Returns the exit code and the lines that are printed. A file that's written has the size `steps`.
pub fn World.play(edit self, step: Step) -> (Int, List<Text>) {
  @steps += 1
  @files.sort_by(file => file.path())
  match step {
    :write(folder, name) | :remove(folder, name) => {
      @files.retain(file => file.folder != folder or file.name != name.name)
      if step is :write(_, _) { @files.push(File { folder, name: name.name, size: @steps }) }
      (0, [])
    }
    :run(folder) => (0, @run(folder))
    :undo(some(number)) | :release(some(number)) if number > @moves.size => (2, [])
    :undo(number) => @undo(number)
    :release(number) => (0, @release(number))
  }
}

fn World.run(edit self, folder: Folder) -> List<Text> {
  var lines = List<Text>()
  for at in 0..@files.size {
    before = @files[at]
    if before.folder != folder { continue }
    if before.held_by is some(number) {
      lines.push("{before.path()} stays: move {number} was undone")
      continue
    }

    after = File { ..before, folder: folder.other(), name: @free_name(folder.other(), before.name) }
    @files[at] = after
    @moves.push(Move { before, after, run: @steps })
    lines.push("{before.path()} -> {after.path()} (rule \"all\")")
  }

  lines
}

fn World.undo(edit self, chosen: Int?) -> (Int, List<Text>) {
  var lines = List<Text>(), exit_code = 0
  for number in reverse 1..@moves.size + 1 {
    move = @moves[number - 1]
    is_chosen = if chosen is none { move.run == @moves.last()?.run } else { chosen == number }
    if move.is_undone or not is_chosen { continue }
    found = @files.find_where(file => file.path() == move.after.path())
    if found is some(at) and @files[at].size == move.after.size {
      name = @free_name(move.before.folder, move.before.name)
      @files[at] = File { ..move.before, name, held_by: number }
      @moves[number - 1].is_undone = true
      lines.push("{move.after.path()} -> {@files[at].path()} (undo {number})")
    } else {
      exit_code = 1
      reason = if found is none { "gone" } else { "changed" }
      lines.push("move {number} isn't undone: {move.after.path()} has {reason}")
    }
  }

  (exit_code, if lines.is_empty() { ["nothing to undo"] } else { lines })
}

fn World.release(edit self, chosen: Int?) -> List<Text> {
  var lines = List<Text>()
  @files.sort_by(file => file.held_by else 0)
  for edit file in @files {
    if file.held_by is none or (chosen is not none and chosen != file.held_by) { continue }
    file.held_by = none
    lines.push("{file.path()} is released")
  }

  if lines.is_empty() { ["nothing to release"] } else { lines }
}

fn World.free_name(self, folder: Folder, name: Text) -> Text {
  var free = copy name, number = 1
  while @files.any(file => file.folder == folder and file.name == free) {
    number += 1
    free = "{name} ({number})"
  }

  free
}

pub fn World.history(self) -> List<Text> {
  var lines = List<Text>()
  for at, move in @moves {
    ending = if move.is_undone { ", undone" } else { "" }
    lines.push("{at + 1} {move.before.path()} -> {move.after.path()} (rule \"all\"){ending}")
  }

  lines
}
