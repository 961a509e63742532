// The other programs that a scene can start on its machine.
import file_details
import io
import tasks
import server/scenarios { run_command }

// What another program might do with a name.
pub type Deed =
  | replace
  | append
  | retouch      // write in place, and keep the size and the time
  | append_late  // open it at once, and write once filer has ended
  | put_folder

// This is the program called "DEED FOLDER". It exits with 0 if it did that to the folder's a.txt.
// Any other name is passed on to `mover`.
pub fn meddler(program: Str) -> u8 {
  (word, some(folder)) = program.cut(' ') else panic("it names a folder")
  deed = Deed.from_name(word) else return mover(program)
  meddle(deed, "./{folder}/a.txt") catch _ { return 1 }

  0
}

fn meddle(deed: Deed, path: Path) {
  match deed {
    :replace => io.save(path, "second")
    :append => file_details.append(path, "+line", 0o644)
    :retouch => {
      before = io.stat(path) else fail io.error(path, :missing)
      io.open_to_write(path).write_at(0, "F")
      file_details.set_times(path, before.modified, before.modified)
    }
    :append_late => {
      file = io.open_to_write(path)
      _ = tasks.sleep(1m)
      file.add("+line")
    }
    :put_folder => {
      io.remove(path)
      io.make_folders(path)
      io.save("{path}/inner", "second")
    }
  }
}

// This is the program called "FROM TO", with which the owner moves a file.
fn mover(program: Str) -> u8 {
  here: Path = "."
  [from, to] = program.split(' ').filter_map(word => here.inside(word)) else panic("it names two")
  io.rename_new(from, to) catch _ { return 1 }

  0
}

pub fn rename(from: Str, to: Str) {
  expect run_command("", program: "{from} {to}").exit_code == 0
}
