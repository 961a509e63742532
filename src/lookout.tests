import sim
import system { Disks, FakeDisk }
import unix { FakeWatch }

// The folders a and b are too large to list each time.
fn large_folders() -> FakeDisk {
  var disk = FakeDisk.new()
  for n in 0..=max_names_listed_each_time {
    for folder in ["a", "b"] { disk.files["{folder}/{n}"] = [] }
  }

  disk
}

with Fs, Disk, Disks, FileInfo, FileControl = large_folders(), Watch = FakeWatch.new()

type Folder = a | b
type Name = plain | tagged | upper | finished

table text(name: Name) -> Str {
  :plain    => "x.zip.part"
  :tagged   => "x.Tag.zip.part"
  :upper    => "x.zip.PART"
  :finished => "x.zip"
}

type Step = create(Folder, Name) | remove(Folder, Name) | rename(Folder, Name, Folder, Name) | swap
type Steps = List<Step> where it.size <= 12

fn at(folder: Folder, name: Name) -> Path { "./{folder.name}/{text(name)}" }

test "a kept listing shows what a fresh one would, whatever happens in the folders" (steps: Steps) {
  // Either sign is enough: the notices, or the folder's time. A slow read loses its race and takes
  // no notices, while a change in the same tick leaves the time alone.
  has_notices = each(true, false)
  sim.set_max_delay(if has_notices { 0ms } else { 2ms })
  var lookout = Lookout.new()
  for step in steps {
    if not has_notices { _ = tasks.sleep(10ms) }
    match step {
      :create(folder, name) => io.save(at(folder, name), "")
      :remove(folder, name) => io.remove(at(folder, name))
      :rename(from, old_name, to, new_name) => if io.exists(at(from, old_name)) {
        io.rename(at(from, old_name), at(to, new_name))
      }
      :swap => {
        io.rename("a", "c")
        io.rename("b", "a")
        io.rename("c", "b")
      }
    }

    for folder in Folder.all {
      there = [Name.plain, :tagged, :upper].filter(name => io.exists(at(folder, name)))
      match lookout.companion("./{folder.name}", "x.zip") {
        some(found) => expect there.any(name => text(name) == found)
        none => expect there.is_empty()
      }
    }
  }
}

test "a large folder isn't listed again because files leave it or a download grows" {
  sim.set_max_delay(0ms)  // As on Linux, notices that are ready are read without a wait.
  io.save("a/x.part", "")
  var lookout = Lookout.new()
  expect lookout.companion("a", "x") == "x.part"

  // Linux gives no notice of this, so only another listing would show it.
  Fs.files["a/y.part"] = []
  io.rename("a/0", "b/moved")
  io.open_to_write("a/x.part").add("more")
  expect lookout.companion("a", "y") is none
}

test "a companion of which no notice comes is seen within a second" {
  Fs.max_watches = each(none, some(0))
  var lookout = Lookout.new()
  expect lookout.companion("a", "x") is none
  Fs.files["a/x.part"] = []
  _ = tasks.sleep(1s)
  expect lookout.companion("a", "x") == "x.part"
}

test "a new companion is seen at once in a small folder, or if Linux says that notices were lost" {
  sim.set_max_delay(0ms)
  io.make_folders("small")
  var lookout = Lookout.new()
  expect lookout.companion("a", "x") is none and lookout.companion("small", "x") is none
  for folder in ["a", "small"] { Fs.files["{folder}/x.part"] = [] }
  expect lookout.companion("small", "x") == "x.part"
  Watch.emit(-1, :events_lost, false, 0, "")
  expect lookout.companion("a", "x") == "x.part"
}

test "a listing isn't trusted once its watch has ended, since another folder may have its inode" {
  sim.set_max_delay(0ms)
  var lookout = Lookout.new()
  expect lookout.companion("a", "x") is none
  Fs.files["a/x.part"] = []
  id = lookout.kept.values()[0].watch else panic("it's watched")
  Watch.emit(id, :watch_ended, true, 0, "")
  expect lookout.companion("a", "x") == "x.part"
}

test "a folder that can't be watched is listed again whenever its time has changed" {
  Fs.max_watches = 0
  var lookout = Lookout.new()
  expect lookout.companion("a", "x") is none

  // A change in the same tick leaves the time alone, and waits for the expiry.
  _ = tasks.sleep(10ms)
  io.save("a/x.part", "")
  expect lookout.companion("a", "x") == "x.part"
}
