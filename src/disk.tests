import sim
import system { Disks, FakeDisk }
import tasks
import unix { FakeWatch }
import ./names { Name }

const source = Place { folder: Folder.at("in"), name: "a" }

// The folder usb is on another disk.
fn two_disks() -> FakeDisk {
  var disk = FakeDisk.new()
  disk.files["in/a"] = copy "new".bytes
  for folder in ["out", "usb"] { disk.files["{folder}/old"] = copy "old".bytes }
  disk.mount("usb")
  disk
}

with Fs, Disk, Disks, FileInfo, FileControl = two_disks(), Watch = FakeWatch.new()

fn source_stamp() -> Stamp { stamp_at(source) else panic("it's a file") }

fn try_move(from: Place, stamp: Stamp, to: Place) -> Readiness {
  var lookout = Lookout.new()
  move(edit lookout, from, stamp, to, to.folder, random_tag())
}

fn place(base: Str, name: Name, below: List<Name> = []) -> Place {
  Place { folder: Folder { ..Folder.at(base), below }, name }
}

test "a move makes its folders and keeps the file's time, on either disk" {
  file_details.set_times("in/a", FileTime.from_seconds(1000), FileTime.from_seconds(1000))
  to = place(each("out", "usb"), "b", ["2026", "03"])
  expect try_move(source, source_stamp(), to) == :ready
  expect not exists(source) and io.read_text(path(to)) == "new"
  expect io.stat(path(to))?.modified == FileTime.from_seconds(1000)
}

test "a move never replaces a file" {
  to = place(each("out", "usb"), "old")
  expect try_move(source, source_stamp(), to) fails io.Error { reason: :exists, .. }
  expect exists(source) and io.read_text(path(to)) == "old"
}

test "a move doesn't take a name that a download is waiting for" {
  to = place(each("out", "usb"), "b.zip")
  io.save(path(Place { ..to, name: "b.Xk3.zip.part" }), "")
  expect try_move(source, source_stamp(), to) fails io.Error { reason: :exists, .. }
  expect exists(source) and not exists(to)
}

test "a file that's no longer ready isn't moved" {
  stamp = source_stamp()
  to = place("out", "a")
  io.save("in/a.aria2", "")
  expect try_move(source, stamp, to) == :blocked(:stays(:companion("a.aria2")))
  io.remove("in/a.aria2")
  writer = io.open_to_write("in/a")
  expect try_move(source, stamp, to) == :blocked(:stays(:being_written))
  writer.add("er")
  writer.close()
  expect try_move(source, stamp, to) == :blocked(:changed)
  io.remove("in/a")
  expect try_move(source, stamp, to) == :blocked(:gone) and not exists(to)
}

test "a write is seen even if it keeps the size and puts the time back" {
  stamp = source_stamp()
  _ = tasks.sleep(1s)
  io.open_to_write("in/a").write_at(0, "N")
  file_details.set_times("in/a", stamp.modified, stamp.modified)
  expect source_stamp().size == stamp.size and source_stamp().modified == stamp.modified
  expect try_move(source, stamp, place(each("out", "usb"), "a")) == :blocked(:changed)
}

test "the last look knows every companion that the listing does" {
  io.rename("in/a", "in/a.zip")
  zip = place("in", "a.zip")
  stamp = stamp_at(zip) else panic("it's a file")
  ending = each(partial.endings)
  companion = each("a.zip", "a.Xk3.zip") + each(ending[..], ending.upper_ascii()[..])
  io.save("in/{companion}", "")
  expect try_move(zip, stamp, place(each("out", "usb"), "a.zip"))
    == :blocked(:stays(:companion(companion)))
  expect exists(zip)
}

test "a companion is found on a disk that ignores case" {
  Fs.ignores_case = true
  io.save("in/A.part", "")
  expect try_move(source, source_stamp(), place("out", "a"))
    == :blocked(:stays(:companion("a.part")))
}

test "a folder that can be written but not listed still takes files" {
  io.save("out/b.part", "")
  file_details.chmod("out", 0o333)
  var lookout = Lookout.new()
  expect find_companion(edit lookout, place("out", "b")) == "b.part"
  expect try_move(source, source_stamp(), place("out", "a")) == :ready
  expect Fs.files.has("out/a") and not exists(source)
}

fn crossing_to_usb(stamp: Stamp) -> Crossing {
  Crossing { from: source, stamp, hidden: hiding.place_for(source, 7), to: place("usb", "a") }
}

// Ends a move of the source to usb/a, once `meanwhile` has happened during its copy.
fn end_copy(meanwhile: fn() fails io.Error) -> Readiness {
  stamp = source_stamp()
  original = open_original(source)
  file_details.copy_new("in/a", "usb/a")
  meanwhile()
  var lookout = Lookout.new()
  remove_one_of_two(edit lookout, crossing_to_usb(stamp), original)
}

test "a copy is taken back if the original has changed, or can't be removed" {
  expect end_copy(() => file_details.append("in/a", "er", 0o644)) == :blocked(:changed)
  file_details.chmod("in", 0o555)
  expect try_move(source, source_stamp(), place("usb", "a")) fails io.Error { reason: :denied, .. }
  expect io.list_names("usb") == ["old"] and io.read_text("in/a") == "newer"
}

test "a copy is taken back if the original can be hidden, but not removed" {
  expect end_copy(() => Fs.remove.answer_next(:failed(:denied))) fails io.Error {
    reason: :denied,
    ..,
  }

  expect io.list_names("usb") == ["old"] and io.list_names("in") == ["a"]
}

test "a copy is taken back if the original has got a companion" {
  expect end_copy(() => io.save("in/a.PART", "")) == :blocked(:stays(:companion("a.PART")))
  expect io.list_names("usb") == ["old"] and io.read_text("in/a") == "new"
}

test "a copy is taken back if a download has begun to wait for its name" {
  expect end_copy(() => io.save("usb/a.part", "")) fails io.Error { reason: :exists, .. }
  expect io.list_names("usb") == ["a.part", "old"] and io.read_text("in/a") == "new"
}

test "a file that has replaced the copy isn't taken back" {
  duplicate = place("usb", "old")
  stamp = stamp_at(duplicate)
  io.save("usb/old", "own")
  expect not take_back(duplicate, stamp, open_original(source), source)
  expect io.read_text("usb/old") == "own"
}

test "a file that replaced the copy before it was stamped isn't taken back" {
  expect end_copy(() => {
    io.save("usb/a", "own")
    file_details.append("in/a", "er", 0o644)
  }) == :blocked(:changed)

  expect io.read_text("usb/a") == "own" and io.read_text("in/a") == "newer"
}

test "a file with the longest name moves to another disk, or comes back if it has to stay" {
  long = place("in", "x".repeat(255))
  io.rename("in/a", path(long))
  stamp = stamp_at(long) else panic("it's a file")
  hidden = hiding.place_for(long, 7)
  io.make_folders(folder_path(hidden.folder))
  expect set_aside(long, hidden, stamp) is not none and not exists(long)
  expect restore(long, hidden) == long and io.list_names("in") == [long.name]
  expect try_move(long, stamp_at(long) else panic("it's back"), place("usb", "a")) == :ready
  expect io.list_names("in").is_empty() and io.read_text("usb/a") == "new"
}

test "a copy is kept if another file has replaced the original, and so is that file" {
  expect end_copy(() => io.save("in/a", "other")) == :ready
  expect io.read_text("usb/a") == "new" and io.read_text("in/a") == "other"
}

test "a copy is kept if the original has gone" {
  expect end_copy(() => io.remove("in/a")) == :ready
  expect io.read_text("usb/a") == "new"
}

test "a file that took the original's place during the wait for the lock isn't copied" {
  stamp = source_stamp()
  io.save("in/a", "unsettled")
  var lookout = Lookout.new()
  expect move_to_other_disk(edit lookout, crossing_to_usb(stamp)) == :blocked(:changed)
  expect io.list_names("usb") == ["old"] and io.read_text("in/a") == "unsettled"
}

test "a link that's named by a download can't lead it out of the rule's folder" {
  file_details.make_symlink("../usb", "out/link")
  expect try_move(source, source_stamp(), place("out", "a", ["link"])) fails io.Error { .. }
  expect exists(source) and io.list_names("usb") == ["old"]
}

test "running out of watches isn't blamed on the disk" {
  :ok(watcher) = Watch.open() else panic("the fake has room")
  Watch.add.answer_next(:failed(each(:full, :too_many)))  // Linux answers ENOSPC.
  watch(watcher, source.folder) catch e {
    expect "{e}" == "Linux has no inotify watches left (see fs.inotify.max_user_watches)"
    return
  }

  panic("it went unnoticed")
}

// What other programs do with a move's two names, all at one moment.
type AtOldName = nothing | replaces | resumes_in_place | begins_download
type AtNewName = nothing | begins_download | finishes_download | removes_file

fn paths_of(contents: Str) -> List<Text> {
  // A file that's been removed but is still open is in no folder.
  Fs.files.keys().filter(at => at.has('/') and Fs.files[at] == contents.bytes)
}

// These are what take longer for a large file.
fn is_reading_or_syncing() -> Bool {
  Disk.read_at_yielding.calls.any(call => call.result is none)
    or Disk.sync_yielding.calls.any(call => call.result is none)
}

const max_waits = 60

test "whatever is done while a move waits for the disk is heeded, until the original has gone" {
  sim.set_max_delay(1us)
  (at_old, at_new) = (each(AtOldName.all), each(AtNewName.all))
  from = place("in", each("a", "x".repeat(200)[..]))
  to = place(each("out", "usb"), "b")
  rival = Place { ..to, name: "unconfirmed" }
  io.save(path(rival), "rival")
  io.save("in/small", "small")
  io.rename("in/a", path(from))
  stamp = stamp_at(from) else panic("it's a file")
  waits = each(0..=max_waits)
  (was_in_sight, state) = tasks.all(
    () => {
      for _ in 0..waits { _ = tasks.sleep(1us) }

      // So no wait was left out.
      if waits == max_waits { expect paths_of("new") == [to.text()] }
      original = try paths_of("new").first_where(at => at.starts_with("in/"))
      if not is_reading_or_syncing() { return none }
      match at_old {
        :nothing => {}
        :replaces => io.rename("in/small", path(from), durable: false)
        :resumes_in_place => Fs.write_file("{from.text()}.aria2", "")
        :begins_download => Fs.write_file("{from.text()}.part", "")
      }

      match at_new {
        :nothing => {}
        :begins_download => Fs.write_file("{to.text()}.part", "")
        :finishes_download => io.rename(path(rival), path(to), durable: false)
        :removes_file => io.remove(path(to), durable: false)
      }

      some(original == from.text())
    },
    () => some(try_move(from, stamp, to)) catch _ { none },
  )

  in_sight = was_in_sight else return
  ends = paths_of("new")
  if at_old is :replaces { expect paths_of("small") == [from.text()] }
  if at_new is :finishes_download { expect paths_of("rival") == [to.text()] }
  if at_new is :begins_download { expect not ends.has(to.text()) }
  if at_old is :resumes_in_place or (at_old is :begins_download and in_sight) {
    expect ends == [from.text()]
  }

  // A download that found the old name free would replace a file that was put back there.
  if at_old is :begins_download | :replaces and not in_sight {
    expect not ends.has(from.text()) and (state == :ready) == (at_new is :nothing)
  }

  if at_old is :replaces and in_sight { return }
  expect ends is [end] and not end.contains("/.") and (state == :ready) == (end == to.text())
}
