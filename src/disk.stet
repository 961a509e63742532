// All that the program does with the owner's files.
part disk/identity, disk/links, disk/last_look, disk/recovery

import file_details
import io
import system { FileTime }
import tasks
import unicode
import unix { Watch, Watcher }
import xxh
import ./hiding
import ./lookout { Lookout }
import ./names
import ./partial
import ./paths { Folder, Place, path_from }
import ./stay { Stay }

// What's compared to tell whether a file has changed. `changed` notices a writer that puts the
// modification time back.
pub data Stamp { device: Int, inode: Int, size: Int, modified: FileTime, changed: FileTime }

pub type Kind = file(Stamp) | not_a_file | unknown(io.Error)

// Something that a folder lists.
pub data Item { place: Place, kind: Kind }

// The owner's part of a path may follow any link. The rest can't leave that folder, even by a link.
fn folder_path(folder: Folder) -> Path {
  base = system.any_path(folder.base.text())
  if folder.below.is_empty() { return base }
  base.inside(folder.below.join("/")) else panic("names stay inside their folder")
}

pub fn path(place: Place) -> Path { path_in(folder_path(place.folder), place.name) }

fn path_in(folder: Path, name: Str) -> Path {
  folder.inside(name) else panic("a name stays inside its folder")
}

fn stamp_of(found: unix.Metadata) -> Stamp? {
  claim (result is none) == (found.kind is not :file)
  claim if result is some(stamp) {
    (stamp.device, stamp.inode, stamp.size) == (found.device, found.inode, found.size)
      and (stamp.modified, stamp.changed) == (found.modified, found.changed)
  }

  if found.kind is not :file { return none }
  unix.Metadata { device, inode, size, modified, changed, .. } = found
  Stamp { device, inode, size, modified, changed }
}

pub fn stamp_at(place: Place) -> Stamp? {
  stamp_of(try file_details.metadata(path(place), follow: false))
}

// Returns none if nothing is there.
fn kind_at(at: Path) -> Kind? {
  found = file_details.metadata(at, follow: false) catch e { return :unknown(e) }
  if stamp_of(try found) is some(stamp) { :file(stamp) } else { :not_a_file }
}

pub fn list(folder: Folder) -> List<Item> {
  var items = List<Item>()
  listed = folder_path(folder)
  for name in io.list_names(listed) {
    kind = kind_at(path_in(listed, name)) else continue
    items.push(Item { place: Place { folder, name }, kind })
  }

  items
}

pub data NoWatchesLeft {}

NoWatchesLeft is Shown {
  fn text(self) -> LogLine {
    "Linux has no inotify watches left (see fs.inotify.max_user_watches)"
  }
}

// Asks for notice of changes in a folder. One that can't be reached is reported when it's listed.
pub fn watch(watcher: Watcher, folder: Folder) {
  if Watch.add(watcher, folder_path(folder)) is :failed(reason) and reason is :too_many | :full {
    fail NoWatchesLeft {}
  }
}

pub fn exists(place: Place) -> Bool { io.exists(path(place)) }

// A failure to look doesn't show that it has.
pub fn has_gone(place: Place) -> Bool {
  not (exists(place) catch _ { true })
}

// Returns none if the user may not read the file.
pub fn read_opening(place: Place, size: Int) -> List<u8>? {
  var opening = List<u8>()
  if size > 0 {
    file = file_details.open_regular_file(path(place)) catch io.Error { reason: :denied, .. } {
      return none
    }

    file.read_with(max_bytes: size, chunk => opening.extend(chunk))
  }

  opening
}

// Moves a file if it's still ready, and returns what was found. Fails with :exists if the new name
// is taken or a download is waiting for it, and never replaces anything.
//
// `made` is the new place's folder as its rule spells it. A `watch` line may spell it by a link,
// which leads nowhere until that's been made. `tag` is for the file's hidden name, if it has to be
// copied to another disk.
pub fn move(
  edit lookout: Lookout,
  from: Place,
  stamp: Stamp,
  to: Place,
  made: Folder,
  tag: Size,
) -> Readiness {
  // Only this file is renamed or copied, only to `to`, and only after a last look at both places.
  // The other renames of this kind put back what has been set aside, or number the copy.
  claim before io.rename_new(source, target, _) {
    (is_move(source, target, from, to)
        and after io.sync returned _ { may_go(from, stamp, to) }
        and may_go(from, stamp, to))
      or (file_details.copy_new returned _
        and (identical(source, path(to)) or identical(source, path(hiding.place_for(from, tag)))))
      or any set_aside(_, aside, _) returned _ { identical(source, path(aside)) }
      or any set_aside(_, aside, _) failed { identical(source, path(aside)) }
  }

  // A power cut can't empty a file that's been renamed.
  claim before rename_at_once(source, _) { sync_contents(source) returned _ }

  claim before file_details.copy_new(source, target, is_durable) {
    may_go(from, stamp, to) and is_move(source, target, from, to) and is_durable
  }

  // The original is only set aside if it's still ready once it's been copied.
  claim before set_aside(place, _, _) {
    file_details.copy_new returned _
      and (place == to
        or (place == from
          and after file_details.copy_new returned _ { may_go(from, stamp, to) }
          and after io.make_folders returned _ { may_go(from, stamp, to) }))
  }

  // It's only removed if it was then found intact, with the checksum that it had before the copy.
  // The copy is only removed if it was found intact too, and the original is known to be staying.
  claim before io.remove(removed, _) {
    last set_aside(place, aside, expected) returned some(sum)
      and identical(removed, path(aside))
      and last io.rename(_, renamed, _) returned _
      and identical(removed, renamed)
      and ((place == from and expected == stamp and was_read_as(from, sum))
        or (place == to and is_staying(from, to)))
  }

  // The original only goes if, since it was last read, its copy has been seen in place, and nothing
  // has been found to make the one stay or to wait for the other's name.
  claim before io.remove(_, _) {
    last set_aside(place, _, _) returned _
      and (place == to or after checksum returned _ {
        companion_of_hidden(_, from) returned none
          and find_companion(_, to) returned none
          and is_in_place(to, _) returned true
      })
  }

  // So no file loses both its original and its copy.
  claim before io.remove(_, _) { io.remove never returned _ }

  // A file is only said to have moved if it's been put in its new place.
  claim if succeeds and result is :ready {
    io.rename_new returned _ or file_details.copy_new returned _
  }

  io.make_folders(folder_path(made))
  sync_contents(from)
  if find_companion(edit lookout, to) is not none { fail io.error(path(to), :exists) }
  state = readiness(edit lookout, from, stamp)
  if state is not :ready { return state }
  rename_at_once(from, to) catch io.Error { reason: :cross_device, .. } {
    return move_to_other_disk(edit lookout, from, stamp, to, tag)
  }

  :ready
}

// This takes seconds for a large file that's new, so it comes before the last look. A file that the
// user may not open is moved all the same.
fn sync_contents(place: Place) {
  if stamp_at(place) is none { return }
  io.sync(path(place)) catch io.Error { reason: :denied, .. } {}
}

// Renames a file whose contents have been synced, and only then waits for the disk.
fn rename_at_once(from: Place, to: Place) {
  claim if succeeds {
    after io.rename_new returned _ {
      sync_name(to) returned _ and (from.folder == to.folder or sync_name(from) returned _)
    }
  }

  io.rename_new(path(from), path(to), durable: false)
  tasks.uncanceled(forever, () => {
    sync_name(to)
    if from.folder != to.folder { sync_name(from) }
  })
}

// Returns whether the file is seen to be at its old place. A move can fail when it's all but done,
// as when the disk can't sync it.
pub fn is_unmoved(place: Place, stamp: Stamp) -> Bool {
  still = stamp_at(place) catch _ { none }
  still is some(found) and Stamp { ..found, changed: stamp.changed } == stamp
}

spec fn is_move(source: Path, target: Path, from: Place, to: Place) -> Bool {
  identical(source, path(from)) and identical(target, path(to))
}

spec fn may_go(from: Place, stamp: Stamp, to: Place) -> Bool {
  last readiness(_, from, stamp) returned :ready and last find_companion(_, to) returned none
}

spec fn was_read_as(place: Place, sum: u64) -> Bool {
  any open_original(opened) returned original { opened == place and original.checksum == sum }
}

// It has been seen at its own name, or at the one that it was put back under, since its copy was
// set aside.
spec fn is_staying(from: Place, to: Place) -> Bool {
  last is_still_at(_, home) returned true
    and (home == from or restore(from) returned home)
    and after set_aside(place, _, _) returned _ { place != to or is_still_at returned true }
}

// A file that's being moved to another disk, and the checksum of what it held before the copy.
type Original { file: io.File, checksum: u64 }

// The copy is whole and durable before the original goes, so a crash can only leave both.
fn move_to_other_disk(
  edit lookout: Lookout,
  from: Place,
  stamp: Stamp,
  to: Place,
  tag: Size,
) -> Readiness {
  // Two runs take turns, or each would make a copy. Anything may have happened during that wait.
  _lock = io.lock("{folder_path(from.folder)}/")
  var opened: Original? = open_original(from)
  state = readiness(edit lookout, from, stamp)
  if state is not :ready { return state }
  file_details.copy_new(path(from), path(to))

  // A signal mustn't stop this halfway.
  as_cleanup(() => {
    original = opened.take() else panic("a cleanup runs once")
    remove_one_of_two(edit lookout, original, from, stamp, to, tag)
  })
}

fn open_original(place: Place) -> Original {
  file = file_details.open_regular_file(path(place))
  Original { checksum: checksum(file), file }
}

fn checksum(file: io.File) -> u64 {
  var hash = xxh.Xxh64.new()
  file.read_with(chunk => hash.add(chunk))
  hash.digest()
}

// Removes the original if it's still ready, and its copy has a name that no download is waiting
// for. Otherwise this takes back the copy.
fn remove_one_of_two(
  edit lookout: Lookout,
  take original: Original,
  from: Place,
  stamp: Stamp,
  to: Place,
  tag: Size,
) -> Readiness {
  duplicate = stamp_at(to)
  own_copy = if is_copy(to, duplicate, stamp, original.checksum) { duplicate } else { none }
  hidden = hiding.place_for(from, tag)
  state = hide_if_spare(edit lookout, original, from, stamp, hidden, to, own_copy) catch e {
    // If the copy stayed after a failure, each retry would add another.
    _ = take_back(to, duplicate, original, restore(from, hidden))
    fail e
  }

  if state is some(:ready) {
    _ = take original  // NFS would keep an open file under a hidden name of its own.
    io.remove(path(hidden)) catch e {
      home = restore(from, hidden)
      if stamp_at(home) is not none { _ = take_back(to, duplicate, open_original(home), home) }
      fail e
    }

    remove_hiding_folder(from, hidden)
    return :ready
  }

  // If the original has been taken away or replaced, the copy may be all that's left of it.
  home = restore(from, hidden)
  if not take_back(to, duplicate, original, home) and not is_still_at(original.file, home) {
    if find_companion(edit lookout, to) is none { return :ready }
    if is_in_place(to, own_copy) { _ = put_back(to, to) }
  }

  state else fail io.error(path(to), :exists)
}

// Returns :ready if the original is now at `hidden`, and can be removed. Returns none if another
// program has taken its copy's name, or is waiting for it.
fn hide_if_spare(
  edit lookout: Lookout,
  original: Original,
  from: Place,
  stamp: Stamp,
  hidden: Place,
  to: Place,
  own_copy: Stamp?,
) -> Readiness? {
  if hidden.folder != from.folder { io.make_folders(folder_path(hidden.folder)) }
  is_awaited = find_companion(edit lookout, to) is not none
  state = readiness(edit lookout, from, stamp)
  if state is not :ready { return state }
  if is_awaited or own_copy is none { return none }
  if set_aside(from, hidden, stamp) != original.checksum { return :blocked(:changed) }

  // That reading takes a while for a large file.
  if companion_of_hidden(edit lookout, from) is some(name) {
    return :blocked(:stays(:companion(name)))
  }

  if find_companion(edit lookout, to) is none and is_in_place(to, own_copy) { :ready } else { none }
}

// Returns whether a copy differs from its original only as a coarser disk would make it. FAT is the
// coarsest, and keeps even seconds.
pub fn is_rounded(original: Stamp, duplicate: Stamp) -> Bool {
  duplicate.device != original.device
    and duplicate.size == original.size
    and duplicate.modified < original.modified
    and duplicate.modified.seconds >= original.modified.seconds.floor_div(2) * 2
}

// Returns whether the file that was `found` is a copy of the one that was stamped, and not a
// download that has replaced it already. It's only read if its disk didn't keep the time.
fn is_copy(place: Place, found: Stamp?, stamp: Stamp, sum: u64) -> Bool {
  duplicate = found else return false
  duplicate.size == stamp.size
    and (duplicate.modified == stamp.modified
      or is_rounded(stamp, duplicate)
      or intact_checksum(place, duplicate) == sum)
}

fn is_in_place(place: Place, own_copy: Stamp?) -> Bool {
  (some(expected), some(found)) = (own_copy, stamp_at(place)) else return false
  (found.device, found.inode, found.size) == (expected.device, expected.inode, expected.size)
}

// Returns the companion that brings back a hidden original. Any other belongs to a new download
// that has found the name free, and would replace the file if it were put back.
fn companion_of_hidden(edit lookout: Lookout, home: Place) -> Text? {
  if exists(home) { return none }
  name = find_companion(edit lookout, home) else return find_st_file(home)
  if partial.is_for_file_in_place(name) { name } else { none }
}

// Removes a copy if it's untouched, and was made of the file that's at `home`. Returns whether it
// did. The stamp alone can't show that, since another file may have got there before it was taken.
fn take_back(place: Place, stamp: Stamp?, original: Original, home: Place) -> Bool {
  claim before set_aside(_, _, _) { stamp is not none and stamp_at(place) returned stamp }

  duplicate = stamp else return false
  if stamp_at(place) != duplicate or stamp_at(home) is none { return false }
  copied = intact_checksum(place, duplicate) else return false
  if copied == original.checksum {
    return remove_copy(place, duplicate, copied, original.file, home)
  }

  // The original may have been changed or replaced just before the copy began.
  later = file_details.open_regular_file(path(home))
  checksum(later) == copied and remove_copy(place, duplicate, copied, later, home)
}

// Removes a copy that has this checksum, so long as `source` stays at `home`.
fn remove_copy(place: Place, stamp: Stamp, copied: u64, source: io.File, home: Place) -> Bool {
  if not is_still_at(source, home) { return false }

  // No later run looks for hidden files here, so a crash has to leave it in sight.
  aside = Place { ..place, name: names.numbered(place.name, 2 + random_tag()) }
  is_removed = {
    is_spare = set_aside(place, aside, stamp) == copied and is_still_at(source, home)
    if is_spare { io.remove(path(aside)) }
    is_spare
  } catch e {
    _ = restore(place, aside)
    fail e
  }

  if not is_removed { _ = restore(place, aside) }
  is_removed
}

// Returns a number for a temporary name, which no other program or move will use.
pub fn random_tag() -> Size { Random.below(1 << 52) }

// Linux can't remove a file only if it's unchanged. So this moves whatever is at `place` to where
// no other program will reach it, and returns its checksum if it's the file that was stamped.
fn set_aside(place: Place, aside: Place, stamp: Stamp) -> u64? {
  claim before io.rename(source, target, _) {
    is_move(source, target, place, aside)
      and last io.exists(asked) returned false
      and identical(asked, target)
  }

  claim if succeeds and result is not none {
    last io.rename(_, renamed, _) returned _
      and identical(renamed, path(aside))
      and after io.rename returned _ { intact_checksum(aside, stamp) returned result }
  }

  if exists(aside) { fail io.error(path(aside), :exists) }

  // On NFS, `rename_new` makes a link and then removes the old name, whoever has it by then.
  io.rename(path(place), path(aside), durable: false) catch io.Error { reason: :missing, .. } {
    return none
  }

  intact_checksum(aside, stamp)
}

// Returns none unless this is the file that was stamped, and nothing is writing to it. A rename
// changes `changed`, so only the checksum shows a write that put the modification time back.
fn intact_checksum(place: Place, stamp: Stamp) -> u64? {
  claim if succeeds and result is some(sum) {
    is_being_written(place) returned false
      and last checksum returned sum
      and last stamp_at(place) returned some(found)
      and (found.device, found.inode) == (stamp.device, stamp.inode)
      and (found.size, found.modified) == (stamp.size, stamp.modified)
  }

  now = try stamp_at(place)
  if Stamp { ..now, changed: stamp.changed } != stamp or is_being_written(place) { return none }
  sum = checksum(file_details.open_regular_file(path(place)))
  if stamp_at(place) == now { sum } else { none }
}

// Puts back whatever `set_aside` took from `place`, and returns where that is now. Reading a large
// file can use up a cleanup's time, so this has its own.
fn restore(place: Place, aside: Place) -> Place {
  tasks.uncanceled(forever, () => {
    home = if exists(aside) { put_back(aside, place, is_resumable: true) } else { place }
    remove_hiding_folder(place, aside)
    home
  })
}

fn remove_hiding_folder(place: Place, aside: Place) {
  if aside.folder != place.folder { _ = io.remove_folder_if_empty(folder_path(aside.folder)) }
}

// This takes an open file, since a new file often gets the inode of one that's removed and closed.
fn is_still_at(file: io.File, place: Place) -> Bool {
  claim if succeeds and result {
    last io.stat_no_follow(asked) returned some(found)
      and identical(asked, path(place))
      and last io.File.stat returned own
      and (found.device, found.inode) == (own.device, own.inode)
  }

  io.stat_no_follow(path(place)) is some(found) and found.is_same_file(file.stat())
}

// Makes it durable that this name has come or gone, unless its folder is missing.
pub fn sync_name(place: Place) {
  io.sync_parent(path(place)) catch io.Error { reason: :missing | :not_folder, .. } {}
}

// Gives a file the name of `home`, and returns where it is now. It gets the first free number if
// that name is taken, or a download has begun to wait for it and would replace the file. A download
// that's written in place may have it back if it `is_resumable`.
fn put_back(aside: Place, home: Place, is_resumable: Bool = false) -> Place {
  sync_contents(aside)
  var lookout = Lookout.new(), number = 0
  loop {
    number += 1
    place = Place { ..home, name: names.numbered(home.name, number) }
    if find_companion(edit lookout, place) is some(name) {
      if not (is_resumable and number == 1 and partial.is_for_file_in_place(name)) { continue }
    }

    rename_at_once(aside, place) catch io.Error { reason: :exists, .. } { continue }
    return place
  }
}
