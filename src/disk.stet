// All that the program does with the owner's files. This file lists and stamps them, and its parts
// do the rest.

part disk/identity
part disk/links
part disk/last_look
part disk/moving
part disk/other_disk
part disk/aside
part disk/recovery

import file_details
import io
import system { FileTime }
import tasks
import unicode
import unix { Watch, Watcher }
import xxh
import ./hiding
import ./lookout { Lookout }
import ./names
import ./partial
import ./paths { Folder, Place, path_from }
import ./stay { Stay }

// What's compared to tell whether a file has changed. `changed` notices a writer that puts the
// modification time back.
pub data Stamp { device: Int, inode: Int, size: Int, modified: FileTime, changed: FileTime }

pub type Kind = file(Stamp) | not_a_file | unknown(io.Error)

// Something that a folder lists.
pub data Item { place: Place, kind: Kind }

// The owner's part of a path may follow any link. The rest can't leave that folder, even by a link.
fn folder_path(folder: Folder) -> Path {
  base = system.any_path(folder.base.text())
  if folder.below.is_empty() { return base }
  base.inside(folder.below.join("/")) else panic("names stay inside their folder")
}

pub fn path(place: Place) -> Path { path_in(folder_path(place.folder), place.name) }

fn path_in(folder: Path, name: Str) -> Path {
  folder.inside(name) else panic("a name stays inside its folder")
}

fn stamp_of(found: unix.Metadata) -> Stamp? {
  claim (result is none) == (found.kind is not :file)
  claim if result is some(stamp) {
    (stamp.device, stamp.inode, stamp.size) == (found.device, found.inode, found.size)
      and (stamp.modified, stamp.changed) == (found.modified, found.changed)
  }

  if found.kind is not :file { return none }
  unix.Metadata { device, inode, size, modified, changed, .. } = found
  Stamp { device, inode, size, modified, changed }
}

pub fn stamp_at(place: Place) -> Stamp? {
  stamp_of(try file_details.metadata(path(place), follow: false))
}

// Returns none if nothing is there.
fn kind_at(at: Path) -> Kind? {
  found = file_details.metadata(at, follow: false) catch e { return :unknown(e) }
  if stamp_of(try found) is some(stamp) { :file(stamp) } else { :not_a_file }
}

pub fn list(folder: Folder) -> List<Item> {
  var items = List<Item>()
  listed = folder_path(folder)
  for name in io.list_names(listed) {
    kind = kind_at(path_in(listed, name)) else continue
    items.push(Item { place: Place { folder, name }, kind })
  }

  items
}

pub data NoWatchesLeft {}

NoWatchesLeft is Shown {
  fn text(self) -> LogLine {
    "Linux has no inotify watches left (see fs.inotify.max_user_watches)"
  }
}

// Asks for notice of changes in a folder. One that can't be reached is reported when it's listed.
pub fn watch(watcher: Watcher, folder: Folder) {
  if Watch.add(watcher, folder_path(folder)) is :failed(reason) and reason is :too_many | :full {
    fail NoWatchesLeft {}
  }
}

// Waits for the lock that a move to another disk has on its original's folder. Without the slash,
// `io.lock` would make a file in the place of a folder that has gone.
fn lock_folder(folder: Folder) -> io.Lock { io.lock("{folder_path(folder)}/") }

pub fn exists(place: Place) -> Bool { io.exists(path(place)) }

// A failure to look doesn't show that it has.
pub fn has_gone(place: Place) -> Bool {
  not (exists(place) catch _ { true })
}

// Returns none if the user may not read the file.
pub fn read_opening(place: Place, size: Int) -> List<u8>? {
  var opening = List<u8>()
  if size > 0 {
    file = file_details.open_regular_file(path(place)) catch io.Error { reason: :denied, .. } {
      return none
    }

    file.read_with(max_bytes: size, chunk => opening.extend(chunk))
  }

  opening
}

// Returns whether the file is seen to be at its old place. A move can fail when it's all but done,
// as when the disk can't sync it.
pub fn is_unmoved(place: Place, stamp: Stamp) -> Bool {
  still = stamp_at(place) catch _ { none }
  still is some(found) and Stamp { ..found, changed: stamp.changed } == stamp
}
