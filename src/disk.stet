// All that the program does with the owner's files.
import file_details
import io
import system { FileTime }
import unix
import ./names
import ./partial
import ./rules { Folder, Place }

// What's compared to tell whether a file has changed. `changed` notices a writer that puts the
// modification time back.
pub data Stamp { device: Int, inode: Int, size: Int, modified: FileTime, changed: FileTime }

// `stamp` is none for anything but a regular file.
pub data Entry { place: Place, stamp: Stamp? }

// The owner's part of a path may follow any link. The rest can't leave that folder, even by a link.
fn folder_path(folder: Folder) -> Path {
  base = system.any_path(folder.base)
  if folder.below.is_empty() { return base }
  base.inside(folder.below.join("/")) else panic("names stay inside their folder")
}

fn path(place: Place) -> Path {
  folder_path(place.folder).inside(place.name) else panic("a name stays inside its folder")
}

fn stamp_of(found: unix.Metadata) -> Stamp? {
  if found.kind is not :file { return none }
  unix.Metadata { device, inode, size, modified, changed, .. } = found
  Stamp { device, inode, size, modified, changed }
}

pub fn list(folder: Folder) -> List<Entry> {
  var entries = List<Entry>()
  for name in io.list_names(folder_path(folder)) {
    place = Place { folder, name }
    found = file_details.metadata(path(place), follow: false) else continue
    entries.push(Entry { place, stamp: stamp_of(found) })
  }

  entries
}

// Returns a folder's device and inode, which are the same however it's spelled.
pub fn identity(folder: Folder) -> (Int, Int)? {
  found = try io.stat(folder_path(folder))
  (found.device, found.inode)
}

pub fn exists(place: Place) -> Bool { io.exists(path(place)) }

// Looks for a companion under the place's own name and each ending, without listing the folder.
pub fn find_companion(place: Place) -> Text? {
  for ending in partial.endings {
    name = place.name + ending
    if not names.is_too_long(name) and exists(Place { ..place, name }) { return name }
  }

  none
}

// Linux can only tell for the user's own files on a local disk. Any other is left to settle.
pub fn is_being_written(place: Place) -> Bool { io.is_open_for_writing(path(place)) == true }

pub fn read_opening(place: Place, size: Int) -> List<u8> {
  var opening = List<u8>()
  if size > 0 {
    file = file_details.open_regular_file(path(place))
    file.read_with(max_bytes: size, chunk => opening.extend(chunk))
  }

  opening
}
