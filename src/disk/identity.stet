// Tells whether two spellings are of one folder, or of one name.
part of disk

// What tells one folder from another, however they're spelled. For a folder that isn't there yet,
// it's the nearest one that is, and the names that are `missing` below that.
pub data Identity { device: Int, inode: Int, missing: List<Text> = [] }

pub fn identity(folder: Folder) -> Identity {
  if io.stat(folder_path(folder)) is some(found) {
    return Identity { device: found.device, inode: found.inode }
  }

  (above, name) = folder.parent_and_name() else fail io.error(folder_path(folder), :missing)
  if folder.below.is_empty() and io.stat_no_follow(folder_path(folder))?.kind is some(:link) {
    // This ends, since `stat` fails for links that go round in a circle.
    target = system.decode_file_name(file_details.link_target(folder_path(folder)))
    return identity(
      Folder.at(if target.starts_with("/") { target } else { paths.joined(above.text(), target) })
    )
  }

  var nearest = identity(above)
  if name is not ("" | ".") { nearest.missing.push(name) }
  nearest
}

// A folder that can't be reached isn't taken for any other.
pub fn is_same_folder(a: Str, b: Str) -> Bool {
  io.is_same_file(system.any_path(a), system.any_path(b)) catch _ { false }
}

// Returns whether these are one name in two cases, on a disk that ignores case.
pub fn is_same_name(a: Place, b: Place) -> Bool {
  if a.folder != b.folder or unicode.fold_simple(a.name) != unicode.fold_simple(b.name) {
    return false
  }

  first = file_details.metadata(path(a), follow: false) else return false
  second = file_details.metadata(path(b), follow: false) else return false
  first.is_same_file(second) and first.links == 1
}
