// Sets a file aside before it's removed, and restores it if it turns out not to be spare.
part of disk

// Returns a number for a temporary name, which no other program or move will use.
pub fn random_tag() -> Size { Random.below(1 << 52) }

// Linux can't remove a file only if it's unchanged. So this moves whatever is at `place` to where
// no other program will reach it, and returns its checksum if it's the file that was stamped.
fn set_aside(place: Place, aside: Place, stamp: Stamp) -> u64? {
  claim before io.rename(source, target, _) {
    is_move(source, target, place, aside)
      and last io.exists(asked) returned false
      and identical(asked, target)
  }

  claim if succeeds and result is not none {
    last io.rename(_, renamed, _) returned _
      and identical(renamed, path(aside))
      and after io.rename returned _ { intact_checksum(aside, stamp) returned result }
  }

  if exists(aside) { fail io.error(path(aside), :exists) }

  // On NFS, `rename_new` makes a link and then removes the old name, whoever has it by then.
  io.rename(path(place), path(aside), durable: false) catch io.Error { reason: :missing, .. } {
    return none
  }

  intact_checksum(aside, stamp)
}

// Returns none unless this is the file that was stamped, and nothing is writing to it. A rename
// changes `changed`, so only the checksum shows a write that put the modification time back.
fn intact_checksum(place: Place, stamp: Stamp) -> u64? {
  claim if succeeds and result is some(sum) {
    is_being_written(place) returned false
      and last checksum returned sum
      and last stamp_at(place) returned some(found)
      and (found.device, found.inode) == (stamp.device, stamp.inode)
      and (found.size, found.modified) == (stamp.size, stamp.modified)
  }

  now = try stamp_at(place)
  if Stamp { ..now, changed: stamp.changed } != stamp or is_being_written(place) { return none }
  sum = checksum(file_details.open_regular_file(path(place)))
  if stamp_at(place) == now { sum } else { none }
}

fn checksum(file: io.File) -> u64 {
  var hash = xxh.Xxh64.new()
  file.read_with(chunk => hash.add(chunk))
  hash.digest()
}

// Puts back whatever `set_aside` took from `place`, and returns where that is now. Reading a large
// file can use up a cleanup's time, so this has its own.
fn restore(place: Place, aside: Place) -> Place {
  tasks.uncanceled(forever, () => {
    home = if exists(aside) { rename_to_free_name(aside, place, is_resumable: true) } else { place }
    remove_hiding_folder(place, aside)
    home
  })
}

fn remove_hiding_folder(place: Place, aside: Place) {
  if aside.folder != place.folder { _ = io.remove_folder_if_empty(folder_path(aside.folder)) }
}
