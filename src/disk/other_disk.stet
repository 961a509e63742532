// A move to another disk. It goes in these steps:
//
// 1. The original is read for its checksum, and copied to its new name.
// 2. If it's still ready, it's hidden, so that no other program can reach it, and read again.
// 3. If it's intact and its copy is still in place, it's removed. Otherwise it's restored, and the
//    copy is taken back.
part of disk

// The file that has this stamp goes from `from` to `to`, and its original hides at `hidden`.
type Crossing { from: Place, stamp: Stamp, hidden: Place, to: Place }

// A file that's being moved to another disk, and the checksum of what it held before the copy.
type Original { file: io.File, checksum: u64 }

// Whether an original that has been copied can be removed.
type Spareness =
  | spare  // it's hidden and intact, and its copy is in place
  | blocked(Obstacle)
  | name_taken  // another program has taken its copy's name, or is waiting for it

// The copy is whole and durable before the original goes, so a crash can only leave both.
fn move_to_other_disk(edit lookout: Lookout, crossing: Crossing) -> Readiness {
  Crossing { from, stamp, to, .. } = crossing

  // Two runs take turns, or each would make a copy. Anything may have happened during that wait.
  _lock = lock_folder(from.folder)
  var opened: Original? = open_original(from)
  state = readiness(edit lookout, from, stamp)
  if state is not :ready { return state }
  file_details.copy_new(path(from), path(to))

  // A signal mustn't stop this halfway.
  as_cleanup(() => {
    original = opened.take() else panic("a cleanup runs once")
    remove_one_of_two(edit lookout, crossing, original)
  })
}

fn open_original(place: Place) -> Original {
  file = file_details.open_regular_file(path(place))
  Original { checksum: checksum(file), file }
}

// Removes the original if it's spare, and otherwise takes back the copy. Fails with :exists if the
// copy has lost its name.
fn remove_one_of_two(
  edit lookout: Lookout,
  crossing: Crossing,
  take original: Original,
) -> Readiness {
  Crossing { from, stamp, hidden, to } = crossing
  duplicate = stamp_at(to)
  own_copy = if is_copy(to, duplicate, stamp, original.checksum) { duplicate } else { none }
  spareness = hide_if_spare(edit lookout, crossing, original, own_copy) catch e {
    // If the copy stayed after a failure, each retry would add another.
    _ = take_back(to, duplicate, original, restore(from, hidden))
    fail e
  }

  if spareness is :spare {
    _ = take original  // NFS would keep an open file under a hidden name of its own.
    remove_original(crossing, duplicate)
    return :ready
  }

  // If the original has been taken away or replaced, the copy may be all that's left of it.
  home = restore(from, hidden)
  if not take_back(to, duplicate, original, home) and not is_still_at(original.file, home) {
    if find_companion(edit lookout, to) is none { return :ready }
    if is_in_place(to, own_copy) { give_way(to) }
  }

  :blocked(obstacle) = spareness else fail io.error(path(to), :exists)
  :blocked(obstacle)
}

// `own_copy` is none if something else has replaced the copy already. Whatever this returns, the
// original may be hidden by then.
fn hide_if_spare(
  edit lookout: Lookout,
  crossing: Crossing,
  original: Original,
  own_copy: Stamp?,
) -> Spareness {
  Crossing { from, stamp, hidden, to } = crossing
  if hidden.folder != from.folder { io.make_folders(folder_path(hidden.folder)) }
  is_awaited = find_companion(edit lookout, to) is not none
  if readiness(edit lookout, from, stamp) is :blocked(obstacle) { return :blocked(obstacle) }
  if is_awaited or own_copy is none { return :name_taken }
  if set_aside(from, hidden, stamp) != original.checksum { return :blocked(:changed) }

  // That reading takes a while for a large file, so both names get another look.
  if companion_of_hidden(edit lookout, from) is some(name) {
    return :blocked(:stays(:companion(name)))
  }

  if find_companion(edit lookout, to) is not none { return :name_taken }
  if is_in_place(to, own_copy) { :spare } else { :name_taken }
}

// If the hidden original can't be removed, this restores it and takes back its copy.
fn remove_original(crossing: Crossing, duplicate: Stamp?) {
  Crossing { from, hidden, to, .. } = crossing
  io.remove(path(hidden)) catch e {
    home = restore(from, hidden)
    if stamp_at(home) is not none { _ = take_back(to, duplicate, open_original(home), home) }
    fail e
  }

  remove_hiding_folder(from, hidden)
}

// Numbers a copy that has to stay, since the download that's waiting for its name would replace it.
fn give_way(place: Place) { _ = rename_to_free_name(place, wish: place) }

// Returns the companion that brings back a hidden original. Any other belongs to a new download
// that has found the name free, and would replace the file if it were put back.
fn companion_of_hidden(edit lookout: Lookout, home: Place) -> Text? {
  if exists(home) { return none }
  name = find_companion(edit lookout, home) else return find_st_file(home)
  if partial.is_for_file_in_place(name) { name } else { none }
}

// Returns whether the file that was `found` is a copy of the one that was stamped, and not a
// download that has replaced it already. It's only read if its disk didn't keep the time.
fn is_copy(place: Place, found: Stamp?, stamp: Stamp, sum: u64) -> Bool {
  duplicate = found else return false
  duplicate.size == stamp.size
    and (duplicate.modified == stamp.modified
      or is_rounded(stamp, duplicate)
      or intact_checksum(place, duplicate) == sum)
}

// Returns whether a copy differs from its original only as a coarser disk would make it. FAT is the
// coarsest, and keeps even seconds.
pub fn is_rounded(original: Stamp, duplicate: Stamp) -> Bool {
  duplicate.device != original.device
    and duplicate.size == original.size
    and duplicate.modified < original.modified
    and duplicate.modified.seconds >= original.modified.seconds.floor_div(2) * 2
}

fn is_in_place(place: Place, own_copy: Stamp?) -> Bool {
  (some(expected), some(found)) = (own_copy, stamp_at(place)) else return false
  (found.device, found.inode, found.size) == (expected.device, expected.inode, expected.size)
}

// Removes a copy if it's untouched, and was made of the file that's at `home`. Returns whether it
// did. The stamp alone can't show that, since another file may have got there before it was taken.
fn take_back(place: Place, stamp: Stamp?, original: Original, home: Place) -> Bool {
  claim before set_aside(_, _, _) { stamp is not none and stamp_at(place) returned stamp }

  duplicate = stamp else return false
  if stamp_at(place) != duplicate or stamp_at(home) is none { return false }
  copied = intact_checksum(place, duplicate) else return false
  if copied == original.checksum {
    return remove_copy(place, duplicate, copied, original.file, home)
  }

  // The original may have been changed or replaced just before the copy began.
  later = file_details.open_regular_file(path(home))
  checksum(later) == copied and remove_copy(place, duplicate, copied, later, home)
}

// Removes a copy that has this checksum, so long as `source` stays at `home`.
fn remove_copy(place: Place, stamp: Stamp, copied: u64, source: io.File, home: Place) -> Bool {
  if not is_still_at(source, home) { return false }

  // No later run looks for hidden files here, so a crash has to leave it in sight.
  aside = Place { ..place, name: names.numbered(place.name, 2 + random_tag()) }
  is_removed = {
    is_spare = set_aside(place, aside, stamp) == copied and is_still_at(source, home)
    if is_spare { io.remove(path(aside)) }
    is_spare
  } catch e {
    _ = restore(place, aside)
    fail e
  }

  if not is_removed { _ = restore(place, aside) }
  is_removed
}

// This takes an open file, since a new file often gets the inode of one that's removed and closed.
fn is_still_at(file: io.File, place: Place) -> Bool {
  claim if succeeds and result {
    last io.stat_no_follow(asked) returned some(found)
      and identical(asked, path(place))
      and last io.File.stat returned own
      and (found.device, found.inode) == (own.device, own.inode)
  }

  io.stat_no_follow(path(place)) is some(found) and found.is_same_file(file.stat())
}
