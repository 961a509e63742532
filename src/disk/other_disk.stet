// A move to another disk: a copy, and then the removal of either the original or the copy.
part of disk

// A file that's being moved to another disk, and the checksum of what it held before the copy.
type Original { file: io.File, checksum: u64 }

// The copy is whole and durable before the original goes, so a crash can only leave both.
fn move_to_other_disk(
  edit lookout: Lookout,
  from: Place,
  stamp: Stamp,
  to: Place,
  tag: Size,
) -> Readiness {
  // Two runs take turns, or each would make a copy. Anything may have happened during that wait.
  _lock = io.lock("{folder_path(from.folder)}/")
  var opened: Original? = open_original(from)
  state = readiness(edit lookout, from, stamp)
  if state is not :ready { return state }
  file_details.copy_new(path(from), path(to))

  // A signal mustn't stop this halfway.
  as_cleanup(() => {
    original = opened.take() else panic("a cleanup runs once")
    remove_one_of_two(edit lookout, original, from, stamp, to, tag)
  })
}

fn open_original(place: Place) -> Original {
  file = file_details.open_regular_file(path(place))
  Original { checksum: checksum(file), file }
}

// Removes the original if it's still ready, and its copy has a name that no download is waiting
// for. Otherwise this takes back the copy.
fn remove_one_of_two(
  edit lookout: Lookout,
  take original: Original,
  from: Place,
  stamp: Stamp,
  to: Place,
  tag: Size,
) -> Readiness {
  duplicate = stamp_at(to)
  own_copy = if is_copy(to, duplicate, stamp, original.checksum) { duplicate } else { none }
  hidden = hiding.place_for(from, tag)
  state = hide_if_spare(edit lookout, original, from, stamp, hidden, to, own_copy) catch e {
    // If the copy stayed after a failure, each retry would add another.
    _ = take_back(to, duplicate, original, restore(from, hidden))
    fail e
  }

  if state is some(:ready) {
    _ = take original  // NFS would keep an open file under a hidden name of its own.
    io.remove(path(hidden)) catch e {
      home = restore(from, hidden)
      if stamp_at(home) is not none { _ = take_back(to, duplicate, open_original(home), home) }
      fail e
    }

    remove_hiding_folder(from, hidden)
    return :ready
  }

  // If the original has been taken away or replaced, the copy may be all that's left of it.
  home = restore(from, hidden)
  if not take_back(to, duplicate, original, home) and not is_still_at(original.file, home) {
    if find_companion(edit lookout, to) is none { return :ready }
    if is_in_place(to, own_copy) { _ = put_back(to, to) }
  }

  state else fail io.error(path(to), :exists)
}

// Returns :ready if the original is now at `hidden`, and can be removed. Returns none if another
// program has taken its copy's name, or is waiting for it.
fn hide_if_spare(
  edit lookout: Lookout,
  original: Original,
  from: Place,
  stamp: Stamp,
  hidden: Place,
  to: Place,
  own_copy: Stamp?,
) -> Readiness? {
  if hidden.folder != from.folder { io.make_folders(folder_path(hidden.folder)) }
  is_awaited = find_companion(edit lookout, to) is not none
  state = readiness(edit lookout, from, stamp)
  if state is not :ready { return state }
  if is_awaited or own_copy is none { return none }
  if set_aside(from, hidden, stamp) != original.checksum { return :blocked(:changed) }

  // That reading takes a while for a large file.
  if companion_of_hidden(edit lookout, from) is some(name) {
    return :blocked(:stays(:companion(name)))
  }

  if find_companion(edit lookout, to) is none and is_in_place(to, own_copy) { :ready } else { none }
}

// Returns the companion that brings back a hidden original. Any other belongs to a new download
// that has found the name free, and would replace the file if it were put back.
fn companion_of_hidden(edit lookout: Lookout, home: Place) -> Text? {
  if exists(home) { return none }
  name = find_companion(edit lookout, home) else return find_st_file(home)
  if partial.is_for_file_in_place(name) { name } else { none }
}

// Returns whether the file that was `found` is a copy of the one that was stamped, and not a
// download that has replaced it already. It's only read if its disk didn't keep the time.
fn is_copy(place: Place, found: Stamp?, stamp: Stamp, sum: u64) -> Bool {
  duplicate = found else return false
  duplicate.size == stamp.size
    and (duplicate.modified == stamp.modified
      or is_rounded(stamp, duplicate)
      or intact_checksum(place, duplicate) == sum)
}

// Returns whether a copy differs from its original only as a coarser disk would make it. FAT is the
// coarsest, and keeps even seconds.
pub fn is_rounded(original: Stamp, duplicate: Stamp) -> Bool {
  duplicate.device != original.device
    and duplicate.size == original.size
    and duplicate.modified < original.modified
    and duplicate.modified.seconds >= original.modified.seconds.floor_div(2) * 2
}

fn is_in_place(place: Place, own_copy: Stamp?) -> Bool {
  (some(expected), some(found)) = (own_copy, stamp_at(place)) else return false
  (found.device, found.inode, found.size) == (expected.device, expected.inode, expected.size)
}

// Removes a copy if it's untouched, and was made of the file that's at `home`. Returns whether it
// did. The stamp alone can't show that, since another file may have got there before it was taken.
fn take_back(place: Place, stamp: Stamp?, original: Original, home: Place) -> Bool {
  claim before set_aside(_, _, _) { stamp is not none and stamp_at(place) returned stamp }

  duplicate = stamp else return false
  if stamp_at(place) != duplicate or stamp_at(home) is none { return false }
  copied = intact_checksum(place, duplicate) else return false
  if copied == original.checksum {
    return remove_copy(place, duplicate, copied, original.file, home)
  }

  // The original may have been changed or replaced just before the copy began.
  later = file_details.open_regular_file(path(home))
  checksum(later) == copied and remove_copy(place, duplicate, copied, later, home)
}

// Removes a copy that has this checksum, so long as `source` stays at `home`.
fn remove_copy(place: Place, stamp: Stamp, copied: u64, source: io.File, home: Place) -> Bool {
  if not is_still_at(source, home) { return false }

  // No later run looks for hidden files here, so a crash has to leave it in sight.
  aside = Place { ..place, name: names.numbered(place.name, 2 + random_tag()) }
  is_removed = {
    is_spare = set_aside(place, aside, stamp) == copied and is_still_at(source, home)
    if is_spare { io.remove(path(aside)) }
    is_spare
  } catch e {
    _ = restore(place, aside)
    fail e
  }

  if not is_removed { _ = restore(place, aside) }
  is_removed
}

// This takes an open file, since a new file often gets the inode of one that's removed and closed.
fn is_still_at(file: io.File, place: Place) -> Bool {
  claim if succeeds and result {
    last io.stat_no_follow(asked) returned some(found)
      and identical(asked, path(place))
      and last io.File.stat returned own
      and (found.device, found.inode) == (own.device, own.inode)
  }

  io.stat_no_follow(path(place)) is some(found) and found.is_same_file(file.stat())
}
