// Moves one file, and says what's proved of every move, within a disk or between two.
part of disk

// Moves a file if it's still ready, and returns what was found. Fails with :exists if the new name
// is taken or a download is waiting for it, and never replaces anything.
//
// `made` is the new place's folder as its rule spells it. A `watch` line may spell it by a link,
// which leads nowhere until that's been made. `tag` is for the file's hidden name, if it has to be
// copied to another disk.
pub fn move(
  edit lookout: Lookout,
  from: Place,
  stamp: Stamp,
  to: Place,
  made: Folder,
  tag: Size,
) -> Readiness {
  // Only this file is renamed or copied, only to `to`, and only after a last look at both places.
  // The other renames of this kind put back what has been set aside, or number the copy.
  claim before io.rename_new(source, target, _) {
    (is_move(source, target, from, to)
        and after io.sync returned _ { may_go(from, stamp, to) }
        and may_go(from, stamp, to))
      or (file_details.copy_new returned _
        and (identical(source, path(to)) or identical(source, path(hiding.place_for(from, tag)))))
      or any set_aside(_, aside, _) returned _ { identical(source, path(aside)) }
      or any set_aside(_, aside, _) failed { identical(source, path(aside)) }
  }

  // A power cut can't empty a file that's been renamed.
  claim before rename_at_once(source, _) { sync_contents(source) returned _ }

  claim before file_details.copy_new(source, target, is_durable) {
    may_go(from, stamp, to) and is_move(source, target, from, to) and is_durable
  }

  // The original is only set aside if it's still ready once it's been copied.
  claim before set_aside(place, _, _) {
    file_details.copy_new returned _
      and (place == to
        or (place == from
          and after file_details.copy_new returned _ { may_go(from, stamp, to) }
          and after io.make_folders returned _ { may_go(from, stamp, to) }))
  }

  // It's only removed if it was then found intact, with the checksum that it had before the copy.
  // The copy is only removed if it was found intact too, and the original is known to be staying.
  claim before io.remove(removed, _) {
    last set_aside(place, aside, expected) returned some(sum)
      and identical(removed, path(aside))
      and last io.rename(_, renamed, _) returned _
      and identical(removed, renamed)
      and ((place == from and expected == stamp and was_read_as(from, sum))
        or (place == to and is_staying(from, to)))
  }

  // The original only goes if, since it was last read, its copy has been seen in place, and nothing
  // has been found to make the one stay or to wait for the other's name.
  claim before io.remove(_, _) {
    last set_aside(place, _, _) returned _
      and (place == to or after checksum returned _ {
        companion_of_hidden(_, from) returned none
          and find_companion(_, to) returned none
          and is_in_place(to, _) returned true
      })
  }

  // So no file loses both its original and its copy.
  claim before io.remove(_, _) { io.remove never returned _ }

  // A file is only said to have moved if it's been put in its new place.
  claim if succeeds and result is :ready {
    io.rename_new returned _ or file_details.copy_new returned _
  }

  io.make_folders(folder_path(made))
  sync_contents(from)
  if find_companion(edit lookout, to) is not none { fail io.error(path(to), :exists) }
  state = readiness(edit lookout, from, stamp)
  if state is not :ready { return state }
  rename_at_once(from, to) catch io.Error { reason: :cross_device, .. } {
    hidden = hiding.place_for(from, tag)
    return move_to_other_disk(edit lookout, Crossing { from, stamp, hidden, to })
  }

  :ready
}

spec fn is_move(source: Path, target: Path, from: Place, to: Place) -> Bool {
  identical(source, path(from)) and identical(target, path(to))
}

spec fn may_go(from: Place, stamp: Stamp, to: Place) -> Bool {
  last readiness(_, from, stamp) returned :ready and last find_companion(_, to) returned none
}

spec fn was_read_as(place: Place, sum: u64) -> Bool {
  any open_original(opened) returned original { opened == place and original.checksum == sum }
}

// It has been seen at its own name, or at the one that it was put back under, since its copy was
// set aside.
spec fn is_staying(from: Place, to: Place) -> Bool {
  last is_still_at(_, home) returned true
    and (home == from or restore(from) returned home)
    and after set_aside(place, _, _) returned _ { place != to or is_still_at returned true }
}

// This takes seconds for a large file that's new, so it comes before the last look. A file that the
// user may not open is moved all the same.
fn sync_contents(place: Place) {
  if stamp_at(place) is none { return }
  io.sync(path(place)) catch io.Error { reason: :denied, .. } {}
}

// Renames a file whose contents have been synced, and only then waits for the disk.
fn rename_at_once(from: Place, to: Place) {
  claim if succeeds {
    after io.rename_new returned _ {
      sync_name(to) returned _ and (from.folder == to.folder or sync_name(from) returned _)
    }
  }

  io.rename_new(path(from), path(to), durable: false)
  tasks.uncanceled(forever, () => {
    sync_name(to)
    if from.folder != to.folder { sync_name(from) }
  })
}

// Makes it durable that this name has come or gone, unless its folder is missing.
pub fn sync_name(place: Place) {
  io.sync_parent(path(place)) catch io.Error { reason: :missing | :not_folder, .. } {}
}

// Gives a file the name of `wish`, and returns where it is now. It gets the first free number if
// that name is taken, or a download has begun to wait for it and would replace the file. A download
// that's written in place may have it back if it `is_resumable`.
fn rename_to_free_name(from: Place, wish: Place, is_resumable: Bool = false) -> Place {
  sync_contents(from)
  var lookout = Lookout.new(), number = 0
  loop {
    number += 1
    place = Place { ..wish, name: names.numbered(wish.name, number) }
    if find_companion(edit lookout, place) is some(name) {
      if not (is_resumable and number == 1 and partial.is_for_file_in_place(name)) { continue }
    }

    rename_at_once(from, place) catch io.Error { reason: :exists, .. } { continue }
    return place
  }
}
