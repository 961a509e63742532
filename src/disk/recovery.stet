// Brings back the files that a crash has left hidden.
part of disk

// Brings back into sight whatever a move that was cut off has left at this place in a watched
// folder.
pub fn bring_back(item: Place) {
  // It leaves the owner's own hidden files alone, and can't replace or remove a file.
  claim if hiding.unmarked(item.name) is none {
    io.rename_new never called and io.remove_folder_if_empty never called
  }

  claim never uses files except [
    files.read,
    io.lock,
    io.sync,
    io.sync_parent,
    io.rename_new,
    io.remove_folder_if_empty,
  ]

  name = hiding.unmarked(item.name) else return

  // A move that's still under way has this lock.
  _lock = lock_folder(item.folder)
  found = io.stat_no_follow(path(item)) else return
  if not name.is_empty() {
    _ = rename_to_free_name(item, Place { ..item, name })
    return
  }

  if found.kind is not :folder { return }
  for inner in list(item.folder.subfolder(item.name)) {
    if not names.is_hidden(inner.place.name) {
      _ = rename_to_free_name(inner.place, Place { ..item, name: inner.place.name })
    }
  }

  _ = io.remove_folder_if_empty(path(item))
}

// Brings back the file of `home`, if a move that was cut off has left it hidden under this tag.
// That needs no listing, and works for a file whose own name is hidden.
pub fn bring_back_to(home: Place, tag: Size) {
  claim before io.rename_new(source, _, _) { identical(source, path(hiding.place_for(home, tag))) }
  claim never uses files except [
    files.read,
    io.lock,
    io.sync,
    io.sync_parent,
    io.rename_new,
    io.remove_folder_if_empty,
  ]

  hidden = hiding.place_for(home, tag)
  item = if hidden.folder == home.folder { path(hidden) } else { folder_path(hidden.folder) }
  if not io.exists(item) { return }
  _lock = lock_folder(home.folder)
  if exists(hidden) { _ = rename_to_free_name(hidden, home) }
  remove_hiding_folder(home, hidden)
}
