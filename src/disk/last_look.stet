// The look for companions, writers and changes that comes just before a file is moved.
part of disk

// How a file stands now, compared with when it was stamped.
pub type Readiness = ready | blocked(Obstacle)
pub type Obstacle = gone | changed | stays(Stay)

pub fn readiness(edit lookout: Lookout, place: Place, stamp: Stamp) -> Readiness {
  claim if succeeds and result is :ready {
    is_st_file(place) returned false
      and find_companion(_, place) returned none
      and find_st_file(place) returned none
      and is_being_written(place) returned false
      and last file_details.metadata(asked, false) returned some(found)
      and identical(asked, path(place))
      and stamp_of(found) == stamp
  }

  if is_st_file(place) { return :blocked(:stays(:unfinished)) }
  if find_companion(edit lookout, place) is some(name) { return :blocked(:stays(:companion(name))) }
  if find_st_file(place) is some(name) { return :blocked(:stays(:companion(name))) }
  if is_being_written(place) { return :blocked(:stays(:being_written)) }
  found = file_details.metadata(path(place), follow: false) else return :blocked(:gone)
  if stamp_of(found) == stamp { :ready } else { :blocked(:changed) }
}

// Finds every companion that a listing shows, and then asks for the plainest ones by name, since a
// folder may be unreadable, or on a disk that ignores case.
pub fn find_companion(edit lookout: Lookout, place: Place) -> Text? {
  claim if succeeds and result is none {
    any Lookout.companion(_, listed, name) returned none {
      identical(listed, folder_path(place.folder)) and name == place.name
    }
  }

  folder = folder_path(place.folder)
  if lookout.companion(folder, place.name) is some(name) { return name }
  for ending in partial.endings {
    name = place.name + ending
    if not names.is_too_long(name) and io.exists(path_in(folder, name)) { return name }
  }

  none
}

// Returns axel's .st file for the file at `place`. That makes a file stay, but doesn't take a name.
fn find_st_file(place: Place) -> Text? {
  for ending in partial.st_endings {
    name = place.name + ending
    if not names.is_too_long(name) and is_listed(Place { ..place, name }) { return name }
  }

  none
}

// Returns whether this is axel's .st file for a regular file beside it.
fn is_st_file(place: Place) -> Bool {
  name = partial.st_subject(place.name) else return false
  if not names.is_name(name) { return false }
  subject = Place { ..place, name }
  stamp_at(subject) is not none and is_listed(subject)
}

// Returns whether there's exactly this name, even on a disk that ignores case.
fn is_listed(place: Place) -> Bool {
  exists(place) and io.list_names(folder_path(place.folder)).has(place.name)
}

// Linux can only tell for the user's own files on a local disk. Any other is left to settle.
pub fn is_being_written(place: Place) -> Bool {
  claim if succeeds {
    last io.is_open_for_writing(asked) returned answer
      and identical(asked, path(place))
      and result == (answer == true)
  }

  io.is_open_for_writing(path(place)) == true
}
