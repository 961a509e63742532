// Paths, and the folders and places that are made of them. Nothing here touches the disk.
import ./names { Name }

// The owner wrote `base`, while the names below it may come from a download.
pub data Folder { base: Text, below: List<Name> = [] }
pub data Place { folder: Folder, name: Name }

pub fn Folder.text(self) -> Text {
  var path = copy @base
  for name in @below { path = joined(path, name) }
  path
}

// Splits off the last name as it's spelled. Returns none if there's no more to split.
pub fn Folder.parent_and_name(self) -> (Folder, Text)? {
  var parent = copy self
  if parent.below.pop() is some(name) { return (parent, name) }
  if @base is "." | "/" { return none }
  (base, name) = split_last(@base)
  (Folder { base }, name)
}

pub fn Folder.subfolder(self, name: Name) -> Folder { Folder { ..self, below: @below + [name] } }

pub fn Place.text(self) -> Text { joined(@folder.text(), @name) }

pub fn joined(folder: Str, name: Str) -> Text {
  match folder {
    "." => name
    "/" => "/{name}"
    else => "{folder}/{name}"
  }
}

// Splits a path into its folder and its last name.
pub fn split_last(path: Str) -> (Text, Text) {
  (before, some(name)) = path.cut_last('/') else return (".", path)
  (if before.is_empty() { "/" } else { before }, name)
}

// Returns a path that starts at `folder`, unless it's absolute, in its one spelling.
pub fn path_from(folder: Str, path: Str) -> Text {
  whole: Text = if path.starts_with("/") { path } else { "{folder}/{path}" }
  inner = whole.split('/').filter(part => part != "" and part != ".").join("/")
  if whole.starts_with("/") { "/{inner}" } else if inner.is_empty() { "." } else { inner }
}

// Returns what `path_from` would have added to `folder` to give `path`.
pub fn path_below(folder: Str, path: Str) -> Text? {
  if path == folder { return "." }
  if folder == "." { return path }
  copy (try path.strip_prefix(joined(folder, "")))
}

// Spells a portable place as `parse` would, for a rules file that's in `folder`.
pub fn located(folder: Str, place: Place) -> Place {
  claim result.name == place.name and result.folder.below == place.folder.below

  Place { ..place, folder: Folder { ..place.folder, base: path_from(folder, place.folder.base) } }
}
