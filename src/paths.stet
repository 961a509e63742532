// Paths, and the folders and places that are made of them. Nothing here touches the disk.
//
// Each `text()` is a path from the current folder, which is how it's both printed and opened.
import ./names { Name }

// A folder as the owner wrote it. `path` starts at `start`, which is the rules file's folder if the
// rules gave a relative path. The two are kept apart, since `start` depends on how the rules file's
// path was typed, and neither the record nor the meaning of the rules may.
pub data Base { start: Text = ".", path: Text }

// The names below `base` may come from a download.
pub data Folder { base: Base, below: List<Name> = [] }
pub data Place { folder: Folder, name: Name }

// Both have to be in their one spelling, as `path_from` gives it.
pub fn Base.of(start: Str, take path: Text) -> Base {
  Base { start: if path.starts_with("/") { "." } else { start }, path }
}

pub fn Base.text(self) -> Text {
  if @path == "." { @start } else { joined(@start, @path) }
}

// Returns the folder at a path from the current folder.
pub fn Folder.at(take path: Text) -> Folder { Folder { base: Base { path } } }

// Returns the folder as if the owner had written all of it.
pub fn Folder.as_base(self) -> Base {
  var base = copy @base
  for name in @below { base.path = joined(base.path, name) }
  base
}

pub fn Folder.text(self) -> Text {
  var path = @base.text()
  for name in @below { path = joined(path, name) }
  path
}

// Splits off the last name as it's spelled. Returns none if there's no more to split.
pub fn Folder.parent_and_name(self) -> (Folder, Text)? {
  var parent = copy self
  if parent.below.pop() is some(name) { return (parent, name) }
  path = @base.text()
  if path is "." | "/" { return none }
  (above, name) = split_last(path)
  (Folder.at(above), name)
}

pub fn Folder.subfolder(self, name: Name) -> Folder { Folder { ..self, below: @below + [name] } }

pub fn Place.text(self) -> Text { joined(@folder.text(), @name) }

pub fn joined(folder: Str, name: Str) -> Text {
  match folder {
    "." => name
    "/" => "/{name}"
    else => "{folder}/{name}"
  }
}

// Splits a path into its folder and its last name.
pub fn split_last(path: Str) -> (Text, Text) {
  (before, some(name)) = path.cut_last('/') else return (".", path)
  (if before.is_empty() { "/" } else { before }, name)
}

// Returns a path that starts at `folder`, unless it's absolute, in its one spelling.
pub fn path_from(folder: Str, path: Str) -> Text {
  whole: Text = if path.starts_with("/") { path } else { "{folder}/{path}" }
  inner = whole.split('/').filter(part => part != "" and part != ".").join("/")
  if whole.starts_with("/") { "/{inner}" } else if inner.is_empty() { "." } else { inner }
}

// Returns what `path_from` would have added to `folder` to give `path`.
pub fn path_below(folder: Str, path: Str) -> Text? {
  if path == folder { return "." }
  if folder == "." { return path }
  copy (try path.strip_prefix(joined(folder, "")))
}
