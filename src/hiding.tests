import ./names { Name }
import ./paths { Folder }

test "a hiding place is out of sight, fits, and gives back the file's name" (
  start: Name,
  padding: u8,
  tag: Size,
) {
  home = Place { folder: Folder.at("in"), name: start + "x".repeat(padding) }
  if names.is_hidden(home.name) or names.is_too_long(home.name) { return }  // It's never moved.
  place = place_for(home, tag)
  expect place.folder.base == home.folder.base and not names.is_too_long(place.name)
  match place.folder.below {
    [] => expect names.is_hidden(place.name) and unmarked(place.name) == home.name
    [folder] =>
      expect names.is_hidden(folder) and unmarked(folder) == "" and place.name == home.name
    else => panic("it's at most one folder down")
  }
}

test "a name that only looks like a hiding place isn't one" {
  name = each(
    ".filer-moving-",
    ".filer-moving-a.txt",
    ".filer-moving-0123456789abcde-a.txt",
    ".filer-moving-0123456789abcdeg-a.txt",
    ".filer-moving-0123456789abcdef",
    ".filer-moving-0123456789abcdef-.profile",
    "filer-moving-0123456789abcdef-a.txt",
  )

  expect unmarked(name) is none
}
