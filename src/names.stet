// The parts of a file's name, and the numbers that tell namesakes apart.
import system

// Linux's limit on one name.
pub const max_bytes = 255

// One name in a folder. It can't lead to any other folder.
pub type Name = Text where is_name(it)

pub fn is_name(text: Str) -> Bool {
  not text.is_empty() and text != "." and text != ".." and not text.has('/') and not text.has(0)
}

pub fn is_too_long(name: Str) -> Bool { system.raw_name_bytes(name).size > max_bytes }

pub fn is_hidden(name: Str) -> Bool { name.starts_with(".") }

// Splits a name before its extension's dot. The second part is empty if there's no extension, and
// includes the `.tar` of a compressed archive.
pub fn split_extension(name: Str) -> (Str, Str) {
  dot = name.find_last('.') else return (name, "")
  if dot == 0 or dot == name.size - 1 { return (name, "") }
  is_archive = dot > ".tar".size and name[..dot].lower_ascii().ends_with(".tar")
  start = if is_archive { dot - ".tar".size } else { dot }
  (name[..start], name[start..])
}

// Returns the name for the file that comes `number`th of those called `name`, such as "a (2).pdf".
// A name that has no room for the number is shortened.
pub fn numbered(name: Name, number: Int) -> Name {
  if number == 1 { return name }
  (stem, extension) = split_extension(name)
  mark = " ({number})"
  shortened(stem, mark + extension) else shortened(name, mark) else panic("a number fits in a name")
}

// Returns whether `name` is what `numbered` makes of `plain`, for some number above 1.
pub fn is_numbered(name: Str, plain: Name) -> Bool {
  name.split('(').any(part => {
    part.cut(')').0.to_int() is some(number) and number > 1 and numbered(plain, number) == name
  })
}

// Joins the two, with as much of `start` as fits. Returns none if none of it does.
fn shortened(start: Str, end: Str) -> Text? {
  var kept = copy start
  while not kept.is_empty() {
    if not is_too_long(kept + end) { return kept + end }
    _ = kept.pop()
  }

  none
}
