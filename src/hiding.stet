// The hidden names that an original has at the end of a move to another disk. Each holds the file's
// own name, so that a later run can bring it back with no other record.
import system
import ./names
import ./paths { Place }

// A mark is this, a tag of hex digits, and a dash.
const prefix = ".filer-moving-"
const tag_size = 16

// The most that a name may have on eCryptfs. Other disks allow more.
const max_marked_bytes = 143

// Returns where the file at `home` hides: under a mark and its own name, or if that's too long, in
// a folder that's named by the mark. A full disk has no room for a folder, so that's a last resort.
pub fn place_for(home: Place, tag: Size) -> Place {
  mark = "{prefix}{tag.hex(tag_size)}-"
  name = mark + home.name
  if system.raw_name_bytes(name).size <= max_marked_bytes { return Place { ..home, name } }
  Place { ..home, folder: home.folder.subfolder(mark) }
}

// Returns the name that follows the mark, which is empty for a folder. Returns none if this isn't a
// name that `place_for` could have made.
pub fn unmarked(name: Str) -> Str? {
  (tag, after) = (try name.strip_prefix(prefix)).cut('-')
  rest = try after
  is_tag = tag.size == tag_size and tag.bytes.all(c => c is '0'..='9' | 'a'..='f')
  if is_tag and not names.is_hidden(rest) { rest } else { none }
}
