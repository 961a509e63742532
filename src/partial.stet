// Recognizes downloads that haven't finished, by their names.

// What browsers and download tools add to the name of a file that they're still fetching, or of
// the note of progress that they keep beside it.
pub const endings: List<Text> = [
  ".part",
  ".partial",
  ".filepart",
  ".crdownload",
  ".opdownload",
  ".download",
  ".aria2",
  ".ytdl",
  ".!qB",
  ".!ut",
  ".lftp-pget-status",
  ".crswap",
]

pub fn is_unfinished(name: Str) -> Bool { finished_name(name) is not none }

// Returns whether this companion's download is written under its final name. Any other is renamed
// to that when it's finished.
pub fn is_for_file_in_place(companion: Str) -> Bool {
  [".aria2", ".lftp-pget-status"].any(ending => companion.lower_ascii().ends_with(ending))
}

fn finished_name(name: Str) -> Str? {
  dot = try name.find_last('.')
  if endings.any(ending => name[dot..].equals_no_case_ascii(ending)) { name[..dot] } else { none }
}

// Returns the names that an unfinished download may end up with. Firefox and yt-dlp put a tag in
// the middle, so that a.Xk3_9fQz.zip.part becomes a.zip. Chrome numbers a swap file whose name is
// taken, so that a.txt.1.crswap becomes a.txt.
pub fn awaited_names(name: Str) -> List<Text> {
  finished = finished_name(name) else return []
  var awaited: List<Text> = [finished]
  parts = finished.split('.').list()
  for tag in 1..parts.size - 1 { awaited.push((parts[..tag] + parts[tag + 1..]).join(".")) }
  if parts.size == 2 and is_firefox_tag(parts[1]) { awaited.push(parts[0]) }
  if finished.cut_last('.') is (saved, some(last)) and is_number(last) {
    if name[finished.size..].equals_no_case_ascii(".crswap") { awaited.push(saved) }
  }

  awaited
}

fn is_number(part: Str) -> Bool { not part.is_empty() and part.bytes.all(c => c.is_digit()) }

// If a name has no extension, its tag comes last, and only its shape tells it from one.
fn is_firefox_tag(part: Str) -> Bool {
  part.size == 8 and part.bytes.all(c => c.is_letter() or c.is_digit() or c is '-' | '_')
}

// Given all the names in a folder, returns the companion of each name that has one.
pub fn companions(listing: [Text]) -> Map<Text, Text> {
  claim every name in listing {
    every awaited in awaited_names(name) { result.has(awaited) }
  }

  var found = Map<Text, Text>()
  for name in listing {
    for awaited in awaited_names(name) { found[awaited] = name }
  }

  found
}

// axel notes a download's progress under the file's name and .st, but finished files can end so
// too. So such a name only counts beside a regular file with exactly the rest of it, and it never
// keeps a name free. These are all of the ending's cases, so that they can be asked for by name.
pub const st_endings: List<Text> = [".st", ".ST", ".St", ".sT"]

// Returns the name of the download that this would be axel's .st file for.
pub fn st_subject(name: Str) -> Str? {
  dot = try name.find_last('.')
  if st_endings.has(name[dot..]) { name[..dot] } else { none }
}

// Given all the names in a folder, returns the .st file that a regular file of each name would
// have.
pub fn st_files(listing: [Text]) -> Map<Text, Text> {
  claim every name in listing {
    if st_subject(name) is some(subject) { result.has(subject) }
  }

  var found = Map<Text, Text>()
  for name in listing {
    if st_subject(name) is some(subject) { found[subject] = name }
  }

  found
}
