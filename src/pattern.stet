// Patterns for file names. `*` stands for any run of characters, `?` for one character, and case
// is ignored.
import unicode

// A letter is kept with its case folded.
pub type Piece = letter(Char) | any_one | any_run

pub type Pattern { pub readonly source: Text, pub readonly pieces: List<Piece> }

// A file name that's been prepared once, to be matched with many patterns.
pub type Spelling { pub readonly text: Text, folded: List<Char> }

pub fn Spelling.of(name: Str) -> Spelling {
  claim result.text == name

  Spelling { text: name, folded: name.char_list().map(c => unicode.fold_char(c)) }
}

pub fn Pattern.of(source: Str) -> Pattern {
  pieces = source.char_list().map(c => match c {
    '*' => Piece.any_run
    '?' => Piece.any_one
    else => Piece.letter(unicode.fold_char(c))
  })

  Pattern { source, pieces }
}

pub fn Pattern.matches(self, name: Spelling) -> Bool { @align(name.folded) is not none }

// Returns the text that each wildcard stands for, or none if the name doesn't match. Each `*` takes
// as little as it can, from left to right, and a run of `?` counts as one wildcard.
pub fn Pattern.captures(self, name: Spelling) -> List<Text>? {
  starts = try @align(name.folded)
  written = name.text.char_list()
  var captures = List<Text>()
  for at in 0..@pieces.size {
    if @pieces[at] is :letter(_) { continue }
    if @begins_wildcard(at) { captures.push("") }
    edit capture = captures[captures.size - 1]
    for c in written[starts[at]..starts[at + 1]] { capture.push_char(c) }
  }

  captures
}

pub fn Pattern.wildcard_count(self) -> Int {
  var count = 0
  for at in 0..@pieces.size {
    if @begins_wildcard(at) { count += 1 }
  }

  count
}

fn Pattern.begins_wildcard(self, at: Size) -> Bool {
  match @pieces[at] {
    :letter(_) => false
    :any_one => at == 0 or @pieces[at - 1] is not :any_one
    :any_run => true
  }
}

// Returns where each piece starts in the name, and then the name's size. After a mismatch only the
// latest `*` has to grow, so the time is at most the pattern's length times the name's.
fn Pattern.align(self, name: [Char]) -> List<Int>? {
  var starts = List<Int>(), at = 0
  var latest_run: Int? = none
  loop {
    starts.push(at)
    next = starts.size - 1
    if next == @pieces.size {
      if at == name.size { return starts }
    } else if @pieces[next] is :any_run {
      latest_run = next
      continue
    } else if at < name.size and @pieces[next].accepts(name[at]) {
      at += 1
      continue
    }

    run = try latest_run
    if at == name.size { return none }
    at = starts[run + 1] + 1
    starts.truncate(run + 1)
  }
}

pub fn Piece.accepts(self, folded: Char) -> Bool {
  match self {
    :letter(letter) => letter == folded
    :any_one | :any_run => true
  }
}
