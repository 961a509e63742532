// Makes up the names that give a pattern its best chance against its rivals.
//
// A character that no pattern mentions can only be matched by a wildcard. So if some name matches
// the pattern and misses certain rivals, it still misses them once the pattern's wildcards are
// filled with that character. That leaves only the length of each `*` to choose, and lengths that
// leave every rival in the same position are as good as each other.
import unicode
import ./pattern { Pattern, Piece }

// The names that rivals can tell apart may multiply with each `*`. This many take a fraction of a
// second to make.
const max_names = 50_000

pub data TooManyNames {}

// The pieces of all the rivals, with none after each rival's last.
type Rivals { pieces: List<Piece?> }

// The start of a name for each set of positions that the rivals can be in after reading it.
type Starts = Map<List<Int>, Text>

// Returns names that match `pattern`. For any other name that does, one of these matches no rival
// that the other doesn't.
pub fn generic_names(pattern: Pattern, rival_patterns: [Pattern]) -> List<Text> {
  claim if succeeds { result.size <= max_names }

  var rivals = Rivals { pieces: [] }, positions = List<Int>()
  for rival in rival_patterns { rivals.reach(rivals.add(rival), edit positions) }

  filler = unused_char(pattern, rivals)
  var starts: Starts = Map.of_pairs([(positions, "")])
  for piece in pattern.pieces {
    starts = match piece {
      :letter(letter) => rivals.extended(starts, letter)
      :any_one => rivals.extended(starts, filler)
      :any_run => rivals.extended_by_run(starts, filler)
    }

    if starts.size > max_names { fail TooManyNames {} }
  }

  starts.values()
}

fn unused_char(pattern: Pattern, rivals: Rivals) -> Char {
  var code = u32('x')
  loop {
    if Char.of(code) is some(c) and unicode.is_letter(c) and unicode.fold_char(c) == c {
      if not pattern.pieces.has(:letter(c)) and not rivals.pieces.has(some(:letter(c))) { return c }
    }

    code += 1
  }
}

// Returns the position of the rival's first piece.
fn Rivals.add(edit self, rival: Pattern) -> Int {
  first = @pieces.size
  for piece in rival.pieces { @pieces.push(piece) }
  @pieces.push(none)
  first
}

// Adds a position, and those after it that are reached by leaving a `*` empty.
fn Rivals.reach(self, position: Int, edit positions: List<Int>) {
  var at = position
  positions.push(at)
  while @pieces[at] is some(:any_run) {
    at += 1
    positions.push(at)
  }
}

fn Rivals.after(self, positions: [Int], c: Char) -> List<Int> {
  var next = List<Int>()
  for at in positions {
    piece = @pieces[at] else continue
    if piece.accepts(c) {
      @reach(if piece is :any_run { at } else { at + 1 }, edit next)
    }
  }

  next.sort()
  next.dedup()
  next
}

fn Rivals.extended(self, starts: Starts, c: Char) -> Starts {
  var longer: Starts = Map()
  for positions, start in starts { _ = longer.get_or_insert(@after(positions, c), "{start}{c}") }
  longer
}

// Stops early if there are too many.
fn Rivals.extended_by_run(self, starts: Starts, filler: Char) -> Starts {
  var all = copy starts, newest = copy starts
  while not newest.is_empty() and all.size <= max_names {
    newest = @extended(newest, filler)
    newest.retain((positions, _) => not all.has(positions))
    for positions, start in newest { all[positions] = start }
  }

  all
}
