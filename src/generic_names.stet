// Makes up the names that give a pattern its best chance against its rivals.
//
// A character that no pattern mentions can only be matched by a wildcard. So if some name matches
// the pattern and misses certain rivals, it still misses them once the pattern's wildcards are
// filled with that character. That leaves only the length of each `*` to choose, and lengths that
// leave every rival in the same position are as good as each other.
//
// A name may have to match other patterns too. Then the same goes for each character that all of
// them take by a wildcard, and the others are letters that one of them asks for.
import unicode
import ./pattern { Pattern, Piece }

// The names that rivals can tell apart may multiply with each `*`. This many take a fraction of a
// second to make.
pub const max_names = 50_000

pub data TooManyNames {}

// The pieces of all the rivals and the needed patterns, with none after each one's last.
type Rivals { pieces: List<Piece?> }

// Where the start of a name leads: every position that the rivals can be in, and one position that
// has been chosen in each needed pattern.
data Progress { rivals: List<Int>, needed: List<Int> }

// One start of a name for each place that it can lead to.
type Starts = Map<Progress, Text>

// Returns names that match `pattern` and all of `needed`. For any other name that does, one of
// these matches no rival that the other doesn't. `made` counts the names that were begun on the
// way.
pub fn generic_names(
  pattern: Pattern,
  needed: [Pattern],
  rival_patterns: [Pattern],
  edit made: Int,
) -> List<Text> {
  claim if succeeds { result.size <= max_names }

  var rivals = Rivals { pieces: [] }, first = Progress { rivals: [], needed: [] }
  for rival in rival_patterns { rivals.reach(rivals.add(rival), edit first.rivals) }
  for other in needed { first.needed.push(rivals.add(other)) }

  filler = unused_char(pattern, rivals)
  var starts: Starts = Map.of_pairs([(first, "")])
  for piece in pattern.pieces {
    starts = match piece {
      :letter(letter) => rivals.extended(starts, letter, filler)
      :any_one => rivals.extended(starts, none, filler)
      :any_run => rivals.extended_by_run(starts, filler)
    }

    if starts.size > max_names { fail TooManyNames {} }
    made += starts.size
  }

  starts.retain((progress, _) => progress.needed.all(at => rivals.can_end(at)))
  starts.values()
}

fn unused_char(pattern: Pattern, rivals: Rivals) -> Char {
  var code = u32('x')
  loop {
    if Char.of(code) is some(c) and unicode.is_letter(c) and unicode.fold_char(c) == c {
      if not pattern.pieces.has(:letter(c)) and not rivals.pieces.has(some(:letter(c))) { return c }
    }

    code += 1
  }
}

// Returns the position of the rival's first piece.
fn Rivals.add(edit self, rival: Pattern) -> Int {
  first = @pieces.size
  for piece in rival.pieces { @pieces.push(piece) }
  @pieces.push(none)
  first
}

// Adds a position, and those after it that are reached by leaving a `*` empty.
fn Rivals.reach(self, position: Int, edit positions: List<Int>) {
  var at = position
  positions.push(at)
  while @pieces[at] is some(:any_run) {
    at += 1
    positions.push(at)
  }
}

fn Rivals.after(self, positions: [Int], c: Char) -> List<Int> {
  var next = List<Int>()
  for at in positions {
    piece = @pieces[at] else continue
    if piece.accepts(c) {
      @reach(if piece is :any_run { at } else { at + 1 }, edit next)
    }
  }

  next.sort()
  next.dedup()
  next
}

fn Rivals.can_end(self, position: Int) -> Bool {
  var reached = List<Int>()
  @reach(position, edit reached)
  reached.any(at => @pieces[at] is none)
}

// Returns each way for all the needed patterns to take one more character: the letter that it has
// to be, if any, and their positions after it.
fn Rivals.ways_on(self, needed: [Int], letter: Char?) -> List<(Char?, List<Int>)> {
  var ways: List<(Char?, List<Int>)> = [(letter, [])]
  for position in needed {
    var reached = List<Int>()
    @reach(position, edit reached)
    ways = ways.flat_map(((asked, before)) => reached.filter_map(at => {
      match try @pieces[at] {
        :any_run if @pieces[at + 1] is some(:any_run) => none  // the last of them can take it all
        :any_run => (asked, before + [at])
        :any_one => (asked, before + [at + 1])
        :letter(c) if asked is none or asked == c => (some(c), before + [at + 1])
        :letter(_) => none
      }
    }))
  }

  ways
}

// Adds `letter` to each start, or any character that's worth trying if it's none.
fn Rivals.extended(self, starts: Starts, letter: Char?, filler: Char) -> Starts {
  var longer: Starts = Map()
  for progress, start in starts {
    for (asked, needed) in @ways_on(progress.needed, letter) {
      c = asked else filler
      _ = longer.get_or_insert(
        Progress { rivals: @after(progress.rivals, c), needed },
        "{start}{c}",
      )
    }
  }

  longer
}

// Stops early if there are too many.
fn Rivals.extended_by_run(self, starts: Starts, filler: Char) -> Starts {
  var all = copy starts, newest = copy starts
  while not newest.is_empty() and all.size <= max_names {
    newest = @extended(newest, none, filler)
    newest.retain((progress, _) => not all.has(progress))
    for progress, start in newest { all[progress] = start }
  }

  all
}
