// What the record of moves holds, and what it adds up to. Nothing here touches the disk.
import json { Json }
import system { FileTime }
import xxh
import ./disk { Stamp }
import ./names { Name }

// A place as the record keeps it. A relative `base` starts at the record's own folder, so that it
// means the same from any current folder, and by any link to the rules. `Record.to_recorded` makes
// one, and `Record.to_place` says where it is now.
pub data RecordedPlace { folder: RecordedFolder, name: Name }
pub data RecordedFolder { base: Text, below: List<Name> = [] }

// What a file is known by once it's been moved. An inode wouldn't survive a copy or a remount.
pub data Likeness { size: Int, modified: FileTime }

pub fn Likeness.of(stamp: Stamp) -> Likeness {
  Likeness { size: stamp.size, modified: stamp.modified }
}

// The moves of one `run`, or of one look by `watch`, have the same `batch`.
pub data Move {
  batch: Int,
  time: Moment,
  from: RecordedPlace,
  to: RecordedPlace,
  titles: List<Text>,
  likeness: Likeness,
}

// The file of this move goes to `back`, and is held there. If that's on another disk, the file
// hides under `tag` once it's been copied.
pub data Undo { number: Int, back: RecordedPlace, tag: Size }

// `filing` and `undoing` are written before the file is moved.
pub type Entry =
  | filing(Move)
  | rounded(FileTime)  // the time that the newest move's disk gave its file
  | undoing(Undo)
  | ended(tag: Size, Ending)
  | released(List<Undo>)

// How an undo ended. If it was cut off, a later command says what it found.
pub type Ending = done | found_back | found_unmoved

pub Entry is Json { is_saved = true }

// Move number 1 is the first of `moves`.
pub type History {
  pub readonly moves: List<Move> = [],
  pub readonly undone: Set<Int> = Set(),
  // The undos that haven't ended, by their tags.
  pub readonly begun: Map<Size, Undo> = Map(),
  // Those that were found back. Their other disk may have been away, with a file still hidden on
  // it.
  pub readonly cut_off: List<Undo> = [],
  // The undos that haven't been released, by the names that they gave. Their files may have gone.
  holds: Map<Text, List<Undo>> = Map(),
}

pub fn History.new() -> History { History {} }

pub fn History.add(edit self, take entry: Entry) {
  // No move is dropped or renumbered, and none stops being undone.
  claim @moves.size == (old @moves).size + if entry is :filing(_) { 1 } else { 0 }
  claim every at, move in old @moves { (@moves[at].from, @moves[at].to) == (move.from, move.to) }
  claim every number in old @undone { @undone.has(number) }

  // A hold begins with its undo. It only ends if it's released, or its file is found not to have
  // left.
  claim if succeeds and entry is :undoing(undo) { @is_holding(undo) }
  claim every undo: Undo {
    if (old self).is_holding(undo) and not @is_holding(undo) {
      (entry is :released(undos) and undos.has(undo))
        or (entry is :ended(tag, :found_unmoved) and (old @begun).get(tag) == undo)
    }
  }

  match take entry {
    :filing(move) => @moves.push(move)
    :rounded(modified) => {
      edit newest = @moves.last() else fail Unrecognized {}
      newest.likeness.modified = modified
    }
    :undoing(undo) => {
      if not @has(undo.number) { fail Unrecognized {} }
      @holds.get_or_insert(undo.back.name, []).push(undo)
      @begun[undo.tag] = undo
    }
    :ended(tag, ending) => {
      undo = @begun.swap_remove(tag) else fail Unrecognized {}
      if ending is :found_unmoved { return @end_hold(undo) }
      @undone.add(undo.number)
      if ending is :found_back { @cut_off.push(undo) }
    }
    :released(undos) => for undo in undos { @end_hold(undo) }
  }
}

spec fn History.is_holding(self, undo: Undo) -> Bool {
  @holds.get(undo.back.name) is some(named) and named.has(undo)
}

fn History.end_hold(edit self, undo: Undo) {
  if edit @holds.get(undo.back.name) is some(named) { named.retain(other => other != undo) }
}

// Returns the holds on a file with this name and likeness, in any folder.
pub fn History.holds_on(self, name: Str, likeness: Likeness) -> List<Undo> {
  named = @holds.get(name) else return []
  named.filter(undo => @moves[undo.number - 1].likeness == likeness)
}

// Returns every hold, with the oldest move's first.
pub fn History.all_holds(self) -> List<Undo> {
  @holds.values().flat_map(named => named).sorted_by(undo => undo.number)
}

fn History.has(self, number: Int) -> Bool { 1 <= number <= @moves.size }

// Returns the numbers of the newest move and the rest of its batch, oldest first. Another command's
// moves may be among them.
pub fn History.newest_batch(self) -> List<Int> {
  newest = @moves.last() else return []
  var numbers = List<Int>()
  for at, move in @moves {
    if move.batch == newest.batch { numbers.push(at + 1) }
  }

  numbers
}

pub type BadChoice = malformed(Text) | unrecorded(Text)

// Returns the numbers that words such as `4` and `7-9` choose, oldest first.
pub fn History.chosen(self, words: [Text]) -> List<Int> {
  var numbers = Set<Int>()
  for word in words {
    (start, end) = word.cut('-')
    (some(low), some(high)) = (start.parse_digits(10), (end else start).parse_digits(10))
      else fail BadChoice.malformed(word)
    if low > high { fail BadChoice.malformed(word) }
    if not @has(low) { fail BadChoice.unrecorded(start) }
    if not @has(high) { fail BadChoice.unrecorded(end else start) }
    for number in low..=high { numbers.add(number) }
  }

  numbers.keys().sorted()
}

// A record is this line, and then a line for each entry: a checksum, a space and the entry's JSON.
pub const header = "filer's record of moves, version 1\n"
const checksum_digits = 16

pub fn Entry.line(self) -> Text {
  text = json.encode(self)
  "{xxh.xxh64(text).hex(checksum_digits)} {text}\n"
}

// Returns the JSON of a line that was written whole.
fn checked(line: [u8]) -> [u8]? {
  (digits, rest) = line.cut(' ')
  text = try rest
  if digits == xxh.xxh64(text).hex(checksum_digits).bytes { text } else { none }
}

pub data Unrecognized {}

// Adds the entries in these lines, and returns how many bytes they take. A crash can leave part of
// a last entry, which doesn't count. Damage anywhere else could hide a move, so that's a failure.
pub fn History.read(edit self, lines: [u8]) -> Size {
  var end: Size = 0
  while lines[end..].find('\n') is some(size) and checked(lines[end..end + size]) is some(text) {
    @add(json.decode_saved<Entry>(text) catch _ { fail Unrecognized {} })
    end += size + 1
  }

  if lines[end..].cut('\n').1 is some(later) {
    if later.split('\n').any(line => checked(line) is not none) { fail Unrecognized {} }
  }

  end
}
