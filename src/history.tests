import ./samples { sample_move }

fn lines_of(moves: [Move]) -> List<u8> {
  moves.map(move => Entry.filing(move).line()).join("").into_bytes()
}

test "a move reads back, whatever bytes its names have" (bytes: List<u8>) {
  name = system.decode_file_name("a\n\"".bytes + bytes.filter(byte => byte is not (0 | '/')))
  lines = lines_of([sample_move(name), sample_move("b")])
  var history = History.new()
  expect history.read(lines) == lines.size
    and history.moves == [sample_move(name), sample_move("b")]
}

test "a last entry that's cut short or garbled doesn't count" {
  first = lines_of([sample_move("a")])
  var last = lines_of([sample_move("b")])
  at = each(0..last.size)
  if each(false, true) { last.truncate(at) } else { last[at] = 0 }
  var history = History.new()
  expect history.read(first + last) == first.size and history.moves == [sample_move("a")]
}

test "damage before the last entry is noticed" {
  var first = lines_of([sample_move("a")]), history = History.new()
  first[each(0..first.size)] ^= 1
  expect history.read(first + lines_of([sample_move("b"), sample_move("c")])) fails Unrecognized {}
}

test "a whole entry that this version doesn't know is refused" {
  text = `{"shredding":1}`
  var history = History.new()
  expect history.read("{xxh.xxh64(text).hex(16)} {text}\n") fails Unrecognized {}
}

fn history_of(batches: [Int]) -> History {
  var history = History.new()
  for batch in batches { history.add(:filing(sample_move("a", batch))) }
  history
}

expect history_of([]).newest_batch().is_empty()
expect history_of([5, 7, 6, 7]).newest_batch() == [2, 4]
expect history_of([0; 9]).chosen(["7-9", "4", "8", "2-2"]) == [2, 4, 7, 8, 9]

test "a word that isn't a number or a range is named" {
  word =
    each("", "x", "-1", "1-", "+1", "2-1", "1-2-3", "1.0", "1,2", " 1", "1-99999999999999999999")
  expect history_of([0; 3]).chosen(["1", word]) fails BadChoice.malformed(word)
}

test "a number that isn't on record is named" {
  (word, number) = each(("0", "0"), ("4", "4"), ("0-2", "0"), ("2-999999999999", "999999999999"))
  expect history_of([0; 3]).chosen(["1", word]) fails BadChoice.unrecorded(number)
}
