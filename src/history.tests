import ./names { Name }
import ./rules { Folder }

fn move_of(name: Name, batch: Int = 0) -> Move {
  Move {
    batch,
    time: Moment.epoch(),
    from: Place { folder: Folder { base: "in" }, name },
    to: Place { folder: Folder { base: "out", below: [name] }, name },
    titles: ["all"],
    likeness: Likeness { size: 1, modified: FileTime.from_seconds(-1, 5) },
  }
}

fn lines_of(moves: [Move]) -> List<u8> {
  moves.map(move => Entry.filing(move).line()).join("").into_bytes()
}

test "a move reads back, whatever bytes its names have" (bytes: List<u8>) {
  name = system.decode_file_name("a\n\"".bytes + bytes.filter(byte => byte is not (0 | '/')))
  lines = lines_of([move_of(name), move_of("b")])
  var history = History.new()
  expect history.read(lines) == lines.size and history.moves == [move_of(name), move_of("b")]
}

test "a last entry that's cut short or garbled doesn't count" {
  first = lines_of([move_of("a")])
  var last = lines_of([move_of("b")])
  at = each(0..last.size)
  if each(false, true) { last.truncate(at) } else { last[at] = 0 }
  var history = History.new()
  expect history.read(first + last) == first.size and history.moves == [move_of("a")]
}

test "damage before the last entry is noticed" {
  var first = lines_of([move_of("a")]), history = History.new()
  first[each(0..first.size)] ^= 1
  expect history.read(first + lines_of([move_of("b"), move_of("c")])) fails Unrecognized {}
}

test "so is a whole entry that this version doesn't know" {
  text = `{"shredding":1}`
  var history = History.new()
  expect history.read("{xxh.xxh64(text).hex(16)} {text}\n") fails Unrecognized {}
}
