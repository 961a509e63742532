import system { FileTime }

fn of_size(size: Int) -> Map<Text, Stamp> {
  time = FileTime.from_seconds(0)
  Map.of_pairs([("a", Stamp { device: 1, inode: 1, size, modified: time, changed: time })])
}

test "a file is due once it has stayed the same, and starts over if it changes or goes" {
  start = Clock.monotonic()
  var settling = Settling.new()
  settling.observe(of_size(1), start + 5s)
  settling.observe(of_size(1), start + 8s)
  expect not settling.is_due("a", start + 4s) and settling.is_due("a", start + 5s)

  settling.observe(of_size(2), start + 9s)
  expect not settling.is_due("a", start + 8s) and settling.is_due("a", start + 9s)

  settling.observe(Map(), start + 10s)
  expect not settling.is_due("a", start + 1h)
  settling.observe(of_size(2), start + 11s)
  expect not settling.is_due("a", start + 10s)
}
