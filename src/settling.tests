import system { FileTime }

const epoch = FileTime.from_seconds(0)
const first = Stamp { device: 1, inode: 1, size: 1, modified: epoch, changed: epoch }

fn only(stamp: Stamp) -> Map<Text, Stamp> { Map.of_pairs([("a", stamp)]) }

test "a file is due once it has stayed the same, and starts over if it changes or goes" {
  start = Clock.monotonic()
  var settling = Settling.new()
  settling.observe(only(first), start + 5s)
  settling.observe(only(first), start + 8s)
  expect not settling.is_due("a", first, start + 4s) and settling.is_due("a", first, start + 5s)

  second = each(
    Stamp { ..first, device: 2 },
    Stamp { ..first, inode: 2 },
    Stamp { ..first, size: 2 },
    Stamp { ..first, modified: FileTime.from_nanos(1) },
    Stamp { ..first, changed: FileTime.from_nanos(1) },
  )

  expect not settling.is_due("a", second, start + 1h)
  settling.observe(only(second), start + 9s)
  expect not settling.is_due("a", second, start + 8s) and settling.is_due("a", second, start + 9s)

  settling.observe(Map(), start + 10s)
  expect not settling.is_due("a", second, start + 1h)
  settling.observe(only(second), start + 11s)
  expect not settling.is_due("a", second, start + 10s)
}
