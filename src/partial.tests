test "each ending marks a download as unfinished, and as the companion of its file" {
  listed = ".part .partial .filepart .crdownload .opdownload .download .aria2 .ytdl .!qB .!ut"
    + " .lftp-pget-status .crswap"
  expect endings.join(" ") == listed  // as README.md has them
  name = "a.zip" + each(endings)
  expect is_unfinished(name) and is_unfinished(name.upper_ascii())
  expect companions(["a.zip", name, "b.zip"]) == Map.of_pairs([("a.zip", name)])
}

test "a companion may have a tag in the middle of its name" {
  found = companions(["src.Xk3_9fQz.tar.gz.part", "talk.f137.mp4.part"])
  expect found.has("src.tar.gz") and found.has("talk.mp4")
  expect not found.has("src.zip") and not found.has("talk.f137") and not found.has("f137.mp4")
  expect not companions(["a.zip.part", "a.1 (copy).part"]).has("a")
}

// Firefox puts eight characters of URL-safe base64 after a name's first part.
test "a tagged download makes its file stay, whatever that's called" (name: Text, drawn: [u8; 8]) {
  digits = "ABCDEFGHIJKLMNOPQRSTUVWXYZabcdefghijklmnopqrstuvwxyz0123456789-_"
  tag = drawn.map(byte => digits[byte % 64]).utf8_lossy()
  dot = name.find_or_end('.')
  expect companions(["{name[..dot]}.{tag}{name[dot..]}.part"]).has(name)
}

test "a numbered swap file makes its file stay, whatever that's called" (name: Text, number: u64) {
  digits = "{number}".repeat(each(1, 3))
  swap = "{name}.{digits}.{each("crswap", "CRSWAP")}"
  expect companions([swap]).has(name) and companions([swap]).has("{name}.{digits}")
  expect not companions(["{name}.x.{each("+", "-", " ", "\u{661}")}{digits}.crswap"])
    .has("{name}.x")
}

test "an ending only counts at the end" {
  name = each("part", "a.part.txt", "a.party", "counterpart")
  expect not is_unfinished(name) and companions([name]).is_empty()
}

// Returns whether `companion` is `name` and an ending, with at most one more part inside it. That
// part may come last if it's a swap file's number.
fn is_companion(companion: [Str], name: [Str]) -> Bool {
  if companion.last() is not some("part" | "PART" | "crswap" | "CrSwap") { return false }
  finished = companion[..companion.size - 1]
  if finished == name { return true }
  is_swap = companion.last() is some("crswap" | "CrSwap")
  if is_swap and ["0", "19"].any(number => finished == name + [number]) { return true }
  finished.size == name.size + 1 and List.filled_by(name.size - 1, at => at + 1).any(tag => {
    finished[..tag] == name[..tag] and finished[tag + 1..] == name[tag..]
  })
}

test "every short name is a companion of just the names that a slow model says" {
  words: List<Str> =
    each(["a", "", "part", "PART"], ["a", "0", "part", "crswap"], ["", "19", "1x", "CrSwap"])

  var all: List<List<Str>> = [[]]
  for _ in 0..4 {
    all = [List<Str>()] + all.flat_map(parts => words.map(part => parts + [part]))
  }

  for companion in all[1..] {
    found = companions([companion.join(".")])
    for name in all[1..] {
      expect found.has(name.join(".")) == is_companion(companion, name)
    }
  }
}
