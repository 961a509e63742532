fn captures(pattern: Str, name: Str) -> List<Text>? {
  Pattern.of(pattern).captures(Spelling.of(name))
}

test "wildcards capture pieces of the name, as they were written" {
  expect captures("invoice-*-*.pdf", "Invoice-Acme-2026-11.PDF") == ["Acme", "2026-11"]
  expect captures("IMG_????-??*", "img_2026-03-01.jpg") == ["2026", "03", "-01.jpg"]
  expect captures("résumé?.*", "RÉSUMÉé.odt") == ["é", "odt"]
  expect captures("*.pdf", "a.pdf.exe") is none
}

test "a pattern with many stars fails quickly" {
  expect captures("*a".repeat(40) + "b", "a".repeat(255)) is none
}

// Tries every way to match, with the shortest runs first. Returns the text of each wildcard.
fn slow_captures(pattern: Str, name: Str) -> List<Text>? {
  if pattern.is_empty() {
    return if name.is_empty() { List<Text>() } else { none }
  }

  if pattern[0] == '*' {
    for size in 0..=name.size {
      if slow_captures(pattern[1..], name[size..]) is some(rest) {
        return [copy name[..size]] + rest
      }
    }

    return none
  }

  marks = pattern.skip(0, "?")
  if marks > 0 {
    if name.size < marks { return none }
    return [copy name[..marks]] + try slow_captures(pattern[marks..], name[marks..])
  }

  if name.is_empty() or name[0].lower_ascii() != pattern[0] { return none }
  slow_captures(pattern[1..], name[1..])
}

fn words_up_to(size: Int, letters: Str) -> List<Text> {
  if size == 0 { return [""] }
  var words: List<Text> = [""]
  for word in words_up_to(size - 1, letters) {
    for letter in letters.chars { words.push("{word}{letter}") }
  }

  words
}

test "every short pattern agrees with a slow model on every short name" {
  names = words_up_to(6, "aB")
  for source in words_up_to(5, "ab*?") {
    pattern = Pattern.of(source)
    for name in names {
      expected = slow_captures(source, name)
      expect pattern.captures(Spelling.of(name)) == expected
      expect pattern.matches(Spelling.of(name)) == (expected is not none)
      if expected is some(texts) { expect pattern.wildcard_count() == texts.size }
    }
  }
}
