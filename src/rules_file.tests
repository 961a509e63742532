import ./samples { sample_file }

const origin = Origin { folder: "conf", home: "/home/ann" }

const every_keyword = """
  # A comment.
  watch ~/Downloads/
  watch /mnt//scans # Another.
  settle 2m

  rule old bills
    move ../My Papers/\{year}/\{1}/
    rename \{2}.\{ext}
    except *-draft.* | old
    in ~/./Downloads
    name bill-*-*.pdf | Bill #* *
    begins %PDF-
    begins-hex ff d8?? | 00
    size > 1kB
    size <= 2 MiB
    age >= 2w
    except bill-?-*
  rule empty
    size = 0
    keep
  """

test "every keyword is read" {
  book = parse(every_keyword, origin)
  expect book.watched.map(base => base.text()) == ["/home/ann/Downloads", "/mnt/scans"]
    and book.settle_time == 2m
  [bills, empty] = book.rules else panic("there are two rules")
  expect bills.title == "old bills" and bills.line == 6 and bills.folders == [book.watched[0]]
  expect bills.patterns.map(pattern => pattern.source) == ["bill-*-*.pdf", "Bill #* *"]
  expect bills.exceptions.map(pattern => pattern.source) == ["*-draft.*", "old", "bill-?-*"]
  expect bills.signatures.map(signature => signature.bytes)
    == [['%', 'P', 'D', 'F', '-'], [0xff, 0xd8, none], [0]]
  expect bills.size == Range { low: 1001, high: 2 << 20 } and bills.age == Range { low: 1_209_600 }
  expect bills.place_for(sample_file("bill-gas-7.pdf"))?.text()
    == "conf/../My Papers/2026/gas/7.pdf"
  expect empty.size == Range { high: 0 } and empty.action is :keep
}

table WrongRule | lines: Str                   | line: Int | reason: Str {
  no_action     | "name a"                     | 2         | "needs `move`"
  unknown       | "keep\nnmae a"               | 4         | "but found nmae"
  no_value      | "move"                       | 3         | "needs a value"
  empty_choice  | "name a |"                   | 3         | "one side"
  slash         | "name a/b"                   | 3         | "can't have a /"
  nul           | "name a\u{0}b"               | 3         | "NUL"
  not_watched   | "in b"                       | 3         | "names conf/b"
  no_operator   | "size 5"                     | 3         | "expected <"
  bad_size      | "size > -5"                  | 3         | "expected a size"
  huge_size     | "size > 9223372036854775807" | 3         | "too large"
  no_unit       | "age > 5"                    | 3         | "expected a time"
  huge_age      | "age > 9223372036854775807w" | 3         | "too large"
  odd_hex       | "begins-hex f ff"            | 3         | "pairs of hex"
  two_moves     | "move a\nmove b"             | 4         | "at most one"
  keep_and_move | "keep\nmove b"               | 4         | "either `keep`"
  move_and_keep | "move b\nkeep"               | 4         | "either `keep`"
  few_wildcards | "name *-* | *\nrename \{2}"  | 4         | "needs a wildcard 2"
  rename_slash  | "rename a/b"                 | 3         | "can't be used as a name"
  climbs        | "move \{year}/.."            | 3         | "can't be used as a name"
  late_watch    | "watch b"                    | 3         | "before the first rule"
  same_title    | "keep\nrule r\nkeep"         | 4         | "already a rule"
}

test "a mistake is reported with its line" {
  wrong = each(WrongRule.all)
  _ = parse("watch a\nrule r\n{wrong.lines}", origin) catch mistake {
    expect mistake.line == wrong.line and mistake.reason.contains(wrong.reason)
    return
  }

  panic("it was accepted")
}

fn mistake_in(lines: Str) -> Mistake {
  _ = parse("watch a\nrule r\n{lines}\nkeep", origin) catch mistake { return mistake }
  panic("it was accepted")
}

test "a mistake in `except` is reported as it is for `name`" {
  value = each("", "a |", "| a", "a || b", "a | b/c")
  for_name = mistake_in("name {value}")
  expect mistake_in("except {value}")
    == Mistake { line: 3, reason: for_name.reason.replace("`name`", "`except`") }
}

test "the message for an unknown line lists `except`" {
  expect mistake_in("exept a").reason
    == "expected in, name, except, size, age, begins, "
      + "begins-hex, move, rename or keep, but found exept"
}

test "a folder has to be watched, and ~ needs a home" {
  expect parse("", origin) fails Mistake { line: 1, .. }
  expect parse("\nwatch ~/a", Origin { folder: ".", home: none }) fails Mistake { line: 2, .. }
}

test "a damaged file is read or refused, and never panics" (position: u16, inserted: Char?) {
  at = Int(position) % every_keyword.size
  middle: Text = if inserted is some(c) { "{c}" } else { "" }
  _ = parse(every_keyword[..at] + middle + every_keyword[at + 1..], origin) catch _ { return }
}

test "a comment may follow a tab" {
  book = parse("watch in\nrule images\nname *.iso\t# too large to move\nkeep", origin)
  expect book.rules[0].matches(sample_file("a.iso", "conf/in"))
}

test "blanks and comments around any line change nothing" {
  blanks = [" ", "\t", " \t", "\t "]
  (before, after) = (each(blanks), each(blanks))
  ending = each("", "#{after}", "#{after}a | b # c")
  padded = every_keyword.lines().map(line => {
    (keyword, value) = line.trim().cut(' ')
    "{before}{keyword}{after}{value else ""}{before}{ending}"
  })

  expect parse(padded.join(each("\n", "\r\n")), origin) == parse(every_keyword, origin)
}

test "any other # is part of its value" {
  value = each("a#b", "a #b", "a\t#b", "a# b", "a #", "#")
  book = parse("watch in\nrule r\nname {value}\nkeep", origin)
  expect book.rules[0].patterns[0].source == value
}
