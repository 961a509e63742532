import ./samples { sample_file }

// Judges the last of some rules. Each is written as its tests, with semicolons between them.
fn last_verdict(tests: [Str]) -> Verdict {
  var text = "watch a\nwatch b\n"
  for at, lines in tests { text.add("rule {at}\n{lines.replace(";", "\n")}\nkeep\n") }
  judge(rules_file.parse(text, rules_file.Origin { folder: ".", home: none }), tests.size - 1)
}

test "a wider rule beats a narrower one that comes after it" {
  expect last_verdict(["name *.PDF", "name bill-*.pdf; age > 3d"]) == :beaten_by([0])
  expect last_verdict(["begins %PDF", "begins %PDF-1.7"]) == :beaten_by([0])
  expect last_verdict(["size >= 4", "begins %PDF"]) == :beaten_by([0])
  expect last_verdict(["name bill-*.pdf", "name *.pdf"]) is :wins(_)
}

test "several rules may beat one between them" {
  expect last_verdict(["name *.jpg", "name *.txt", "name *.png", "name *.png | *.jpg"])
    == :beaten_by([0, 2])
  expect last_verdict(["size < 1MB", "size >= 1MB", "name *.iso"]) == :beaten_by([0, 1])
  expect last_verdict(["in a", "in b; age < 1d", "age >= 1d", ""]) == :beaten_by([0, 1, 2])
  expect last_verdict(["name a", "name a?*", "name a*"]) == :beaten_by([0, 1])
}

test "a gap of one byte is enough to win" {
  expect last_verdict(["size < 1MB", "size > 1MB", ""]) is :wins(File { size: 1_000_000, .. })
}

test "every first byte has to be taken before a signature is beaten" {
  all = List.filled_by(256, n => n.hex(2))
  expect last_verdict(["begins-hex {all.join("|")}", "size > 0"]) == :beaten_by([0])
  expect last_verdict(["begins-hex {all[..255].join("|")}", "size > 0"]) is :wins(_)
}

test "a rule may contradict itself, or ask for files that are always left alone" {
  tests = each("size > 5; size < 3", "begins abc; size < 3", "name *.part | .*", "age < 0s")
  expect last_verdict([tests]) == :matches_nothing
}

test "a long pattern that takes none of a rule's files doesn't hold up its verdict" {
  hashed = "name *-{"?".repeat(each(16, 32, 64))}{each("", "*", ".*", ".pdf")}"
  fields = "name {"*-".repeat(each(1..=8))}*.pdf"
  expect last_verdict([hashed, fields]) is :wins(_)
  expect last_verdict([hashed, "name *.pdf", fields]) is :beaten_by(_)
}

test "a rule with too many names to try isn't called beaten" {
  hashed = "*-{"?".repeat(64)}.*"
  expect last_verdict(["name {hashed}", "name *-*-*-*-*-*-{hashed}"]) == :undecided
}

test "a rule may win just the names that earlier ones leave out" {
  papers = "name *.pdf; except *statement*"
  later = each("name *.pdf", "name *statement*.pdf", "name bank-*.pdf")
  expect last_verdict([papers, later]) is :wins(_)
  expect last_verdict([papers, "except *.iso | bank*", "name *.pdf"]) is :wins(_)
  expect last_verdict([papers, "name *statement*; size > 0", "name *.pdf"]) is :wins(_)
  expect last_verdict(["except a*", "except *b", "except ???", ""]) is :wins(_)
}

test "a rule is beaten if it can't have the names that are left out, or another takes them" {
  papers = "name *.pdf; except *statement*"
  expect last_verdict([papers, each(papers, "name ????.pdf")]) == :beaten_by([0])
  expect last_verdict([papers, "name *STATE*", "name *.pdf"]) == :beaten_by([0, 1])
  expect last_verdict(["except *.iso", "except *.img", ""]) == :beaten_by([0, 1])
  expect last_verdict(["except *.part | .*", ""]) == :beaten_by([0])
}

test "a rule's own exceptions may leave it some names, or none" {
  expect last_verdict(["except x* | ? | ??"]) is :wins(_)
  expect last_verdict([each("except *", "name *.pdf; except *.P?F", "except ? | ??*")])
    == :matches_nothing
  expect last_verdict(["name a?*", "name a*; except a"]) == :beaten_by([0])
}

// Returns an `except` line with twenty words that no other `tag` has.
fn many_exceptions(tag: Int) -> Text {
  "except {List.filled_by(20, n => "*word{tag}-{n}x*").join(" | ")}"
}

test "long lists of exceptions don't hold up a verdict" {
  papers = List.filled_by(4, tag => "name *.pdf; {many_exceptions(tag)}")
  expect last_verdict([papers[0], papers[1], papers[2], papers[3], "name *.pdf"]) is :wins(_)
  expect last_verdict([papers[0], "name *.pdf", "name *.pdf"]) == :beaten_by([0, 1])
}

test "a rule with too many exceptions to try isn't called beaten" {
  papers = List.filled_by(4, tag => "name *.pdf; {many_exceptions(tag)}")
  expect last_verdict([papers[0], papers[1], papers[2], papers[3], "name *word0*", "name *.pdf"])
    == :undecided
}

// The rules below come from a world that's small enough for every file in it to be tried.
type Symbol = a | b | one | run
type Byte = zero | one | wild
type Bound = u8 where it <= 2
type Symbols = List<Symbol> where 1 <= it.size <= 3
type Bytes = List<Byte> where 1 <= it.size <= 2

const folder_a = Base { path: "a" }
const folder_b = Base { path: "b" }

data Sketch {
  only_in_a: Bool,
  name: Symbols?,
  other_name: Symbols?,
  opening: Bytes?,
  least_size: Bound?,
  greatest_size: Bound?,
  is_old: Bool?,
}

fn patterns_of(choices: [Symbols?]) -> List<Pattern> {
  choices.filter_map(symbols => symbols).map(symbols => {
    Pattern.of(symbols.map(symbol => ["a", "b", "?", "*"][Int(symbol)]).join(""))
  })
}

fn Sketch.rule(self) -> Rule {
  var rule = Rule { title: "r", line: 1, patterns: patterns_of([@name, @other_name]) }
  if @only_in_a { rule.folders.push(folder_a) }
  if @opening is some(bytes) {
    rule.signatures.push(Signature {
      bytes: bytes.map(b => if b is :wild { none } else { u8(Int(b)) }),
    })
  }

  if @least_size is some(low) { rule.size.low = low }
  if @greatest_size is some(high) { rule.size.high = high }
  if @is_old is some(is_old) {
    rule.age = if is_old { Range { low: 1 } } else { Range { high: 0 } }
  }

  rule
}

fn words(letters: [u8], longest: Int) -> List<List<u8>> {
  if longest == 0 { return [[]] }
  [List<u8>()]
    + words(letters, longest - 1).flat_map(word => letters.map(letter => word + [letter]))
}

test "a rule is called beaten only if it wins no file, and otherwise its example is real" (
  sketches: [Sketch; 4],
) {
  expect_right_verdicts(sketches.map(sketch => sketch.rule()))
}

test "a rule with exceptions is called beaten only if it wins no file, or has a real example" (
  sketches: [(Sketch, Symbols?); 4],
) {
  expect_right_verdicts(sketches.map(((sketch, exception)) => {
    Rule { ..sketch.rule(), exceptions: patterns_of([exception]) }
  }))
}

fn expect_right_verdicts(all: [Rule]) {
  book = RuleBook { watched: [folder_a, folder_b], rules: all }
  verdicts = List.filled_by(all.size, position => judge(book, position))
  for position, verdict in verdicts {
    expect verdict is not :undecided
    if verdict is :wins(example) {
      expect rules.winner(book.rules, example) == position and not example.name.text.is_empty()
      opening = example.opening else panic("an example can be read")
      expect opening.size <= example.size
      expect opening.size >= min(example.size, rules.opening_size(book.rules[..=position]))
    }
  }

  all_contents = words([0, 1, 2], 2) + [[0, 0, 0], [0, 1, 0], [1, 0, 0], [1, 1, 0], [2, 2, 2]]
  for name in words("abc", 4)[1..] {
    var file = sample_file(name.utf8_lossy())
    for contents in all_contents {
      for (folder, age) in [(folder_a, 0), (folder_a, 1), (folder_b, 0), (folder_b, 1)] {
        file = File { ..file, folder, age, size: contents.size, opening: contents }
        for position, verdict in verdicts {
          if not book.rules[position].matches(file) { continue }
          expect verdict is not :matches_nothing
          if verdict is :beaten_by(winners) {
            expect winners.any(winner => winner < position and book.rules[winner].matches(file))
          }
        }
      }
    }
  }
}

test "every pair of short patterns is judged exactly against a third" {
  sources = words("a?*", 3)[1..].map(word => word.utf8_lossy())
  names = words("ab", 7)[1..].map(word => Spelling.of(word.utf8_lossy()))
  matched = sources.map(source => names.map(name => Pattern.of(source).matches(name)))
  for own in 0..sources.size {
    for first in 0..sources.size {
      for second in first..sources.size by 3 {
        can_win = List
          .filled_by(names.size, at => at)
          .any(at => matched[own][at] and not matched[first][at] and not matched[second][at])
        verdict = last_verdict(["name {sources[first]} | {sources[second]}", "name {sources[own]}"])
        expect (verdict is :wins(_)) == can_win
      }
    }
  }
}

// Here only names matter, and every rule has an exception, so that a win may need several at once.
test "rules with exceptions are judged exactly" (sketches: [(Symbols?, Symbols, Symbols?); 4]) {
  all = sketches.map(((name, exception, other)) => Rule {
    title: "r",
    line: 1,
    patterns: patterns_of([name]),
    exceptions: patterns_of([exception, other]),
  })

  book = RuleBook { watched: [folder_a], rules: all }
  files = words("abc", 6)[1..].map(name => sample_file(name.utf8_lossy()))
  for position, rule in all {
    matched = files.filter(file => rule.matches(file))
    match judge(book, position) {
      :wins(example) => expect rules.winner(all, example) == position
      :beaten_by(named) => {
        expect matched.all(file => named.any(at => at < position and all[at].matches(file)))
      }
      :matches_nothing => expect matched.is_empty()
      :undecided => panic("there are few names")
    }
  }
}
