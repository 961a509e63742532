import ./samples { sample_file }

const any_file = Rule { title: "any", line: 1 }

test "the first rule that matches wins, even if a later one is more exact" {
  rules = [
    Rule { ..any_file, patterns: [Pattern.of("*.jpg"), Pattern.of("*.pdf")] },
    Rule { ..any_file, patterns: [Pattern.of("bill.*")] },
  ]
  expect winner(rules, sample_file("bill.pdf")) == 0
  expect winner(rules, sample_file("bill.txt")) == 1
  expect winner(rules, sample_file("song.ogg")) is none
}

test "a file has to pass every test" {
  rule = Rule {
    ..any_file,
    folders: [Base { path: "in" }],
    patterns: [Pattern.of("a*")],
    size: Range { low: 2, high: 4 },
    age: Range { high: 60 },
    signatures: [Signature { bytes: ['x', none, 'z'] }],
  }

  expect rule.failed_test(sample_file("a", contents: "xyz!", age: 60)) is none
  expect rule.failed_test(sample_file("a", "desk", "xyz")) == :folder
  expect rule.failed_test(sample_file("b", contents: "xyz")) == :name
  expect rule.failed_test(sample_file("a", contents: "xyz!!")) == :size
  expect rule.failed_test(sample_file("a", contents: "xyz", age: 61)) == :age
  expect rule.failed_test(sample_file("a", contents: each("xy", "xyy"))) == :opening
}

test "exceptions are tried straight after the name, and a later rule gets what they leave out" {
  rule = Rule {
    ..any_file,
    folders: [Base { path: "in" }],
    patterns: [Pattern.of("a*")],
    exceptions: [Pattern.of("*.iso"), Pattern.of("?é")],
    size: Range { high: 0 },
  }

  expect rule.failed_test(sample_file("a.iso", "desk")) == :folder
  expect rule.failed_test(sample_file("b.iso")) == :name
  expect rule.failed_test(sample_file(each("a.ISO", "aÉ"), contents: "x")) == :exception
  expect rule.failed_test(sample_file("a.iso.txt", contents: "x")) == :size
  expect winner([rule, any_file], sample_file("a.iso")) == 1
  expect winner([rule, any_file], sample_file("a.txt")) == 0
}

test "a file that can't be read is still left out by its name" {
  rule = Rule { ..any_file, exceptions: [Pattern.of("a")], signatures: [Signature { bytes: [0] }] }
  expect winner([rule, any_file], File { ..sample_file("a"), opening: none }) == 1
}

test "a destination is filled from the first pattern that matches" {
  destination = Destination {
    folder: FolderTemplate { base: Base { path: "docs" }, below: [Template.parse(`{year}`, 1)] },
    name: Template.parse(`{1}.{ext}`, 1),
  }

  patterns = ["bill-*.pdf", "*.pdf"].map(source => Pattern.of(source))
  rule = Rule { ..any_file, patterns, action: :move(destination) }
  expect rule.place_for(sample_file("bill-gas.pdf"))?.text() == "docs/2026/gas.pdf"
  expect rule.place_for(sample_file("memo.pdf"))?.text() == "docs/2026/memo.pdf"
  expect any_file.place_for(sample_file("memo.pdf")) is none
}
