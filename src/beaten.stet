// Finds the rules that earlier ones always beat, alone or between them.
//
// For each rule, this makes up the few files that give it its best chance, and asks the real rules
// who wins them. If the rule wins none of those, it can't win any file.
//
// The names to try can multiply with each pattern that they have to dodge. So a pattern is only
// heeded once it has taken one of the files, and the search ends when no new one has.
import time
import ./generic_names { TooManyNames, generic_names }
import ./partial
import ./pattern { Pattern, Spelling }
import ./rules { File, Range, Rule, Signature }
import ./rules_file { RuleBook }

pub type Verdict =
  | wins(File)             // an example
  | beaten_by(List<Size>)  // the positions of earlier rules that take all of its files
  | matches_nothing
  | undecided  // there are too many names to try

pub fn judge(book: RuleBook, position: Size) -> Verdict {
  rule = book.rules[position]
  earlier = book.rules[..position]
  folders = if rule.folders.is_empty() { book.watched } else { rule.folders }
  openings = best_openings(rule, earlier)
  var heeded = List<Pattern>()
  loop {
    count_before = heeded.size
    names = best_names(rule, heeded) catch TooManyNames(_) { return :undecided }
    var winners = Set<Size>()
    for name in names {
      for folder in folders {
        for file in best_files(rule, earlier, blank_file(folder, name), openings) {
          winner = rules.winner(earlier, file) else return :wins(file)
          winners.add(winner)
          taker = earlier[winner].patterns.first_where(pattern => pattern.matches(file.name))
          if taker is some(pattern) { heeded.push_unique(pattern) }
        }
      }
    }

    if winners.is_empty() { return :matches_nothing }
    if heeded.size == count_before { return :beaten_by(winners.keys().sorted()) }
  }
}

fn blank_file(folder: Str, name: Str) -> File {
  date = time.date(Moment.epoch())
  File { folder, name: Spelling.of(name), size: 0, age: 0, date, opening: [] }
}

fn best_names(rule: Rule, heeded: [Pattern]) -> List<Text> {
  // No rule sees an empty, hidden or unfinished name, so those are rivals too.
  unseen = (["", ".*"] + partial.endings.map(ending => "*{ending}")).map(text => Pattern.of(text))
  rivals = unseen + heeded
  patterns: List<Pattern> = if rule.patterns.is_empty() { [Pattern.of("*")] } else { rule.patterns }
  var made = 0
  patterns
    .flat_map(pattern => generic_names(pattern, [], rivals, edit made))
    .filter(name => not unseen.any(pattern => pattern.matches(Spelling.of(name))))
}

// Returns the rule's signatures, filled out to the length that any of these rules looks at.
fn best_openings(rule: Rule, earlier: [Rule]) -> List<List<u8>> {
  rivals = earlier.flat_map(rival => rival.signatures)
  size = max(rules.opening_size(earlier), rules.opening_size([rule]))
  own: List<Signature> = if rule.signatures.is_empty() {
    [Signature { bytes: [] }]
  } else {
    rule.signatures
  }

  own.flat_map(signature => {
    var openings: List<List<u8>> = [[]]
    for at in 0..size {
      fixed = if at < signature.bytes.size { signature.bytes[at] } else { none }
      for index in 0..openings.size {
        start = openings[index]
        choices: List<u8> = if fixed is some(byte) { [byte] } else { best_bytes(start, rivals) }
        others = choices[1..].map(byte => start + [byte])
        openings[index].push(choices[0])  // A long opening isn't copied for each of its bytes.
        openings.append(others)
      }
    }

    openings
  })
}

// Returns a byte that no rival expects after `start`, or else all of them.
fn best_bytes(start: [u8], rivals: [Signature]) -> List<u8> {
  at = start.size
  expected = Set.of(rivals.filter_map(rival => {
    byte = try (try rival.bytes.get(at))
    if Signature { bytes: rival.bytes[..at] }.matches(start) { byte } else { none }
  }))

  all_bytes = List.filled_by(256, n => u8(n))
  if all_bytes.first_where(byte => not expected.has(byte)) is some(byte) {
    [byte]
  } else {
    all_bytes
  }
}

// Gives the blank file each opening, size and age that's worth trying, and that the rule matches.
fn best_files(rule: Rule, earlier: [Rule], blank: File, openings: [List<u8>]) -> List<File> {
  rivals = earlier.filter(rival => rival.passes(:folder, blank) and rival.passes(:name, blank))
  shortest = rule.signatures.map(signature => signature.bytes.size)
  sizes = Set.of(escapes(rule.size, rivals.map(rival => rival.size)) + shortest)
  ages = Set.of(escapes(rule.age, rivals.map(rival => rival.age)))
  var files = List<File>()
  for opening in openings {
    for size in sizes {
      for age in ages {
        file = File { ..blank, size, age, opening: opening.first_items(size) }
        if rule.matches(file) { files.push(file) }
      }
    }
  }

  files
}

// The least number in `own` that's outside some of the rivals is its own first, or is just past the
// end of one of theirs.
fn escapes(own: Range, rivals: [Range]) -> List<Int> {
  ([own.low] + rivals.filter_map(rival => rival.high.checked_add(1))).filter(n => own.has(n))
}
