// Finds the rules that earlier ones always beat, alone or between them.
//
// For each rule, this makes up the few files that give it its best chance, and asks the real rules
// who wins them. If the rule wins none of those, it can't win any file.
//
// The names to try can multiply with each pattern that they have to dodge. So a pattern is only
// heeded once it has taken one of the files, and the search ends when no new one has. The rule's
// own exceptions are dodged in the same way.
//
// A name can also get past an earlier rule by matching one of that rule's exceptions. So each
// exception of a rule that has taken a file is a lead, whose names are searched in their turn.
import time
import ./generic_names { TooManyNames, generic_names, max_names }
import ./partial
import ./paths { Base }
import ./pattern { Pattern, Spelling }
import ./rules { File, Range, Rule, Signature }
import ./rules_file { RuleBook }

pub type Verdict =
  | wins(File)             // an example
  | beaten_by(List<Size>)  // the positions of earlier rules that take all of its files
  | matches_nothing
  | undecided  // there are too many names to try

// The names that match one of a rule's own patterns, and all of some exceptions of earlier rules.
data Lead { own: Pattern, needed: List<Pattern> = [] }

// What has been found out about one rule so far.
data Search {
  winners: Set<Size> = Set(),
  leads: List<Lead> = [],  // still to be followed, from the last one back
  known_leads: Set<(Text, List<Text>)> = Set(),
  names_made: Int = 0,
}

pub fn judge(book: RuleBook, position: Size) -> Verdict {
  rule = book.rules[position]
  openings = best_openings(rule, book.rules[..position])
  patterns: List<Pattern> = if rule.patterns.is_empty() { [Pattern.of("*")] } else { rule.patterns }
  var search = Search {}, leads = patterns.map(own => Lead { own })
  loop {
    found = search.find_example(book, position, leads, openings) catch TooManyNames(_) {
      return :undecided
    }

    if found is some(example) { return :wins(example) }
    leads = [search.leads.pop() else break]
    if search.names_made > max_names { return :undecided }
  }

  if search.winners.is_empty() { return :matches_nothing }
  :beaten_by(search.winners.keys().sorted())
}

// Given a file that a rule wins, returns the newest one that it's found to win.
pub fn newest_example(book: RuleBook, position: Size, example: File) -> File {
  if example.age == book.rules[position].age.low { return example }
  var narrowed = copy book
  narrowed.rules[position].age.high = example.age - 1
  :wins(newer) = judge(narrowed, position) else return example
  newest_example(book, position, newer)
}

// Returns a file that the rule wins, or else notes who takes these leads' files and what they leave
// out.
fn Search.find_example(
  edit self,
  book: RuleBook,
  position: Size,
  leads: [Lead],
  openings: [List<u8>],
) -> File? {
  rule = book.rules[position]
  earlier = book.rules[..position]
  folders = if rule.folders.is_empty() { book.watched } else { rule.folders }
  var heeded = List<Pattern>()
  loop {
    count_before = heeded.size
    names = leads.map(lead => best_names(lead, heeded, edit @names_made))
    var takings = Set<(Size, Size)>()  // the positions of a lead, and of a rule that took its file
    for lead_at, lead_names in names {
      for name in lead_names {
        heed(edit heeded, rule.exceptions, name)
        for folder in folders {
          for file in best_files(rule, earlier, blank_file(folder, name), openings) {
            winner = rules.winner(earlier, file) else return file
            takings.add((lead_at, winner))
            heed(edit heeded, earlier[winner].patterns, name)
          }
        }
      }
    }

    if heeded.size > count_before { continue }
    for (lead_at, winner) in takings {
      @winners.add(winner)
      for exception in earlier[winner].exceptions { @add_lead(leads[lead_at], exception) }
    }

    return none
  }
}

// Needing the same exceptions in another order gives the same names.
fn Search.add_lead(edit self, from: Lead, exception: Pattern) {
  needed = from.needed + [exception]
  key = (from.own.source, needed.map(pattern => pattern.source).sorted())
  if @known_leads.has(key) { return }
  @known_leads.add(key)
  @leads.push(Lead { ..from, needed })
}

fn heed(edit heeded: List<Pattern>, patterns: [Pattern], name: Spelling) {
  if patterns.first_where(pattern => pattern.matches(name)) is some(taker) {
    heeded.push_unique(taker)
  }
}

// No rule tests a file's date, so any will do here.
fn blank_file(folder: Base, name: Spelling) -> File {
  date = time.date(Moment.epoch())
  File { folder, name, size: 0, age: 0, date, opening: [] }
}

fn best_names(lead: Lead, heeded: [Pattern], edit made: Int) -> List<Spelling> {
  // No rule sees an empty, hidden or unfinished name, so those are rivals too.
  unseen = (["", ".*"] + partial.endings.map(ending => "*{ending}")).map(text => Pattern.of(text))
  generic_names(lead.own, lead.needed, unseen + heeded, edit made)
    .map(name => Spelling.of(name))
    .filter(name => not unseen.any(pattern => pattern.matches(name)))
}

// Returns the rule's signatures, filled out to the length that any of these rules looks at.
fn best_openings(rule: Rule, earlier: [Rule]) -> List<List<u8>> {
  rivals = earlier.flat_map(rival => rival.signatures)
  size = max(rules.opening_size(earlier), rules.opening_size([rule]))
  own: List<Signature> = if rule.signatures.is_empty() {
    [Signature { bytes: [] }]
  } else {
    rule.signatures
  }

  own.flat_map(signature => {
    var openings: List<List<u8>> = [[]]
    for at in 0..size {
      fixed = if at < signature.bytes.size { signature.bytes[at] } else { none }
      for index in 0..openings.size {
        start = openings[index]
        choices: List<u8> = if fixed is some(byte) { [byte] } else { best_bytes(start, rivals) }
        others = choices[1..].map(byte => start + [byte])
        openings[index].push(choices[0])  // A long opening isn't copied for each of its bytes.
        openings.append(others)
      }
    }

    openings
  })
}

// Returns a byte that no rival expects after `start`, or else all of them.
fn best_bytes(start: [u8], rivals: [Signature]) -> List<u8> {
  at = start.size
  expected = Set.of(rivals.filter_map(rival => {
    byte = try (try rival.bytes.get(at))
    if Signature { bytes: rival.bytes[..at] }.matches(start) { byte } else { none }
  }))

  all_bytes = List.filled_by(256, n => u8(n))
  if all_bytes.first_where(byte => not expected.has(byte)) is some(byte) {
    [byte]
  } else {
    all_bytes
  }
}

// Gives the blank file each opening, size and age that's worth trying, and that the rule matches.
fn best_files(rule: Rule, earlier: [Rule], blank: File, openings: [List<u8>]) -> List<File> {
  rivals = earlier.filter(rival => {
    rival.passes(:folder, blank) and rival.passes(:name, blank) and rival.passes(:exception, blank)
  })

  shortest = rule.signatures.map(signature => signature.bytes.size)
  sizes = Set.of(escapes(rule.size, rivals.map(rival => rival.size)) + shortest)
  ages = Set.of(escapes(rule.age, rivals.map(rival => rival.age)))
  var files = List<File>()
  for opening in openings {
    for size in sizes {
      for age in ages {
        file = File { ..blank, size, age, opening: opening.first_items(size) }
        if rule.matches(file) { files.push(file) }
      }
    }
  }

  files
}

// The least number in `own` that's outside some of the rivals is its own first, or is just past the
// end of one of theirs.
fn escapes(own: Range, rivals: [Range]) -> List<Int> {
  ([own.low] + rivals.filter_map(rival => rival.high.checked_add(1))).filter(n => own.has(n))
}
