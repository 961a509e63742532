// Reads the rules file. Each line is a keyword and then its value, which needs no quotes.
import codec
import settings
import ./names
import ./paths { Base, path_from }
import ./pattern { Pattern }
import ./rules { Destination, FolderTemplate, Range, Rule, Signature }
import ./template { InvalidTemplate, Template }

pub data RuleBook {
  watched: List<Base> = [],
  aliases: List<Text> = [],  // as in Origin
  settle_time: Duration = 5s,
  rules: List<Rule> = [],
}

// Where paths start: `folder` for a relative one, and `home` for one that begins with ~. `aliases`
// are those of `full_folders` that lead to `folder`.
pub data Origin { folder: Text, home: Text?, aliases: List<Text> = [] }

pub data Mistake { line: Int, reason: Text }

// A mistake that hasn't been given its line number yet.
data Invalid { reason: Text }

type Line { number: Int, keyword: Str, value: Str }

pub fn parse(text: Str, origin: Origin) -> RuleBook {
  var book = RuleBook { aliases: origin.aliases }
  sections = split_at_rules(significant_lines(text))
  for line in sections[0] {
    book.set(line, origin) catch Invalid(e) { fail Mistake { line: line.number, reason: e.reason } }
  }

  if book.watched.is_empty() {
    fail Mistake { line: 1, reason: "name a folder before the rules, as in `watch ~/Downloads`" }
  }

  for section in sections[1..] {
    rule = parse_rule(section, book, origin)
    if book.rules.any(earlier => earlier.title == rule.title) {
      fail Mistake { line: rule.line, reason: "there's already a rule called {rule.title}" }
    }

    book.rules.push(rule)
  }

  book
}

// Returns every folder that the rules' full paths name or pass through. Returns nothing if there's
// no relative path to compare them with, so that no folder is looked at needlessly.
pub fn full_folders(text: Str, home: Text?) -> List<Text> {
  origin = Origin { folder: ".", home }
  written = significant_lines(text)
    .filter(line => line.keyword is "watch" | "in" | "move")
    .filter_map(line => some(origin.resolve(line.value).path) catch _ { none })
  if written.all(path => path.starts_with("/")) { return [] }

  var folders = Set<Text>()
  for path in written.filter(path => path.starts_with("/")) {
    var folder = copy path
    folders.add(folder)
    while folder != "/" {
      folder = paths.split_last(folder).0
      folders.add(folder)
    }
  }

  folders.keys()
}

// Returns the watched folder that this one names, without looking at the disk. A relative path and
// a full one name the same folder if some way to type the rules file's own path would spell them
// alike.
pub fn RuleBook.watched_as(self, written: Base) -> Base? {
  for folder in @watched {
    is_alike =
      @aliases.any(alias => path_from(alias, folder.path) == path_from(alias, written.path))
    if folder.path == written.path or is_alike { return folder }
  }

  none
}

// A comment is a line that begins with #, or the rest of a line after a # that stands alone.
fn significant_lines(text: Str) -> List<Line> {
  var lines = List<Line>()
  for index, whole in text.trim_prefix("\u{feff}").lines() {
    line = without_comment(whole).trim()
    if line.is_empty() or line.starts_with("#") { continue }
    if line.has(0) {
      fail Mistake { line: index + 1, reason: "a line can't have a NUL in it" }
    }

    gap = line.find_in(ascii_set(" \t")) else line.size
    lines.push(Line { number: index + 1, keyword: line[..gap], value: line[gap..].trim() })
  }

  lines
}

fn without_comment(line: Str) -> Str {
  line[..line.replace("\t", " ").find_bytes(" # ") else line.size]
}

// Returns the lines that come before the first rule, and then the lines of each rule.
fn split_at_rules(lines: [Line]) -> List<List<Line>> {
  var sections: List<List<Line>> = [[]]
  for line in lines {
    if line.keyword == "rule" { sections.push([]) }
    sections[sections.size - 1].push(line)
  }

  sections
}

fn RuleBook.set(edit self, line: Line, origin: Origin) {
  match line.keyword {
    "watch" => {
      folder = origin.resolve(line.needed_value())
      if @watched_as(folder) is none { @watched.push(folder) }
    }
    "settle" => @settle_time = Duration.from_seconds(parse_seconds(line.needed_value()))
    else => fail Invalid { reason: "expected watch, settle or rule, but found {line.keyword}" }
  }
}

fn parse_rule(lines: [Line], book: RuleBook, origin: Origin) -> Rule {
  var rule = Rule { title: lines[0].value, line: lines[0].number }
  if rule.title.is_empty() {
    fail Mistake { line: rule.line, reason: "`rule` needs a title" }
  }

  // The actions go last, since their templates refer to the patterns.
  var has_action = false
  for line in lines[1..].sorted_by(line => line.is_action()) {
    {
      if line.is_action() {
        add_action(edit rule, line, has_action, origin)
        has_action = true
      } else {
        add_test(edit rule, line, book, origin)
      }
    } catch e {
      reason = match e {
        Invalid(invalid) => invalid.reason
        InvalidTemplate(invalid) => invalid.reason
      }

      fail Mistake { line: line.number, reason }
    }
  }

  if not has_action {
    fail Mistake { line: rule.line, reason: "this rule needs `move`, `rename` or `keep`" }
  }

  rule
}

fn add_test(edit rule: Rule, line: Line, book: RuleBook, origin: Origin) {
  match line.keyword {
    "in" => {
      folder = origin.resolve(line.needed_value())
      watched = book.watched_as(folder)
        else fail Invalid { reason: "no `watch` line names {folder.text()}" }
      rule.folders.push(watched)
    }
    "name" => rule.patterns.append(line.patterns())
    "except" => rule.exceptions.append(line.patterns())
    "begins" => for choice in line.choices() {
      rule.signatures.push(Signature { bytes: choice.bytes.map(byte => some(byte)) })
    }
    "begins-hex" => for choice in line.choices() { rule.signatures.push(parse_hex(choice)) }
    "size" => narrow(edit rule.size, line.value, parse_bytes)
    "age" => narrow(edit rule.age, line.value, parse_seconds)
    "watch" | "settle" => fail Invalid { reason: "`{line.keyword}` goes before the first rule" }
    else => fail Invalid {
      reason: "expected in, name, except, size, age, begins, begins-hex, move, rename or keep, "
        + "but found {line.keyword}",
    }
  }
}

fn add_action(edit rule: Rule, line: Line, has_action: Bool, origin: Origin) {
  conflict = Invalid { reason: "a rule has either `keep`, or at most one `move` and one `rename`" }
  if has_action and (line.keyword == "keep" or rule.action is :keep) { fail conflict }
  if line.keyword == "keep" {
    if not line.value.is_empty() { fail Invalid { reason: "nothing goes after `keep`" } }
    return
  }

  wildcards = rule.patterns.map(pattern => pattern.wildcard_count()).min() else 0
  var destination = if rule.action is :move(so_far) { so_far } else { Destination {} }
  if line.keyword == "move" {
    if destination.folder is not none { fail conflict }
    destination.folder = parse_folder(line.needed_value(), wildcards, origin)
  } else {
    if destination.name is not none { fail conflict }
    destination.name = parse_name(line.needed_value(), wildcards)
  }

  rule.action = :move(destination)
}

// The base is every folder before the first one that has a field in it.
fn parse_folder(source: Str, wildcards: Int, origin: Origin) -> FolderTemplate {
  fixed = source.cut('{').0
  base_size = if fixed == source {
    source.size
  } else {
    fixed.find_last('/').map(at => at + 1) else 0
  }

  parts = source[base_size..].split('/').filter(part => not part.is_empty())
  FolderTemplate {
    base: origin.resolve(source[..base_size]),
    below: parts.map(part => parse_name(part, wildcards)),
  }
}

fn parse_name(source: Str, wildcards: Int) -> Template {
  if not names.is_name(source) { fail Invalid { reason: "{source} can't be used as a name" } }
  Template.parse(source, wildcards)
}

// Spells a folder in one way, so that `in ~/Desktop/` refers to `watch ~/Desktop`.
fn Origin.resolve(self, path: Str) -> Base {
  (first, rest) = path.cut('/')
  if first != "~" {
    return Base.of(path_from(".", @folder), path_from(".", path))
  }

  home = @home else fail Invalid { reason: "~ can't be used, since HOME isn't set" }
  Base { path: path_from(".", "{home}/{rest else ""}") }
}

// Applies a comparison such as `>= 10MB`.
fn narrow(edit range: Range, comparison: Str, parse_amount: fn(Str) -> Int fails Invalid) {
  operator = comparison[..comparison.skip(0, ascii_set("<=>"))]
  if operator is not ("<" | "<=" | "=" | ">=" | ">") {
    fail Invalid { reason: "expected <, <=, =, >= or >, and then an amount" }
  }

  amount = parse_amount(comparison[operator.size..].trim())
  step = if operator.ends_with("=") { 0 } else { 1 }
  if not operator.starts_with(">") { range.high = min(range.high, amount - step) }
  if not operator.starts_with("<") {
    low = amount.checked_add(step) else fail Invalid { reason: "that amount is too large" }
    range.low = max(range.low, low)
  }
}

fn parse_bytes(text: Str) -> Int {
  settings.SizeBase.decimal.parse_size(text)
    else fail Invalid { reason: "expected a size, such as 512, 20kB or 1.5GiB" }
}

table unit_seconds(unit: Str) -> Int? {
  "s"  => 1
  "m"  => 60
  "h"  => 3600
  "d"  => 86_400
  "w"  => 604_800
  else => none
}

fn parse_seconds(text: Str) -> Int {
  digits = text.skip(0, ascii_set("0123456789"))
  (some(count), some(unit)) = (text[..digits].to_int(), unit_seconds(text[digits..].trim()))
    else fail Invalid { reason: "expected a time, such as 30s, 5m, 12h, 7d or 2w" }
  count.checked_mul(unit) else fail Invalid { reason: "that amount is too large" }
}

fn parse_hex(text: Str) -> Signature {
  invalid = Invalid { reason: "expected pairs of hex digits, with ?? for any byte" }
  var bytes = List<u8?>()
  for word in text.words() {
    for pair in word.bytes.chunks(2) {
      if pair == "??".bytes {
        bytes.push(none)
      } else {
        decoded = codec.from_hex(pair) else fail invalid
        bytes.push(decoded[0])
      }
    }
  }

  Signature { bytes }
}

fn Line.is_action(self) -> Bool { @keyword is "move" | "rename" | "keep" }

fn Line.needed_value(self) -> Str {
  if @value.is_empty() { fail Invalid { reason: "`{@keyword}` needs a value" } }
  @value
}

fn Line.choices(self) -> List<Str> {
  choices = @needed_value().split('|').map(choice => choice.trim())
  if choices.has("") {
    fail Invalid { reason: "there's nothing on one side of a |" }
  }

  choices
}

fn Line.patterns(self) -> List<Pattern> {
  @choices().map(choice => {
    if choice.has('/') { fail Invalid { reason: "a name can't have a / in it" } }
    Pattern.of(choice)
  })
}
