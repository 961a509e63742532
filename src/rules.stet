// The owner's rules, and which of them wins a file. Nothing here touches the disk.
import time
import ./names { Name }
import ./paths { Base, Folder, Place }
import ./pattern { Pattern, Spelling }
import ./template { Template }

// All that a rule can know about a file.
pub data File {
  folder: Base,  // one of the watched folders
  name: Spelling,
  size: Int,
  age: Int,  // in seconds
  date: time.Date,
  opening: List<u8>?,  // as many of its first bytes as any rule looks at, if it can be read
}

// An empty list of folders, patterns or signatures allows any.
pub data Rule {
  title: Text,
  line: Int,
  folders: List<Base> = [],
  patterns: List<Pattern> = [],
  exceptions: List<Pattern> = [],  // the names that it leaves out
  size: Range = Range {},
  age: Range = Range {},
  signatures: List<Signature> = [],
  action: Action = :keep,
}

// Both ends are included.
pub data Range { low: Int = 0, high: Int = Int.max_value() }

// The bytes that a file begins with, where none stands for any byte.
pub data Signature { bytes: List<u8?> }

pub type Action = keep | move(Destination)

// A file keeps its folder or its name if that's left out.
pub data Destination { folder: FolderTemplate? = none, name: Template? = none }

pub data FolderTemplate { base: Base, below: List<Template> }

pub table Test | keyword: Str {
  folder       | "in"
  name         | "name"
  exception    | "except"
  size         | "size"
  age          | "age"
  opening      | "begins"
}

pub fn Range.has(self, number: Int) -> Bool { @low <= number <= @high }

pub fn Signature.matches(self, opening: [u8]) -> Bool {
  claim result
    == (@bytes.size <= opening.size
      and every at in 0..@bytes.size { @bytes[at] is none or @bytes[at] == opening[at] })

  if opening.size < @bytes.size { return false }
  for at, expected in @bytes {
    if expected is some(byte) and byte != opening[at] { return false }
  }

  true
}

pub fn Rule.passes(self, test: Test, file: File) -> Bool {
  match test {
    :folder => @folders.is_empty() or @folders.has(file.folder)
    :name => @patterns.is_empty() or @patterns.any(pattern => pattern.matches(file.name))
    :exception => not @exceptions.any(pattern => pattern.matches(file.name))
    :size => @size.has(file.size)
    :age => @age.has(file.age)
    :opening => {
      // A file that can't be read might pass, so a later rule mustn't get it.
      opening = file.opening else return true
      @signatures.is_empty() or @signatures.any(signature => signature.matches(opening))
    }
  }
}

// Returns the first test that the file fails, or none if the rule matches it.
pub fn Rule.failed_test(self, file: File) -> Test? {
  claim (result is none) == every test: Test { @passes(test, file) }
  claim if result is some(test) { not @passes(test, file) }

  // Exceptions only cost a rule the names that they match, so a rule with none is decided by its
  // other five tests.
  claim if every pattern in @exceptions { not pattern.matches(file.name) } {
    (result is none)
      == (@passes(:folder, file)
        and @passes(:name, file)
        and @passes(:size, file)
        and @passes(:age, file)
        and @passes(:opening, file))
  }

  for test in Test.all {
    if not @passes(test, file) { return test }
  }

  none
}

pub fn Rule.matches(self, file: File) -> Bool { @failed_test(file) is none }

// Returns whether the rule tests opening bytes that can't be read.
pub fn Rule.is_blind_to(self, file: File) -> Bool {
  file.opening is none and not @signatures.is_empty()
}

// Returns the position of the rule that decides where the file goes.
pub fn winner(rules: [Rule], file: File) -> Size? {
  claim (result is none) == every rule in rules { not rule.matches(file) }
  claim if result is some(at) {
    at < rules.size
      and rules[at].matches(file)
      and every earlier in 0..at { not rules[earlier].matches(file) }
  }

  // No rule wins a file whose name it leaves out.
  claim if result is some(at) {
    every pattern in rules[at].exceptions { not pattern.matches(file.name) }
  }

  rules.find_where(rule => rule.matches(file))
}

// Rules that are added further down never take a file from the rule that had won it.
pub proof fn later_rules_have_no_say(rules: [Rule], count: Size, file: File) {
  require count <= rules.size
  claim if winner(rules[..count], file) is some(at) { winner(rules, file) == at }
}

// Unless its winner is blind to it, a file that can't be read has that winner whatever is in it.
pub proof fn unread_bytes_have_no_say(rules: [Rule], file: File, opening: List<u8>) {
  require file.opening is none
  require if winner(rules, file) is some(at) { not rules[at].is_blind_to(file) }
  claim winner(rules, File { ..file, opening }) == winner(rules, file)
}

// Returns where a rule that matches the file asks for it to go, before any numbering, or none if
// the rule keeps it.
pub fn Rule.place_for(self, file: File) -> Place? {
  claim if succeeds { (result is none) == (@action is :keep) }

  // A download can only choose names below the rule's own folder, and none of them can lead out.
  claim if succeeds and result is some(place) and @action is :move(destination) {
    place.folder.base == (destination.folder?.base else file.folder)
      and place.folder.below.size == (destination.folder?.below.size else 0)
      and (destination.name is not none or place.name == file.name.text)
  }

  :move(destination) = @action else return none
  captures = @patterns.filter_map(pattern => pattern.captures(file.name)).first() else []
  values = template.Values { name: file.name.text, captures, date: file.date }
  folder = match destination.folder {
    some(FolderTemplate { base, below }) => Folder {
      base,
      below: below.map(part => part.fill(values)),
    }
    none => Folder { base: file.folder }
  }

  name: Name = if destination.name is some(name) { name.fill(values) } else { file.name.text }
  Place { folder, name }
}

// Returns how many of a file's first bytes the rules look at.
pub fn opening_size(rules: [Rule]) -> Int {
  claim every rule in rules {
    every signature in rule.signatures { signature.bytes.size <= result }
  }

  rules.flat_map(rule => rule.signatures.map(signature => signature.bytes.size)).max() else 0
}
