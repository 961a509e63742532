// A slow model of a whole run, written from the spec and the notes. It calls none of the program.
//
// Its world is small, so that files often meet. The folders a and b are watched, and out isn't.

pub type Folder = a | b | out
pub type Watched = a | b
pub type Kind = pdf | gif

pub table Name | text: Str {
  first        | "a"
  plain        | "m.txt"
  second       | "m (2).txt"
  third        | "m (3).txt"
  last         | "z.pdf"
}

pub type Companion = plain | tagged | upper | numbered

// A small file has 4 bytes, and an old one is 10 days old.
pub data Sketch { folder: Folder, name: Name, begins: Kind, is_large: Bool, is_old: Bool }

pub type Condition =
  | named(Name)
  | text_file
  | except_named(Name)
  | except_numbered
  | only_in(Watched)
  | begins(Kind)
  | large(Bool)
  | old_enough(Bool)

pub type NewName = plain | last | as_text

pub data Rule { condition: Condition, also: Condition?, move: Folder?, rename: NewName? }

fn Condition.line(self) -> Text {
  match self {
    :named(name) => "name {name.text}"
    :text_file => "name *.TXT"
    :except_named(name) => "except {name.text.upper_ascii()}"
    :except_numbered => "except * (*) | * (*).*"
    :only_in(folder) => "in {folder.name}"
    :begins(kind) => "begins {kind.name}"
    :large(is_large) => if is_large { "size > 4" } else { "size <= 4" }
    :old_enough(is_old) => if is_old { "age >= 10d" } else { "age < 1w" }
  }
}

pub fn rules_text(rules: [Rule]) -> Text {
  var text = "watch a\nwatch b\n"
  for at, rule in rules {
    text.add("rule {at}\n{rule.condition.line()}\n")
    if rule.also is some(condition) { text.add("{condition.line()}\n") }
    if rule.move is some(folder) { text.add("move {folder.name}\n") }
    match rule.rename {
      some(:plain) => text.add("rename m.txt\n")
      some(:last) => text.add("rename z.pdf\n")
      some(:as_text) => text.add("rename \{stem}.txt\n")
      none => if rule.move is none { text.add("keep\n") }
    }
  }

  text
}

pub data Place { folder: Text, name: Text }

pub fn Place.text(self) -> Text { "{@folder}/{@name}" }

pub data File { place: Place, contents: Text, is_old: Bool }

// `awaited` has the place of each file that's being downloaded, and the path of its companion.
pub data World { files: List<File> = [], awaited: List<(Place, Text)> = [] }

pub fn World.add_file(edit self, sketch: Sketch) {
  place = Place { folder: sketch.folder.name, name: sketch.name.text }
  contents = "{sketch.begins.name}{@files.size}{if sketch.is_large { "+" } else { "" }}"
  if not @is_taken(place) { @files.push(File { place, contents, is_old: sketch.is_old }) }
}

pub fn World.add_download(edit self, folder: Folder, name: Name, companion: Companion) {
  (stem, extension) = split(name.text)
  place = Place { folder: folder.name, name: name.text }
  @awaited.push(
    (
      place,
      match companion {
        :tagged => "{folder.name}/{stem}.Xk3_9fQz{extension}.part"
        :upper => "{place.text()}.CRDOWNLOAD"
        :numbered => "{place.text()}.10.crswap"
        :plain => "{place.text()}.part"
      },
    )
  )
}

// Files everything. Returns a line for each move, and how many files would go back and forth.
pub fn World.run(edit self, rules: [Rule]) -> (List<Text>, Int) {
  @files.sort_by(file => file.place.text())
  var moves = List<Text>(), circles = 0
  for at in 0..@files.size {
    from = @files[at].place
    if from.folder == "out" or @is_awaited(from) { continue }
    (to, movers) = @journey(rules, @files[at]) else {
      circles += 1
      continue
    }

    if to == from { continue }
    titles = movers.map(mover => "rule \"{mover}\"").join(", then ")
    moves.push("{from.text()} -> {to.text()} ({titles})")
    @files[at].place = to
  }

  (moves, circles)
}

// Returns where a file ends up and the rules that take it there, or none if it would come back.
fn World.journey(self, rules: [Rule], file: File) -> (Place, List<Int>)? {
  var here = copy file.place, left = List<Place>(), movers = List<Int>()
  while here.folder != "out" {
    mover = rules.find_where(rule => rule.matches(File { ..file, place: here })) else break
    rule = rules[mover]
    if rule.move is none and rule.rename is none { break }
    name: Text = match rule.rename {
      some(:plain) => "m.txt"
      some(:last) => "z.pdf"
      some(:as_text) => "{split(here.name).0}.txt"
      none => here.name
    }

    folder: Text = if rule.move is some(target) { target.name } else { here.folder }
    next = @landing(Place { folder, name }, file.place)
    if next == here { break }
    is_old_folder = next.folder != here.folder and left.any(place => place.folder == next.folder)
    if is_old_folder or left.has(next) { return none }
    left.push(replace(edit here, next))
    movers.push(mover)
  }

  (here, movers)
}

fn World.landing(self, wish: Place, own: Place) -> Place {
  if wish == own or not @is_taken(wish) { return wish }
  (stem, extension) = split(wish.name)
  numbered = List.filled_by(20, n => Place { ..wish, name: "{stem} ({n + 2}){extension}" })
  if numbered.has(own) { return own }
  numbered.first_where(place => not @is_taken(place)) else panic("there are few files")
}

fn World.is_awaited(self, place: Place) -> Bool { @awaited.any(download => download.0 == place) }

fn World.is_taken(self, place: Place) -> Bool {
  @is_awaited(place) or @files.any(file => file.place == place)
}

fn Rule.matches(self, file: File) -> Bool {
  also = @also else return @condition.holds(file)
  are_choices = match (@condition, also) {
    (:named(_) | :text_file, :named(_) | :text_file) => true
    (:only_in(_), :only_in(_)) | (:begins(_), :begins(_)) => true
    else => false
  }

  passed = [@condition, also].count(condition => condition.holds(file))
  passed >= if are_choices { 1 } else { 2 }
}

fn Condition.holds(self, file: File) -> Bool {
  match self {
    :named(name) => file.place.name == name.text
    :text_file => file.place.name.ends_with(".txt")
    :except_named(name) => file.place.name != name.text
    :except_numbered => not file.place.name.has('(')
    :only_in(folder) => file.place.folder == folder.name
    :begins(kind) => file.contents.starts_with(kind.name)
    :large(is_large) => file.contents.ends_with("+") == is_large
    :old_enough(is_old) => file.is_old == is_old
  }
}

fn split(name: Str) -> (Str, Str) {
  dot = name.find('.') else name.size
  (name[..dot], name[dot..])
}
