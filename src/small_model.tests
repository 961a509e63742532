// A slow model of which rule wins, and where that leads. It calls none of the program. Unlike
// model.tests, it has no renames or namesakes.
//
// The folders a and b are watched, and out isn't.

pub type Watched = a | b
pub type Target = a | b | out | nowhere
pub type Kind = pdf | gif
pub data Rule { only_in: Watched?, named: Kind?, begins: Kind?, target: Target }
pub data File { folder: Watched, named: Kind, begins: Kind, has_companion: Bool }

pub fn Rule.text(self, title: Int) -> Text {
  var text = "rule {title}\n"
  if @only_in is some(folder) { text.add("in {folder.name}\n") }
  if @named is some(kind) { text.add("name *.{kind.name}\n") }
  if @begins is some(kind) { text.add("begins {kind.name}\n") }
  text + if @target is :nowhere { "keep\n" } else { "move {@target.name}\n" }
}

// Moves the file a step at a time, as the spec says. Returns the folder that it ends up in, or none
// if it would go back and forth.
pub fn final_folder(rules: [Rule], file: File) -> Text? {
  var folder = copy file.folder.name
  if file.has_companion { return folder }
  for _ in 0..10 {
    first = rules.first_where(rule => {
      (rule.only_in is none or rule.only_in?.name == folder)
        and (rule.named is none or rule.named == file.named)
        and (rule.begins is none or rule.begins == file.begins)
    }) else return folder

    if first.target is :nowhere or first.target.name == folder { return folder }
    if first.target is :out { return "out" }
    folder = first.target.name
  }

  none
}
