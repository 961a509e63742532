// Follows a file through the rules, without moving it. A file that lands in a watched folder is
// judged again there, so the whole route has to be known before it's safe to make the first move.
import ./names
import ./partial
import ./pattern { Spelling }
import ./rules { File, Place }
import ./rules_file { RuleBook }
import ./template { BadName }

// Rules can rename a file for a very long time without repeating a name. A route with this many
// steps is taken to be endless.
const max_steps = 1000

// The rule at position `rule` sends `file` to `to`.
pub data Step { file: File, rule: Size, to: Place }

pub data Route { steps: List<Step>, end: End }

// Why there are no more steps. A number is the position of a rule.
pub type End =
  | no_rule
  | kept(Size)
  | in_place(Size)
  | out_of_sight  // it's in a folder that isn't watched, or has a name that's left alone
  | back_and_forth
  | endless
  | bad_name(Size, Text)

pub fn End.is_problem(self) -> Bool {
  match self {
    :no_rule | :kept(_) | :in_place(_) | :out_of_sight => false
    :back_and_forth | :endless | :bad_name(_, _) => true
  }
}

// Returns where the file should be moved to, or none if it should stay.
pub fn Route.destination(self) -> Place? {
  if @end.is_problem() { none } else { @steps.last()?.to }
}

// `land` turns the place that a rule asks for into the one that the file would get: it numbers a
// namesake, and spells a watched folder as its `watch` line does.
pub fn follow<E>(book: RuleBook, file: File, land: fn(Place) -> Place fails E) -> Route {
  var steps = List<Step>(), here = copy file
  while steps.size < max_steps {
    rule = rules.winner(book.rules, here) else return Route { steps, end: :no_rule }
    wish = book.rules[rule].place_for(here) catch BadName(bad) {
      is_growing = names.is_too_long(bad.text) and steps.any(step => step.rule == rule)
      return Route { steps, end: if is_growing { :endless } else { :bad_name(rule, bad.text) } }
    }

    to = land(wish else return Route { steps, end: :kept(rule) })
    next = File { ..here, folder: to.folder.text(), name: Spelling.of(to.name) }
    if is_same_place(here, next) { return Route { steps, end: :in_place(rule) } }

    goes_back = steps.any(step => is_return(step.file, here, next))
    steps.push(Step { file: here, rule, to })
    if goes_back { return Route { steps, end: :back_and_forth } }
    if not is_in_sight(book, next) { return Route { steps, end: :out_of_sight } }
    here = next
  }

  Route { steps, end: :endless }
}

fn is_same_place(a: File, b: File) -> Bool { a.folder == b.folder and a.name.text == b.name.text }

// Returns whether going from `here` to `next` brings a file back to the folder or the name that it
// had `earlier`.
fn is_return(earlier: File, here: File, next: File) -> Bool {
  is_same_place(earlier, next) or (earlier.folder == next.folder and here.folder != next.folder)
}

fn is_in_sight(book: RuleBook, file: File) -> Bool {
  name = file.name.text
  book.watched.has(file.folder) and not names.is_hidden(name) and not partial.is_unfinished(name)
}
