// Follows a file through the rules, without moving it. A file that lands in a watched folder is
// judged again there, so the whole route has to be known before it's safe to make the first move.
import ./names
import ./partial
import ./paths { Place }
import ./pattern { Spelling }
import ./rules { File, Rule }
import ./rules_file { RuleBook }
import ./template { BadName }

// Rules can rename a file for a very long time without repeating a name. A route with this many
// steps is taken to be endless.
const max_steps = 1000

// The rule at position `rule` asks for `file` to go to `wish`, and it gets the place `to`.
pub data Step { file: File, rule: Size, wish: Place, to: Place }

pub data Route { steps: List<Step>, end: End }

// Why there are no more steps. A number is the position of a rule.
pub type End =
  | no_rule
  | kept(Size)
  | in_place(Size)
  | out_of_sight  // it's in a folder that isn't watched, or has a name that's left alone
  | back_and_forth
  | endless
  | bad_name(Size, Text)
  | unreadable(Size)

pub fn End.is_problem(self) -> Bool {
  match self {
    :no_rule | :kept(_) | :in_place(_) | :out_of_sight => false
    :back_and_forth | :endless | :bad_name(_, _) | :unreadable(_) => true
  }
}

// Returns whether the rules are content to leave the file where it is.
pub fn Route.is_at_rest(self) -> Bool { @steps.is_empty() and not @end.is_problem() }

// Returns where the file should be moved to, or none if it should stay.
pub fn Route.destination(self) -> Place? {
  if @end.is_problem() { none } else { @steps.last()?.to }
}

// Returns the positions of the rules that take its steps, in order and once each.
pub fn Route.movers(self) -> List<Size> { Set.of(@steps.map(step => step.rule)).keys().sorted() }

// `land` turns the place that a rule asks for into the one that the file would get: it numbers a
// namesake, and spells a watched folder as its `watch` line does.
pub fn follow<E>(book: RuleBook, file: File, land: fn(Place) -> Place fails E) -> Route {
  // The route starts with this file, each step starts where the last one ended, and each is taken
  // by the first rule that matches the file there.
  claim if succeeds { is_chain(file, result.steps) }
  claim if succeeds {
    every step in result.steps {
      rules.winner(book.rules, step.file) == step.rule
        and not book.rules[step.rule].is_blind_to(step.file)
    }
  }

  // No rule moves a file whose name it leaves out, going by the name that it has at that step.
  claim if succeeds {
    every step in result.steps {
      every pattern in book.rules[step.rule].exceptions { not pattern.matches(step.file.name) }
    }
  }

  // Each step's wish is the place that its rule asked for.
  claim if succeeds {
    every step in result.steps {
      step.rule < book.rules.size
        and any Rule.place_for(rule, asked_about) returned wish {
          rule == book.rules[step.rule] and asked_about == step.file and wish == step.wish
        }
    }
  }

  // A route doesn't stop short. Wherever it ends, the reason that's given is true there, so rules
  // are only blamed for going back and forth if they do.
  claim if succeeds { ends_rightly(book, last_seen(file, result.steps), result) }

  // A file that's moved never goes back to a folder that it has left, or to a place that it has
  // had.
  claim if succeeds and result.destination() is not none { never_goes_back(result.steps) }

  var steps = List<Step>(), here = copy file
  while steps.size < max_steps {
    invariant is_chain(file, steps) and never_goes_back(steps)
    invariant here == last_seen(file, steps)

    rule = rules.winner(book.rules, here) else return Route { steps, end: :no_rule }
    if book.rules[rule].is_blind_to(here) { return Route { steps, end: :unreadable(rule) } }
    asked = book.rules[rule].place_for(here) catch BadName(bad) {
      is_growing = names.is_too_long(bad.text) and steps.any(step => step.rule == rule)
      return Route { steps, end: if is_growing { :endless } else { :bad_name(rule, bad.text) } }
    }

    wish = asked else return Route { steps, end: :kept(rule) }
    to = land(wish)
    next = File { ..here, folder: to.folder.as_base(), name: Spelling.of(to.name) }
    changes_folder = not is_same_folder(here, next)
    if not changes_folder and here.name.text == next.name.text {
      return Route { steps, end: :in_place(rule) }
    }

    goes_back = steps.any(step => is_return(step.file, next, changes_folder))
    steps.push(Step { file: here, rule, wish, to })
    if goes_back { return Route { steps, end: :back_and_forth } }
    if not is_in_sight(book, next) { return Route { steps, end: :out_of_sight } }
    here = next
  }

  Route { steps, end: :endless }
}

pub spec fn is_at(file: File, place: Place) -> Bool {
  file.folder.text() == place.folder.as_base().text() and file.name.text == place.name
}

// A step changes a file's folder and name, and nothing else that a rule can test.
spec fn arrived(step: Step) -> File {
  File { ..step.file, folder: step.to.folder.as_base(), name: Spelling.of(step.to.name) }
}

pub spec fn last_seen(file: File, steps: [Step]) -> File {
  if steps.size == 0 { file } else { arrived(steps[steps.size - 1]) }
}

spec fn is_chain(file: File, steps: [Step]) -> Bool {
  (steps.size == 0 or steps[0].file == file)
    and every at in 1..steps.size { steps[at].file == arrived(steps[at - 1]) }
}

spec fn ends_rightly(book: RuleBook, file: File, route: Route) -> Bool {
  winner = rules.winner(book.rules, file)
  match route.end {
    :no_rule => winner is none
    :kept(rule) => winner == rule and book.rules[rule].action is :keep
    :in_place(rule) | :bad_name(rule, _) => winner == rule and book.rules[rule].action is :move(_)
    :unreadable(rule) => winner == rule and book.rules[rule].is_blind_to(file)
    :out_of_sight => (every base in book.watched { base.text() != file.folder.text() })
      or names.is_hidden(file.name.text)
      or partial.is_unfinished(file.name.text)
    :back_and_forth => not never_goes_back(route.steps)
    :endless => route.steps.size == max_steps or any step in route.steps { step.rule == winner }
  }
}

pub spec fn never_goes_back(steps: [Step]) -> Bool {
  every later in 0..steps.size {
    every earlier in 0..later { not comes_back(steps[earlier].file, steps[later]) }
  }
}

spec fn comes_back(earlier: File, step: Step) -> Bool {
  folder = earlier.folder.text()
  is_at(earlier, step.to)
    or (arrived(step).folder.text() == folder and step.file.folder.text() != folder)
}

fn is_same_folder(a: File, b: File) -> Bool { a.folder.text() == b.folder.text() }

// Returns whether the step to `next` brings a file back to the folder or the name that it had
// `earlier`.
fn is_return(earlier: File, next: File, changes_folder: Bool) -> Bool {
  (changes_folder or earlier.name.text == next.name.text) and is_same_folder(earlier, next)
}

fn is_in_sight(book: RuleBook, file: File) -> Bool {
  name = file.name.text
  is_watched = book.watched.any(base => base.text() == file.folder.text())
  is_watched and not names.is_hidden(name) and not partial.is_unfinished(name)
}
