// Finds what's wrong with the rules, by made-up files. Nothing here touches the disk.
import zone { Zone }
import ./beaten
import ./paths { Folder, Place }
import ./route { Route }
import ./rules { File }
import ./rules_file { RuleBook }

// Something that's wrong with the rule at position `rule`.
pub data Warning { rule: Size, fault: Fault }

pub type Fault =
  | beaten_by(List<Size>)  // the positions of earlier rules that take all of its files
  | matches_nothing
  | undecided
  | circle(File, Route)  // a file that it wins, which would go back and forth or keep being renamed

// Points out each rule that never wins, and each set of rules that's seen to go round in circles.
// Only one made-up file is followed for each rule, so a real file may find a circle that this
// misses.
pub fn warnings(book: RuleBook, now: Moment, local: Zone) -> List<Warning> {
  var found = List<Warning>(), circles = Set<List<Size>>()
  for rule in 0..book.rules.size {
    fault: Fault = match beaten.judge(book, rule) {
      :beaten_by(winners) => :beaten_by(winners)
      :matches_nothing => :matches_nothing
      :undecided => :undecided
      :wins(won) => {
        example = dated(beaten.newest_example(book, rule, won), now, local)
        way = route.follow(book, example, wish => landing(book, wish))
        if way.end is not (:back_and_forth | :endless) or circles.has(way.movers()) { continue }
        circles.add(way.movers())
        :circle(example, way)
      }
    }

    found.push(Warning { rule, fault })
  }

  found
}

// Gives a made-up file the date that goes with its age.
fn dated(take file: File, now: Moment, local: Zone) -> File {
  File { ..file, date: local.to_local(now - Duration.from_seconds(file.age)).date }
}

// A made-up file meets no namesake, and only the rules say which folders are watched ones.
fn landing(book: RuleBook, wish: Place) -> Place {
  base = book.watched_as(wish.folder.as_base()) else return wish
  Place { ..wish, folder: Folder { base } }
}
