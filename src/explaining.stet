// Says what would happen to each file once it has settled, and changes nothing.
import zone { Zone }
import ./disk { Stamp }
import ./paths { Place }
import ./planner { Planner }
import ./record { Record }
import ./rules
import ./rules_file { RuleBook }
import ./survey { Outcome }

// Calls `report` with the path and outcome of each item in the folders, and of each folder that
// can't be listed.
pub fn explain(book: RuleBook, local: Zone, record: Record, report: fn(Str, Outcome)) {
  var plans = Planner.new(book)
  for folder in book.watched {
    sightings = survey.look_in(folder) catch e {
      report(folder.text(), :failed(e))
      continue
    }

    for sighting in sightings {
      outcome: Outcome = match sighting.standing {
        :stays(stay) => :stays(stay)
        :failed(error) => :failed(error)
        :candidate(stamp) => {
          predict(book, local, record, edit plans, sighting.place, stamp) catch e { :failed(e) }
        }
      }

      report(sighting.place.text(), outcome)
    }
  }
}

fn predict(
  book: RuleBook,
  local: Zone,
  record: Record,
  edit plans: Planner,
  place: Place,
  stamp: Stamp,
) -> Outcome {
  if record.hold_on(place, stamp) is some(number) { return :stays(:undone(number)) }
  if disk.is_being_written(place) { return :stays(:being_written) }
  opening = disk.read_opening(place, rules.opening_size(book.rules))
  file = planner.describe(place, stamp, opening, Clock.now(), local)
  route = plans.plan(book, file)
  if route.destination() is some(destination) {
    if plans.vacancies.pretended_stay(place) is some(stay) { return :stays(stay) }
    plans.vacancies.pretend(place, destination)
  }

  :routed(file, route)
}
