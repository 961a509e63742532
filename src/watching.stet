// Keeps filing until it's stopped. Linux's notices only say when to look: each pass lists the
// folders afresh, so a lost notice just delays a file.
import io
import tasks
import unix { Watch, Watcher }
import ./disk
import ./filing { Filer }
import ./paths { Folder }
import ./survey { Outcome }
import ./wording

// Files grow older without any notice, and a network disk sends none at all.
const rescan_interval = 1m

// A download sends notices all the time. Resting between passes keeps the work to about a tenth of
// a core.
const shortest_rest = 1s
const rest_per_work = 10

pub fn watch(edit filer: Filer, print: fn(Str)) {
  watcher = match Watch.open() {
    :ok(opened) => opened
    :failed(reason) => fail io.Error { path: "inotify", reason }
  }

  var problems = Map<Text, Text>()
  loop {
    // This comes before the listing, so that no file arrives unseen between the two. It's repeated
    // in case a folder has been made again, or mounted.
    for base in filer.book.watched { disk.watch(watcher, Folder { base }) }
    start = Clock.monotonic()
    problems = pass(edit filer, problems, print)
    rest = min(max((Clock.monotonic() - start) * rest_per_work, shortest_rest), rescan_interval)
    deadline = min(filer.next_due(start) else (start + rescan_interval), start + rescan_interval)
    if tasks.sleep(rest) is not :woke { return }
    wait_for_notice(watcher, deadline)
    if tasks.is_canceled() { return }
  }
}

// Prints each move, and each problem that isn't among those that were `told`. Returns the problems
// that stand, by their paths.
fn pass(edit filer: Filer, told: Map<Text, Text>, print: fn(Str)) -> Map<Text, Text> {
  all_rules = copy filer.book.rules
  var problems = Map<Text, Text>()
  filer.pass((path, outcome) => {
    if outcome is :stays(_) {
      if told.get(path) is some(line) { problems[path] = line }
    } else if not outcome.is_at_rest() {
      line = wording.outcome_line(all_rules, path, outcome)
      if told.get(path) != line { print(line) }
      if outcome.is_problem() { problems[path] = line }
    }
  })

  problems
}

fn wait_for_notice(watcher: Watcher, deadline: MonotonicTime) {
  notices = tasks.limit_waits(max(deadline - Clock.monotonic(), 0s), () => Watch.read(watcher))
  if notices is :failed(reason) { fail io.Error { path: "inotify", reason } }
}
