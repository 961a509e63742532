// The file beside the rules in which moves are recorded. Any number of commands may share it.
import io
import system { FsError }
import tasks
import ./disk { Stamp }
import ./history {
  Ending, Entry, History, Likeness, RecordedFolder, RecordedPlace, Undo, Unrecognized,
}
import ./names
import ./paths { Base, Folder, Place }

// A move holds the record's lock for as long as its copy takes, and a reader needn't wait for that.
const reader_wait = 1s

// `history` has the entries up to `end`, the last of which is `last_line`.
pub type Record {
  place: Place,
  start: Text,         // the folder where the rules' relative paths start, which may be a link's
  way_to_start: Text,  // the same, from the record's own folder
  pub readonly history: History = History.new(),
  end: Size = 0,
  last_line: List<u8> = [],
  last_synced: List<u8> = [],  // the last line that this command knows to be on the disk
}

pub data NotARecord { path: Text }

// Reads the record of the rules file that's called `name` in `folder`, and changes nothing. A link
// shares the record of the file that it leads to, unless it has one already.
pub fn Record.open(folder: Str, name: Str) -> Record {
  start = paths.path_from(".", folder)
  var place = place_beside(start, name)
  if names.is_too_long(place.name) or not disk.exists(place) {
    (real_folder, real_name) = disk.follow_links(start, name)
    place = place_beside(real_folder, real_name)
  }

  way_to_start = disk.way_between(place.folder.text(), start)
  var record = Record { place, start, way_to_start }
  record.catch_up()
  record
}

fn place_beside(folder: Str, name: Str) -> Place {
  Place { folder: Folder.at(folder), name: ".{name}.moves" }
}

// Takes a place that the rules name, so that its `start` is their folder if it has one.
pub fn Record.to_recorded(self, place: Place) -> RecordedPlace {
  claim result.name == place.name and result.folder.below == place.folder.below

  base = paths.path_from(@way_to_start, place.folder.base.path)
  RecordedPlace { folder: RecordedFolder { base, below: place.folder.below }, name: place.name }
}

// Spells a recorded place as a run would from the current folder.
pub fn Record.to_place(self, recorded: RecordedPlace) -> Place {
  claim result.name == recorded.name and result.folder.below == recorded.folder.below

  base = match paths.path_below(@way_to_start, recorded.folder.base) {
    some(path) => Base.of(@start, path)
    none => Base.of(@place.folder.text(), recorded.folder.base)
  }

  Place { folder: Folder { base, below: recorded.folder.below }, name: recorded.name }
}

// Returns the number of the move whose undoing holds the file that's at `place`.
pub fn Record.hold_on(self, place: Place, stamp: Stamp) -> Int? {
  @holds_at(place, Likeness.of(stamp)).last()?.number
}

// Returns whether the file that an undo was for is at the place that it was to go back to.
pub fn Record.is_back(self, undo: Undo) -> Bool { @is_at(undo.number, undo.back) }

fn Record.is_at(self, number: Int, recorded: RecordedPlace) -> Bool {
  stamp = disk.stamp_at(@to_place(recorded)) else return false
  Likeness.of(stamp) == @history.moves[number - 1].likeness
}

// Works out how far an undo got, if it has no ending on record. Returns none if its file isn't seen
// at either place, as when a disk is away. Its hold lasts meanwhile.
pub fn Record.found_ending(self, undo: Undo) -> Ending? {
  {
    if @is_back(undo) { return :found_back }
    if @is_at(undo.number, @history.moves[undo.number - 1].to) { return :found_unmoved }
  } catch _ {}

  none
}

pub fn Record.is_undone(self, number: Int) -> Bool {
  @history.undone.has(number)
    or @history.begun.any((_, undo) => undo.number == number and @found_ending(undo) == :found_back)
}

// The rules may have come to spell the folder in another way.
fn Record.holds_at(self, place: Place, likeness: Likeness) -> List<Undo> {
  var found = List<Undo>()
  for undo in @history.holds_on(place.name, likeness) {
    folder = @to_place(undo.back).folder
    if folder.text() == place.folder.text()
        or disk.identity(folder) == disk.identity(place.folder) {
      found.push(undo)
    }
  }

  found
}

pub fn Record.text(self) -> Text { @place.text() }

pub fn Record.error(self, reason: FsError) -> io.Error { io.error(disk.path(@place), reason) }

pub fn Record.exists(self) -> Bool {
  found = io.stat_no_follow(disk.path(@place)) else return false
  if found.kind is not :file { fail NotARecord { path: @text() } }
  true
}

// Reads what has been added since the last time. If a move is still under way after `wait`, that's
// read too, though it may yet be withdrawn.
pub fn Record.catch_up(edit self, wait: Duration = reader_wait) {
  if not @exists() { return @forget() }
  file = io.open(disk.path(@place))
  file.lock(wait, shared: true) catch io.Error { reason: :busy, .. } {}
  @read_on(file)
}

fn Record.forget(edit self) { (@history, @end, @last_line) = (History.new(), 0, []) }

fn Record.read_on(edit self, file: io.File) {
  // That entry may have been withdrawn, or the whole record replaced.
  if file.read_exact(@end - @last_line.size, @last_line.size) != @last_line { @forget() }
  if @end == 0 and not @read_header(file) { return }

  var lines = List<u8>()
  file.read_with(at: @end, chunk => lines.extend(chunk))
  size = @history.read(lines) catch Unrecognized(_) {
    @forget()
    fail NotARecord { path: @text() }
  }

  if size == 0 { return }
  start = lines[..size - 1].find_last('\n').map(at => at + 1) else 0
  (@end, @last_line) = (@end + size, lines[start..size])
}

// Returns false if the record has been emptied, or cut within its header.
fn Record.read_header(edit self, file: io.File) -> Bool {
  header = history.header.bytes
  var opening = List<u8>()
  file.read_with(max_bytes: header.size, chunk => opening.extend(chunk))
  if opening == header {
    (@end, @last_line) = (header.size, header)
    return true
  }

  if not header.starts_with(opening) { fail NotARecord { path: @text() } }
  false
}

// The right to add to the record. Other commands wait until it's dropped, so an entry that's last
// when a turn begins was left by a command that has finished with it, or has died.
pub type Turn { log: io.Appender, last_start: Size }

// Waits for a turn, and brings the history up to date. What's written in the turn is read later,
// like anyone else's entries.
pub fn Record.take_turn(edit self) -> Turn {
  // No other file is opened to write, and this one isn't changed until it's been read as a record.
  claim before io.open_appender(opened, _, _, _) { identical(opened, disk.path(old @place)) }
  claim before io.Appender.cut_to(_, _) { Record.read_on returned _ }
  claim if succeeds { Record.read_on returned _ }
  claim before io.Appender.add(_, _) { Record.read_on returned _ }
  claim never uses files except [
    files.read,
    io.save_new,
    io.open_appender,
    io.Appender.cut_to,
    io.Appender.add,
    io.Appender.sync,
  ]

  // A header that a power cut had garbled would pass for someone else's file.
  if not @exists() {
    io.save_new(disk.path(@place), history.header) catch io.Error { reason: :exists, .. } {}
  }

  var log = io.open_appender(disk.path(@place))
  @read_on(log.file)
  if log.size > @end { log.cut_to(@end) }
  if @end == 0 { log.add(history.header) }

  // A command may have been killed before its sync. Only the last entry may ever be in doubt.
  if @last_line != @last_synced {
    log.sync()
    @last_synced = @last_line
  }

  Turn { last_start: log.size, log }
}

pub fn Record.write(edit self, edit turn: Turn, entry: Entry) {
  // The entry is on the disk by the time that this returns.
  claim if succeeds {
    last io.Appender.add(_, added) returned _
      and added == entry.line().bytes
      and after io.Appender.add returned _ { io.Appender.sync returned _ }
  }

  claim never uses files except [io.Appender.add, io.Appender.sync]

  line = entry.line()
  turn.last_start = turn.log.size
  turn.log.add(line)
  turn.log.sync()
  @last_synced = line.into_bytes()
}

// Takes back the last entry that was written, because what it tells of wasn't done.
pub fn Turn.withdraw(edit self) {
  claim never uses files except [io.Appender.cut_to, io.Appender.sync]

  tasks.uncanceled(forever, () => {
    @log.cut_to(@last_start)
    @log.sync()
  })
}

// Ends the holds on such a file at `place`, if nothing is there. They would otherwise catch the
// file when a later move put it there.
pub fn Record.end_lapsed_holds(edit self, edit turn: Turn, place: Place, likeness: Likeness) {
  lapsed = @holds_at(place, likeness)
  if not lapsed.is_empty() and not disk.exists(place) { @write(edit turn, :released(lapsed)) }
}
