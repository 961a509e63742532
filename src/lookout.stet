// Knows which downloads are under way in each folder, during one pass.
//
// A companion can have any tag in its name, so only a listing shows it. Listing a large folder for
// each of its files would take hours, so that listing is kept until Linux gives notice that a
// download has come or gone there.
import io
import system { FileTime }
import tasks
import unix { Change, Watch, Watcher }
import ./partial

// Listing this many names costs little beside the other calls that are made for a file.
const max_names_listed_each_time = 50

// No notice comes of what another machine does on a network disk, and this program's own moves can
// hide it. So a listing also expires, though not so soon that renewing it takes much of the time.
const shortest_life = 1s
const life_per_work = 10

// The listings of large folders are kept by their device and inode.
pub type Lookout { watcher: Watcher? = none, kept: Map<(Int, Int), Listing> = Map() }

type Listing {
  companions: Map<Text, Text>,
  watch: Int?,
  expires: MonotonicTime,
  modified: FileTime,            // the folder's time when the listing was last used
  has_had_notice: Bool = false,  // since then
}

pub fn Lookout.new() -> Lookout { Lookout {} }

// Returns the companion that a listing of the folder would show for `name`. A folder that's missing
// or can't be listed shows none.
pub fn Lookout.companion(edit self, folder: Path, name: Str) -> Text? {
  system.Stat { device, inode, modified, .. } = try io.stat(folder)
  @heed_notices()
  if edit @kept.get((device, inode)) is some(listing) {
    // A change of which no notice has come could be anything.
    is_accounted_for = modified == listing.modified or listing.has_had_notice
    if is_accounted_for and Clock.monotonic() < listing.expires {
      listing.modified = modified
      listing.has_had_notice = false
      return listing.companions.get(name)
    }
  } else {
    names = names_in(folder)
    if names.size <= max_names_listed_each_time { return partial.companions(names).get(name) }
  }

  // The watch has to come first, or a download could begin unseen between the two.
  watch = @watch(folder)
  start = Clock.monotonic()
  companions = partial.companions(names_in(folder))
  end = Clock.monotonic()
  expires = end + max((end - start) * life_per_work, shortest_life)
  @kept[(device, inode)] = Listing { companions, watch, expires, modified }
  @kept[(device, inode)].companions.get(name)
}

fn names_in(folder: Path) -> List<Text> {
  io.list_names(folder) catch io.Error { reason: :missing | :not_folder | :denied, .. } { [] }
}

fn Lookout.watch(edit self, folder: Path) -> Int? {
  if @watcher is none and Watch.open() is :ok(opened) { @watcher = opened }
  if @watcher is some(watcher) and Watch.add(watcher, folder) is :ok(id) { id } else { none }
}

fn Lookout.heed_notices(edit self) {
  while @watcher is some(watcher) {
    // Racing with nothing takes the notices that are ready. A time limit would cost a millisecond.
    notices = match tasks.race(() => Watch.read(watcher), () => {}).0 {
      :ok(notices) => notices
      :canceled => return
      else => return @kept.clear()
    }

    for notice in notices {
      for _, edit listing in @kept {
        if listing.watch != notice.id and notice.kind is not :events_lost { continue }
        listing.has_had_notice = true
        if may_change_companions(notice) { listing.expires = Clock.monotonic() }
      }
    }
  }
}

fn may_change_companions(notice: Change) -> Bool {
  match notice.kind {
    :created | :removed | :moved_away | :moved_here => {
      partial.is_unfinished(system.decode_file_name(notice.name))
    }
    :written | :closed_after_write | :metadata_changed => false
    :watch_ended | :events_lost | :unreadable => true
  }
}
