// These tests write, move, lock and unlock folders all at once, and delete nothing. The disk may
// then only be counted as emptier than it is where one of the readings in NOTES.md or README.md
// says so. They're written out here from what really happened, which the program never sees.
import ./contents { Folder }
import ./disk { Detail, Disk }
import ./samples { disk_with, listed, saved_within }
import ./worlds { Route, World }

// What has to be counted.
data Debt {
  // For each of the world's files, whether it has been listed, and no reading has let it go since.
  is_owed: List<Bool>,

  // The bytes in small folders that growth may have masked as they went out of sight.
  masked: Int = 0,
}

// One night's events. A file has the same position in both worlds.
data Turn {
  before: World,
  after: World,
  routes: List<Route>,
  old_locks: List<Route>,   // Where each of last night's locks has been moved to.
  landmarks: List<Folder>,  // The folders that the program knew one by one.
}

fn lock_over(locks: [Text], path: Str) -> Text? {
  locks.filter(folder => path.starts_with(folder)).min_by(folder => folder.size)
}

fn is_locked(locks: [Text], path: Str) -> Bool { lock_over(locks, path) is not none }

fn take_turn(edit world: World, disk: Disk, max_events: Int) -> Turn {
  before = copy world
  var routes = List<Route>(), old_locks = world.locked.map(lock => Route { from: lock, to: lock })
  for _ in 0..world.rng.below(max_events + 1) {
    match world.rng.below(6) {
      0 => world.write()
      1 => if world.move() is some(route) { routes.push(route) }
      2 | 3 => if world.move_with_locks() is some(route) {
        routes.push(route)
        old_locks = old_locks.map(lock => Route { ..lock, to: route.apply(lock.to) })
      }
      else => world.change_locks()
    }
  }

  Turn { before, after: world, routes, old_locks, landmarks: disk.snapshot.landmarks }
}

fn Turn.was_listed(self, at: Int) -> Bool {
  @before.files.get(at) is some(file) and not is_locked(@before.locked, file.path)
}

fn Turn.is_listed(self, at: Int) -> Bool { not is_locked(@after.locked, @after.files[at].path) }

fn Turn.was_remembered(self, at: Int) -> Bool {
  file = @before.files[at]
  @landmarks.any(folder => {
    folder.path == folders.parent(file.path)
      and folder.contents.sample.any(sampled => sampled.bytes == file.bytes)
  })
}

fn Turn.has_moved(self, at: Int) -> Bool { @before.files[at].path != @after.files[at].path }

fn Turn.is_taken_as_copied(self, at: Int) -> Bool {
  @has_moved(at) and (not @was_listed(at) or is_locked(@after.locked, @before.files[at].path))
}

// Growth in a folder that's remembered, and is where it was, can't mask anything.
fn Turn.is_in_remembered_folder(self, at: Int) -> Bool {
  folder = folders.parent(@after.files[at].path)
  List.filled_by(@before.files.size, other => other).any(other => {
    folders.parent(@before.files[other].path) == folder
      and @was_listed(other)
      and not @has_moved(other)
      and @was_remembered(other)
  })
}

fn Turn.bytes_where(self, is_wanted: fn(Int) -> Bool) -> Int {
  List
    .filled_by(@after.files.size, at => if is_wanted(at) { @after.files[at].bytes } else { 0 })
    .sum()
}

// Where the folder `lock` was last night, if it has held this file since then.
fn Turn.origin(self, lock: Str, at: Int) -> Text? {
  inner = try @after.files[at].path.strip_prefix(lock)
  var origin = copy lock
  for route in reverse @routes {
    origin = Route { from: route.to, to: route.from }.apply(origin)
  }

  if (try @before.files.get(at)).path == origin + inner { origin } else { none }
}

// Whether the folder that holds this file was left where it was, or only moved, or only renamed.
fn Turn.is_traceable(self, lock: Str, at: Int) -> Bool {
  origin = @origin(lock, at) else return false
  (was, now) = (folders.normalize(origin), folders.normalize(lock))
  folders.name(was) == folders.name(now) or folders.parent(was) == folders.parent(now)
}

// Whether a reading lets go of a file that was counted last night, and is out of sight tonight.
fn Turn.is_let_go(self, at: Int, growth: Int) -> Bool {
  if not @has_moved(at) { return false }
  (from, to) = (@before.files[at].path, @after.files[at].path)
  lock = lock_over(@after.locked, to) else panic("it's out of sight")

  // It went into a folder that was already unreadable, or from one unreadable folder to another.
  if is_locked(@before.locked, to) or is_locked(@after.locked, from) { return true }
  left =
    @old_locks.filter(old_lock => from.starts_with(old_lock.from) and old_lock.apply(from) != to)
  if left.any(old_lock => is_locked(@after.locked, old_lock.to)) { return true }
  entered = @old_locks.filter(old_lock => to.starts_with(old_lock.to))
  if entered.any(old_lock => not from.starts_with(old_lock.from) or old_lock.apply(from) != to) {
    return true
  }

  // An unreadable folder keeps its bytes wherever it goes.
  if not entered.is_empty() { return false }

  // Otherwise it's only let go if nothing shows that the unreadable folder was there last night.
  if @is_traceable(lock, at) { return false }
  held = List
    .filled_by(@before.files.size, other => other)
    .filter(other => @was_listed(other) and @is_traceable(lock, other))
  not held.any(other => @was_remembered(other)) and @bytes_where(other => held.has(other)) <= growth
}

fn Debt.follow(edit self, turn: Turn) {
  was_owed = copy @is_owed

  // What wasn't counted looks like growth, as does what's taken as copied out of an unreadable
  // folder.
  growth = @masked + turn.bytes_where(at => {
    turn.is_listed(at)
      and (was_owed.get(at) != true or turn.is_taken_as_copied(at))
      and not turn.is_in_remembered_folder(at)
  })

  @is_owed = List.filled_by(turn.after.files.size, at => {
    turn.is_listed(at) or (was_owed.get(at) == true and not turn.is_let_go(at, growth))
  })

  pooled =
    turn.bytes_where(at => @is_owed[at] and not turn.is_listed(at) and not turn.was_remembered(at))
  if turn.after.locked.is_empty() {
    @masked = 0
  } else if turn.after.locked != turn.before.locked {
    @masked = min(growth, @masked + pooled)
  }
}

// `squeeze` gives up detail before each night.
fn check_nights(seed: u64, squeeze: fn(edit Disk)) {
  var world = World(seed), disk = disk_with(world.listing())
  var debt = Debt { is_owed: List.filled(world.files.size, true) }
  max_events = 3 + world.rng.below(12)
  for day in 1..=8 {
    squeeze(edit disk)
    turn = take_turn(edit world, disk, max_events)
    debt.follow(turn)
    disk.record(day, world.listing())
    expect disk.used() >= turn.bytes_where(at => debt.is_owed[at]) - debt.masked
  }

  // No guess outlasts the folders that it's about.
  world.locked.clear()
  disk.record(9, world.listing())
  expect disk.used() == world.bytes() and disk.snapshot.hidden.is_empty()
}

// Few of the worlds have the right events on one night, so each seed makes several.
const worlds_per_seed: u64 = 10

test "amid moves and writes, no unreadable bytes are lost at any level of detail" (
  seed: u64,
  detail: Detail,
) {
  for offset in 0..worlds_per_seed {
    check_nights(seed +% offset, (edit disk) => disk.prune(detail))
  }
}

type TightLimit = Int where 1024 <= it <= 8192

test "amid moves and writes, no unreadable bytes are lost under a tight limit" (
  seed: u64,
  limit: TightLimit,
) {
  for offset in 0..worlds_per_seed {
    check_nights(seed +% offset, (edit disk) => disk = saved_within(limit, disk))
  }
}

test "deleted bytes that are counted in an unreadable folder are released by one listing" {
  (detail, others) = (each(Detail.all), each("1 other/c", "1 other/c, ? lost+found"))
  (private, left) = each((", 10 private/b", 11), ("", 1))
  var disk = disk_with(listed("50 old/a, 10 private/b, {others}"))
  for day in 1..=4 {
    disk.prune(detail)
    disk.record(day, listed(if day == 3 { "{others}{private}" } else { "{others}, ? private" }))
    expect disk.used() == if day < 3 { 61 } else { left }
  }
}

test "if two folders turned unreadable as they were deleted, it takes both to release them" {
  (first, second) = each(("a", "b"), ("b", "a"))
  var disk = disk_with(listed("50 old/x, 1 a/a, 1 b/b"))
  disk.record(1, listed("? a, ? b"))
  disk.record(2, listed("1 {first}/{first}, ? {second}"))
  expect disk.used() == 52
  disk.record(3, listed("? {first}, 1 {second}/{second}"))
  expect disk.used() == 52
  disk.record(4, listed("1 a/a, 1 b/b"))
  expect disk.used() == 2
}

// A folder that has some of the same file names as the inbox.
data Lookalike { place: Place, film: Size50, has_cover: Bool }
type Place = Int where 0 <= it <= 2
type Size50 = Int where 1 <= it <= 50
type Lookalikes = List<Lookalike> where 1 <= it.size <= 4

test "whatever looks like it, a folder that's moved out of sight frees nothing" (
  lookalikes: Lookalikes,
  is_new: Bool,
  detail: Detail,
) {
  inbox = "{1 << 40} inbox/a.mkv, 900 inbox/cover.jpg, 30 inbox/a.nfo"
  others = List.filled_by(lookalikes.size, at => {
    Lookalike { place, film, has_cover } = lookalikes[at]
    folder = ["other/{at}/inbox", "inbox{at}", "other/{at}/misc"][place]

    // One that's written that night may be the inbox itself, if it has half as many bytes.
    "{(1 << (film % if is_new { 39 } else { 41 })) + at} {folder}/a.mkv"
      + if has_cover { ", 900 {folder}/cover.jpg, 30 {folder}/a.nfo" } else { "" }
  })

  rest = "{1 << 42} other/c, {others.join(", ")}"
  first = listed("{inbox}, {1 << 41} private/b, {if is_new { "{1 << 42} other/c" } else { rest }}")
  var disk = disk_with(first)
  disk.prune(detail)
  disk.record(1, listed("? private, {rest}"))
  expect disk.used() >= first.bytes

  // A larger one that was too small to remember may be the inbox, moved and added to.
  if not is_new and lookalikes.all(other => other.film % 41 < 40) {
    expect disk.used() == first.bytes
  }
}
