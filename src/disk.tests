// These tests record a random world night by night, with any level of detail.
import random
import ./samples { disk_with, listed, only_if }
import ./worlds { File, World }

fn Disk.changes_on(self, day: Day) -> List<Int> {
  @history.tracks.map((_, track) => track.change_on(day))
}

test "whatever happens, each night's changes add up" (seed: u64, detail: Detail) {
  var world = World(seed), disk = disk_with(world.listing())
  for day in 1..=6 {
    for _ in 0..world.rng.below(8) { world.change_anything() }
    disk.record(day, world.listing())
    disk.prune(detail)
    expect disk.snapshot.bytes() == disk.used()
    if world.locked.is_empty() { expect disk.used() == world.bytes() }
    for past in 1..=day {
      nights = disk.history.nights
      expect disk.changes_on(past).sum() == nights[past].used - nights[past - 1].used
    }
  }
}

test "moving folders changes nothing" (seed: u64, detail: Detail) {
  var world = World(seed), disk = disk_with(world.listing())
  for day in 1..=4 {
    disk.prune(detail)
    for _ in 0..world.rng.below(12) { _ = world.move() }
    disk.record(day, world.listing())
    expect disk.changes_on(day).all(bytes => bytes == 0)
  }
}

test "amid moves, no more growth is counted than was written" (seed: u64, detail: Detail) {
  var world = World(seed), disk = disk_with(world.listing())
  for day in 1..=4 {
    disk.prune(detail)
    before = world.bytes()
    for _ in 0..world.rng.below(12) {
      if world.rng.below(4) == 0 { world.write() } else { _ = world.move() }
    }

    disk.record(day, world.listing())
    expect disk.changes_on(day).sum(bytes => max(bytes, 0)) == world.bytes() - before
  }
}

test "unreadable folders never make the disk look emptier" (seed: u64, detail: Detail) {
  check_unreadable(seed, detail)
}

test "folders are locked and unlocked on the same night" {
  check_unreadable(5639096309189893055, :modest)
  check_unreadable(7448203990446466942, :scant)
}

fn check_unreadable(seed: u64, detail: Detail) {
  var world = World(seed), disk = disk_with(world.listing())
  for day in 1..=8 {
    disk.prune(detail)
    for _ in 0..world.rng.below(4) { world.change_locks() }
    disk.record(day, world.listing())
    expect disk.used() >= world.bytes()
  }
}

fn growing(disk: Disk) -> List<Text> {
  sources.find(disk.history)
    .filter(source => source.pattern.rate > 0.5)
    .map(source => { "{source.path} {source.pattern.rate.round()}" })
}

test "a growing folder takes its history to its new name" {
  var disk = disk_with(listed("1000 cam/x"))
  for day in 1..=20 {
    folder = if day < 15 { "cam" } else { "video/door" }
    disk.record(day, listed("{1000 + 10 * day} {folder}/x"))
  }

  expect growing(disk) == ["video/door 10"]
}

test "it keeps that history if it goes on growing, whatever is made at its old path" {
  (stray, pace) = each((1, 0), (500, 0), (1, 10))
  var disk = disk_with(listed("1000 cam/x"))
  for day in 1..=30 {
    folder = if day < 15 { "cam" } else { "video/door" }
    others = if day < 16 { "" } else { ", {stray + pace * (day - 16)} cam/notes" }
    disk.record(day, listed("{1000 + 10 * day} {folder}/x{others}"))
  }

  expect disk.history.tracks["video/door"].changes.values().sum() == 300
}

test "a weekly job keeps its history between runs, though a note is left at its old path" {
  var disk = disk_with(listed("1000 dumps/x"))
  for day in 1..=26 {
    folder = if day < 23 { "dumps" } else { "db/dumps" }
    note = if day < 24 { "" } else { ", 5 dumps/moved.txt" }
    disk.record(day, listed("{1000 + 70 * (day / 7)} {folder}/x{note}"))
  }

  expect growing(disk) == ["db/dumps 10"]
}

test "a folder that's moved back and forth takes its history each time" {
  var disk = disk_with(listed("1000 cam/x"))
  for day in 1..=19 {
    disk.record(day, listed("{1000 + 10 * day} {if day / 5 % 2 == 0 { "cam" } else { "door" }}/x"))
  }

  expect growing(disk) == ["door 10"]
}

test "a folder that used to be filed away takes its history to a new name" {
  var disk = Disk.empty(0)
  for day in 0..=20 {
    folder = if day < 15 { "inbox" } else { "incoming" }
    first = if day < 5 { "{100 + 10 * day} inbox/x" } else { "140 archive/1/x" }
    second = if day < 6 { "" } else { ", {10 * (day - 5)} {folder}/y" }
    disk.record(day, listed(first + second))
  }

  expect growing(disk) == ["incoming 10"]
}

test "a folder that comes back takes no history from those that its files joined" {
  var disk = Disk.empty(0)
  for day in 0..=12 {
    loose = if day < 10 { "900 inbox/x" } else { "900 photos/x" }
    fresh = if day < 11 { "" } else { ", 50 inbox/z" }
    disk.record(day, listed("{10 + 10 * min(day, 8)} photos/2024/y, {loose}{fresh}"))
  }

  expect disk.history.tracks["photos/2024"].changes.values().sum() == 80
}

test "an archive that folders are moved into isn't growing" {
  var disk = disk_with(listed("5 cam/x, 5 archive/y"))
  for day in 1..=20 {
    entries = List.filled_by(day, made => {
      folder = if day - made > 3 { "archive" } else { "cam" }
      "100 {folder}/{made}/{made}.mp4"
    })

    disk.record(day, listed("5 cam/x, 5 archive/y, {entries.join(",")}"))
  }

  expect growing(disk) == ["cam 100"]
}

test "a film isn't growth if it's moved, and its small files come or go that night" {
  (junk, thumbnails) = each((0, 200), (3, 0))
  var first = listed("50000 inbox/film/film.mkv"), second = listed("50000 library/film/film.mkv")
  for at in 0..junk { first.add("1\tinbox/film/{at}.txt") }
  for at in 0..thumbnails { second.add("1\tlibrary/film/{at}.jpg") }

  var disk = disk_with(first)
  disk.record(1, second)
  expect disk.changes_on(1).sum(bytes => bytes.abs()) == junk + thumbnails
}

type FileCount = Int where 1 <= it <= 40
type NewFileCount = Int where 0 <= it <= 400

test "however much is added to a folder as it moves, only that is growth" (
  old_files: FileCount,
  new_files: NewFileCount,
  seed: u64,
) {
  var rng = random.new(seed), first = listed("7 other/x"), second = copy first
  for at in 0..old_files + new_files {
    bytes = 1 + rng.below(10.pow(1 + rng.below(9)))
    if at < old_files { first.add("{bytes}\tinbox/{seed}-{at}") }
    second.add("{bytes}\tphotos/trip/{seed}-{at}")
  }

  var disk = disk_with(first)
  disk.record(1, second)
  expect disk.changes_on(1).sum(bytes => bytes.abs()) == second.bytes - first.bytes
}

// Beside this film, any folder of under a million bytes is too small to remember.
const film = "1000000000000 films/a.mkv"

test "a camera is named though each of its folders is too small to remember" {
  var disk = disk_with(listed("{film}, 990000 scans/1/a, 900000 scans/2/b"))
  for day in 1..=20 {
    clips = List.filled_by(20 * day, at => "900000 cam/{at}/{at}.mp4").join(",")
    disk.record(day, listed("{film}, 990000 scans/1/a, 900000 scans/2/b, {clips}"))
  }

  expect growing(disk) == ["cam 18000000"]
}

type Depth = Int where 0 <= it <= 3
type ClipsPerNight = Int where 15 <= it <= 30

test "small folders that pile up are traced to where they are, and ones that move aren't" (
  depth: Depth,
  clips: ClipsPerNight,
  seed: u64,
) {
  var world = World(seed)
  for edit file in world.files { file.bytes = 1 + file.bytes % 20_000 }
  camera = "{"0/".repeat(depth)}cam"
  var disk = Disk.empty(0)
  for day in 0..=8 {
    var tonight = world.listing()
    tonight.add(film.replace(" ", "\t"))
    for at in 0..(day + 1) * clips { tonight.add("900000\t{camera}/{at}/{at}.mp4") }
    disk.record(day, tonight)
    _ = world.move()
  }

  // A move may mask some of the growth, by as much as it moves.
  found = sources.find(disk.history).max_by(source => source.pattern.rate)
  expect found?.path == camera
  for path, track in disk.history.tracks {
    is_on_the_way = folders.is_within(camera, path) or folders.is_within(path, camera)
    expect is_on_the_way or track.changes.all((_, bytes) => bytes <= 0)
  }
}

// What each folder with a history gained on one night, with all that's within it.
fn Disk.gained_within(self, folder: Str, day: Day) -> Int {
  @history.changes_within(folder).filter(change => change.day == day).sum(change => change.bytes)
}

test "if folders are only copied and added to, each byte is charged to where it was written" (
  seed: u64,
) {
  var world = World(seed)
  for edit file in world.files { file.bytes = 1_000_000 + file.bytes % 1_000_000 }
  var disk = disk_with(world.listing())
  for day in 1..=4 {
    before = copy world.files
    original = "{world.rng.below(3)}/"
    for edit file in world.files {
      if world.rng.below(3) == 0 { file.bytes += 10_000 + world.rng.below(3_000_000) }
    }

    world.files += before
      .filter(file => file.path.starts_with(original))
      .map(file => File { ..file, path: "backups/{day}/{file.path}" })
    disk.record(day, world.listing())
    expect disk.history.latest().moves.is_empty()
    for folder in ["0", "1", "2", "backups"] {
      (was, now) = (bytes_within(before, folder), bytes_within(world.files, folder))
      expect disk.gained_within(folder, day) == now - was
    }
  }
}

fn bytes_within(files: [File], folder: Str) -> Int {
  files.filter(file => folders.is_within(file.path, folder)).sum(file => file.bytes)
}

type Order = [u8; 4]

test "folders that have the same file names aren't growth when they take each other's places" (
  order: Order,
  vacated: Bool,
) {
  places =
    List.filled_by(4, at => at + if vacated { 1 } else { 0 }).sorted_by(place => order[place % 4])
  var disk = disk_with(listed(List.filled_by(4, at => "{50 + at} {at}/db").join(",")))
  disk.record(1, listed(List.filled_by(4, at => "{50 + at} {places[at]}/db").join(",")))
  expect disk.changes_on(1).all(bytes => bytes == 0)
}

// How many days each camera keeps.
type Cameras = List<Retention> where 2 <= it.size <= 4
type Retention = Int where 1 <= it <= 12

test "cameras that use the same file names are each charged their own change" (
  cameras: Cameras,
  files: FileCount,
  seed: u64,
) {
  var rng = random.new(seed), disk = Disk.empty(0), recorded = List<File>()
  for day in 0..=8 {
    before = copy recorded
    for camera, kept in cameras {
      recorded.retain(file => not folders.is_within(file.path, "cam{camera}/{day - kept}"))
      for hour in 0..files {
        // No two days come to the same size.
        bytes = 100 * (400_000_000 + rng.below(90_000_000)) + only_if(hour == 0, 4 * day + camera)
        recorded.push(File { path: "cam{camera}/{day}/{hour}.mp4", bytes })
      }
    }

    disk.record(day, listed(recorded.map(file => "{file.bytes} {file.path}").join(",")))
    if day == 0 { continue }
    for camera in 0..cameras.size {
      (was, now) = (bytes_within(before, "cam{camera}"), bytes_within(recorded, "cam{camera}"))
      expect disk.gained_within("cam{camera}", day) == now - was
    }
  }
}
