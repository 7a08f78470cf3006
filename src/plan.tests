import random
import ./folders
import ./habits { Habit }
import ./room
import ./samples { disk_with_room, listed, only_if }

// A cycle comes round, or a jump comes, within a week.
fn sizes_within_a_week(habit: Habit, last_day: Int, edit rng: random.Rng) -> List<Int> {
  turn = 2 + rng.below(6)
  habit.sizes(last_day, turn, edit rng)
}

const places: List<Text> = ["a", "a/b", "a/b/c", "a-z", "d"]

type Place = Int where 0 <= it < 5
type Nights = Int where 0 <= it <= 24
type Delay = Int where 0 <= it <= 4

// Each of the places has a habit, and so has whatever takes room outside the listing.
data Scene {
  habits: [Habit; 5],
  unlisted: Habit,
  locked: Place?,  // It turns unreadable three nights before the latest.
  nights: Nights,
  delay: Delay,  // The days from the latest night to today.
  trip: Nights,
  seed: u64,
}

fn Scene.today(self) -> Day { @nights + @delay }

fn Scene.disk(self) -> Disk {
  var rng = random.new(@seed), sizes = List<List<Int>>()
  for habit in @habits { sizes.push(sizes_within_a_week(habit, @nights, edit rng)) }
  sizes.push(sizes_within_a_week(@unlisted, @nights, edit rng))
  taken = List.filled_by(@nights + 1, day => sizes.sum(each => each[day]))
  size = (taken.max() else 0) + rng.below(4000)
  disk_with_room(@nights, day => @entries(day, sizes), day => size - taken[day])
}

fn Scene.entries(self, day: Int, sizes: [List<Int>]) -> Text {
  var entries = List<Text>()
  for at, place in places {
    if @locked is some(locked) and day >= @nights - 3 and folders.is_within(place, places[locked]) {
      if at == locked { entries.push("? {place}") }
    } else {
      entries.push("{sizes[at][day]} {place}/file{at}")
    }
  }

  entries.join(",")
}

test "with no steps, the verdict and the peak are the report's" (scene: Scene) {
  recorded = scene.disk()
  tried = try_out(recorded, Steps {}, scene.today(), scene.trip)
  reported = forecast.outlook(recorded, scene.today(), scene.trip)
  expect tried.verdict == reported.verdict and tried.peak == reported.peak
}

// It has plenty of room, which is only given on the first night.
fn roomy_disk(nights: Int, entries: fn(Int) -> Text) -> Disk {
  disk_with_room(nights, entries, day => if day == 0 { 1_000_000 } else { none })
}

// How far the peak of a three-week trip is above the bytes in use.
fn rise_with(recorded: Disk, chosen: Steps, delay: Int = 0) -> Int {
  try_out(recorded, chosen, recorded.history.latest().day + delay, 21).peak - recorded.used()
}

test "a pause stops a folder and those within it, and no other" {
  recorded = roomy_disk(10, day => "{day} a/x, {10 * day} a/b/y, {100 * day} a-z/z, 5 d/w")
  (path, pace) = each(("a", 100), ("a/b", 101), ("a-z", 11), ("d", 111), (folders.top, 0))
  expect rise_with(recorded, Steps { paused: [path] }) == 21 * pace
}

test "a paused folder goes on until today" {
  recorded = roomy_disk(28, day => "{10 * day} camera/x, {1 + 100 * (day % 7)} backups/y")
  delay = each(0..7)
  expect rise_with(recorded, Steps { paused: ["backups", "camera"] }, delay) == 110 * delay
}

test "a pause stops cleanups too" {
  recorded = roomy_disk(27, day => {
    "{10 * day} camera/x, {1 + 100 * (day % 7)} backups/y, {900 - 4 * day} queue/z"
  })

  expect rise_with(recorded, Steps {}, delay: 1) == 21 * 6
  expect rise_with(recorded, Steps { paused: ["queue"] }) == 21 * 10
  expect try_out(recorded, Steps {}, 27, 3).peak == recorded.used()
  expect try_out(recorded, Steps { paused: ["backups"] }, 27, 3).peak == recorded.used() + 3 * 6
}

test "a paused folder keeps what it has gained while it couldn't be read" {
  (last_free, unseen) = each((0, 80), (15, 50), (20, 0))
  recorded = disk_with_room(
    20,
    day => if day <= 12 { "{10 * day} a/x" } else { "? a" },
    day => if day <= last_free { 1000 - 10 * day } else { none },
  )

  paused = Steps { paused: ["a"] }
  expect rise_with(recorded, paused) == unseen and rise_with(recorded, paused, 2) == unseen + 20
  expect try_out(recorded, paused, 20, 21).verdict == :unsure(:unreadable)
}

test "room that's lost outside the listing goes on being lost" {
  recorded = disk_with_room(10, day => "{5 * day} a/x", day => 1000 - 7 * day)
  expect rise_with(recorded, Steps { paused: [each("a", folders.top)] }) == 21 * 2
}

test "pausing the only folder that changes saves the disk" (
  habit: Habit,
  nights: Nights,
  interval: Delay,
  seed: u64,
) {
  var rng = random.new(seed)
  today = 8 + nights
  sizes = sizes_within_a_week(habit, today, edit rng)
  size = 1 + (sizes.max() else 0)
  recorded = disk_with_room(
    today,
    day => "{sizes[day]} a/x",
    day => if (today - day) % (1 + interval) == 0 { size - sizes[day] } else { none },
  )

  expect try_out(recorded, Steps { paused: ["a"] }, today, 21).verdict == :lasts
}

// The free room falls by 3 a day, and 30 is left. A camera takes 1 of those. The films' two gains
// are taken for one-time jumps, so the forecast misses some of the rest.
fn disk_with_falling_room() -> Disk {
  disk_with_room(
    9,
    day => "{100 + only_if(day >= 2, 2) + only_if(day >= 7, 2)} films/x, {1 + day} camera/y",
    day => 57 - 3 * day,
  )
}

test "the doubt about falling room allows for the growth that's stopped, and no more" {
  (paused, today, last_day): (List<Text>, Day, Day) =
    each(([], 9, 19), (["films"], 9, 19), (["camera"], 9, 24), (["camera"], 11, 23))
  recorded = disk_with_falling_room()
  expect try_out(recorded, Steps { paused }, today, last_day - today).verdict
    == :unsure(:room_running_out)
  expect try_out(recorded, Steps { paused }, today, last_day - today - 1).verdict == :lasts
}

test "growth is stopped though it was unseen, or the nights that showed it are gone" {
  (locked_from, locked_until) = each((99, 99), (35, 99), (35, 42))
  var recorded = disk_with_room(
    45,
    day => if locked_from <= day < locked_until { "? a" } else { "{10 * day} a/x" },
    day => if day % 10 == 0 { 600 - 10 * day } else { none },
  )

  recorded.history.keep_days(each(15, 124))
  parts = Steps { paused: ["a"] }.apply(recorded, forecast.parts_of(recorded), 45).parts
  expect room.runs_out(recorded, 66) and not room.runs_out(recorded, 66, parts)
}

// The downloads gain this much a day, and are emptied by hand five times in 46 nights.
fn downloaded(day: Int, pace: Int) -> Int {
  emptied = [0, 6, 17, 21, 35, 44].filter(cleanup => cleanup <= day).max() else 0
  pace * (1 + day - emptied)
}

test "the doubt about irregular cleanups allows for a pause" {
  var recorded = roomy_disk(46, day => "{downloaded(day, 20)} tv/x, {downloaded(day, 10)} cache/y")
  (paused, capacity, verdict): (List<Text>, Int, Verdict) = each(
    ([], 720, :unsure(:relies_on_clearing("tv"))),
    (["tv"], 300, :unsure(:relies_on_clearing("cache"))),
    (["tv"], 301, :lasts),
    (["cache", "tv"], 91, :lasts),
  )

  recorded.state_capacity(capacity)
  expect try_out(recorded, Steps { paused }, 46, 21).verdict == verdict
}

test "a deletion takes its bytes and its growth from the latest night on" {
  recorded = roomy_disk(10, day => "{day} a/x, {10 * day} a/b/y, 500 a/old/z, {100 * day} d/w")
  (path, bytes, pace) = each(("a", 610, 100), ("a/b", 100, 101), ("a/old", 500, 111))
  delay = each(0, 3)
  expect rise_with(recorded, Steps { deleted: [path] }, delay) == (21 + delay) * pace - bytes
}

test "a deletion can save a disk that's full, even on its first night" {
  recorded = disk_with_room(each(0, 7), _ => "5 a/x, 7 b/y", _ => 0)
  today = recorded.history.latest().day
  tried = try_out(recorded, Steps { deleted: ["a"] }, today, 21)
  expect tried.peak == 7
  expect tried.verdict == if today == 0 { :unsure(:too_few_nights) } else { :lasts }
}

test "within a cycle, deletions only count beyond what it was holding" {
  today = each(28..35)
  recorded = roomy_disk(today, day => {
    "{1 + 100 * (day % 7)} backups/x, 250 backups/old/y, 150 backups/older/z, 70 films/w"
  })

  held = 100 * (today % 7)
  (deleted, counted): (List<Text>, Int) = each(
    (["backups/old"], max(250 - held, 0)),
    (["backups/old", "backups/older"], max(400 - held, 0)),
    (["films"], 70),
  )

  expect rise_with(recorded, Steps { deleted }) == 600 - held - counted
  expect rise_with(recorded, Steps { deleted: ["backups"] }) == -401 - held
}

test "a folder that's shrinking can't free what's been deleted from it" {
  recorded = roomy_disk(10, day => "{200 - 10 * day} queue/x, 60 queue/old/y, {20 * day} camera/z")
  expect rise_with(recorded, Steps { deleted: [each("queue", "queue/old")] }) == 21 * 20 - 160
}

test "what couldn't be read frees nothing, and is only paused" {
  recorded = disk_with_room(
    20,
    day => "{day} a/x, " + if day < 20 { "{10 * day} a/b/y" } else { "? a/b" },
    day => 1000 - 11 * day,
  )

  (path, rise) = each(("a", 2 * 10 - 20), ("a/b", 2 * 10 + 23))
  expect rise_with(recorded, Steps { deleted: [path] }, delay: 2) == rise
  expect try_out(recorded, Steps { deleted: [path] }, 22, 21).verdict == :unsure(:unreadable)
}

test "the doubt about falling room allows for the bytes that are freed" {
  // The camera holds 10, and the films 104.
  (path, last_day) = each(("camera", 29), ("films", 54))
  recorded = disk_with_falling_room()
  today = each(9, 11)
  chosen = Steps { deleted: [path] }
  expect try_out(recorded, chosen, today, last_day - today).verdict == :unsure(:room_running_out)
  expect try_out(recorded, chosen, today, last_day - today - 1).verdict == :lasts
}

test "the doubt about irregular cleanups allows for a deletion" {
  var recorded = roomy_disk(46, day => "{downloaded(day, 20)} tv/x, 100 films/y")
  (path, capacity, verdict): (Text, Int, Verdict) = each(
    ("films", 480, :unsure(:relies_on_clearing("tv"))),
    ("films", 481, :lasts),
    ("tv", 101, :lasts),
  )

  recorded.state_capacity(capacity)
  expect try_out(recorded, Steps { deleted: [path] }, 46, 21).verdict == verdict
}

// What's done to each of the places.
type Choice = leave | delete | pause

fn steps_of(recorded: Disk, choices: [Choice; 5]) -> Steps {
  var deleted = List<Text>(), paused = List<Text>()
  for at, place in places {
    // One that's in a folder that has never been read isn't known.
    _ = steps.choose(recorded, [place], []) catch _ { continue }
    if choices[at] is :delete { deleted.push(place) }
    if choices[at] is :pause { paused.push(place) }
  }

  steps.choose(recorded, deleted, paused) catch _ { panic("each is known") }
}

// Whether the disk would fill or have either doubt that room can end, if it had this much more.
fn is_at_risk(recorded: Disk, chosen: Steps, scene: Scene, extra: Int) -> Bool {
  Effect { parts, freed } = chosen.apply(recorded, forecast.parts_of(recorded), scene.today())
  capacity = recorded.capacity + freed + extra
  latest = recorded.history.latest().day
  return_day = scene.today() + scene.trip
  for day in latest + 1..=return_day {
    if recorded.used() + parts.sum(part => part.rise(day)) >= capacity { return true }
    if recorded.used() + parts.sum(part => part.untended().rise(day)) >= capacity { return true }
  }

  recorded.used() >= capacity or room.runs_out(recorded, return_day, parts, freed + extra)
}

test "the amount to free is just enough, and spare room changes nothing else" (
  scene: Scene,
  choices: [Choice; 5],
  spare: u16?,
) {
  recorded = scene.disk()
  chosen = steps_of(recorded, choices)
  kept = Int(spare else 0)
  tried = try_out(recorded, chosen, scene.today(), scene.trip, kept)
  expect not is_at_risk(recorded, chosen, scene, tried.to_free - kept)
  expect tried.to_free == 0 or is_at_risk(recorded, chosen, scene, tried.to_free - kept - 1)

  plain = try_out(recorded, chosen, scene.today(), scene.trip)
  expect tried.verdict == plain.verdict and tried.peak == plain.peak

  // The other doubts come first, so they can't show whether there's room enough.
  if plain.verdict is :unsure(:too_few_nights | :out_of_date | :unreadable) { return }
  expect (plain.verdict is :lasts) == (plain.to_free == 0)
}

test "once that much has really been freed, the report has neither doubt" {
  recorded = disk_with_room(
    46,
    day => "{downloaded(day, 20)} tv/x, {3 * day} camera/y, 5000 films/z",
    day => 600 - downloaded(day, 20) - 4 * day,
  )

  to_free = try_out(recorded, Steps {}, 46, 21).to_free
  (freed, verdict): (Int, Verdict) =
    each((to_free, :lasts), (to_free - 1, :unsure(:relies_on_clearing("tv"))))
  var after = copy recorded
  after.record(46, listed("{downloaded(46, 20)} tv/x, {3 * 46} camera/y, {5000 - freed} films/z"))
  expect forecast.outlook(after, 46, 21).verdict == verdict
}

test "the amount to free ends the doubt about falling room" {
  recorded = disk_with_falling_room()
  expect try_out(recorded, Steps {}, 9, 21).to_free == 21 * 3 - 30 + 1
  expect try_out(recorded, Steps { paused: ["camera"] }, 9, 21).to_free == 21 * 2 - 30 + 1
  expect try_out(recorded, Steps {}, 9, 9).to_free == 0
}

fn Plan.offered(self) -> List<Text> { @offers.map(offer => "{offer.path} {offer.left}") }

test "each offer is just enough, and is what a plan with that pause would ask for" (
  scene: Scene,
  choices: [Choice; 5],
  spare: u16?,
) {
  recorded = scene.disk()
  chosen = steps_of(recorded, choices)
  kept = Int(spare else 0)
  for offer in try_out(recorded, chosen, scene.today(), scene.trip, kept).offers {
    expect places.has(offer.path)
    more = steps.choose(recorded, chosen.deleted, chosen.paused + [offer.path])
    expect more != chosen and not is_at_risk(recorded, more, scene, offer.left - kept)
    expect offer.left == try_out(recorded, more, scene.today(), scene.trip, kept).to_free
  }
}

test "five pauses are offered, by what's left and then by name" {
  recorded = disk_with_room(
    10,
    day => "{3 * day} a/x, {9 * day} b-z/y, {8 * day} b/z, {4 * day} d/u, {4 * day} c/v, {5 * day} e/w",
    day => 581 - 33 * day,
  )

  tried = try_out(recorded, Steps {}, 10, 10)
  expect tried.to_free == 80 and tried.offered() == ["b 0", "b-z 0", "e 30", "c 40", "d 40"]
}

test "a pause is only offered if it cuts the amount by a twentieth" {
  recorded = disk_with_room(10, day => "{100 * day} a/x, {day} b/y", day => 1821 - 101 * day)
  expect try_out(recorded, Steps {}, 10, 10).offered() == ["a 0", "b 190"]
  expect try_out(recorded, Steps {}, 10, 10, spare: 1).offered() == ["a 0"]
}

test "only folders that a report could name are offered" {
  recorded = disk_with_room(
    10,
    day => "{10 * day} log.txt, {20 * day} media/camera/x, 500 media/films/y",
    day => 700 - 60 * day,
  )

  expect try_out(recorded, Steps {}, 10, 10).offered() == ["media/camera 301"]
}

test "a folder is offered if the disk relies on its being cleared" {
  var recorded = roomy_disk(46, day => "{downloaded(day, 20)} tv/x")
  recorded.state_capacity(400)
  tried = try_out(recorded, Steps {}, 46, 21)
  expect tried.verdict == :unsure(:relies_on_clearing("tv"))
  expect tried.to_free == 81 and tried.offered() == ["tv 0"]
}

test "no pause alone is offered for a disk that would fill before today" {
  recorded = disk_with_room(10, day => "{10 * day} a/x", day => 115 - 10 * day)
  expect try_out(recorded, Steps {}, 12, 21).offered() == ["a 6"]
}

type Rate = Int where 1 <= it <= 300
type Length = Int where 2 <= it <= 8

// A disk whose future is known, so that a plan can be carried out on it.
data Server { growth: Rate, fill: Rate, length: Length, shrinkage: Rate, lost: u8, room: u16 }

const server_folders: List<Text> = ["backups", "camera", "films", "queue"]
const server_nights = 30

fn Server.bytes_in(self, folder: Str, day: Int) -> Int {
  match folder {
    "backups" => @fill * (day % @length)
    "camera" => @growth * day
    "films" => 900
    else => @shrinkage * max(server_nights + 10 - day, 0)
  }
}

fn Server.taken(self, chosen: Steps, today: Day, day: Day) -> Int {
  @lost * day + server_folders.sum(folder => {
    if chosen.deleted.has(folder) { return 0 }
    @bytes_in(folder, if chosen.paused.has(folder) { min(day, today) } else { day })
  })
}

// The most that's taken from the latest night until three weeks from today.
fn Server.true_peak(self, chosen: Steps, today: Day) -> Int {
  days = today + 21 - server_nights
  highest(List.filled_by(days + 1, ahead => @taken(chosen, today, server_nights + ahead)))
}

test "any line of advice, really carried out, leaves the spare room" (
  server: Server,
  choices: [Choice; 4],
  delay: Delay,
  spare: u16,
) {
  taken = List.filled_by(server_nights + 1, day => server.taken(Steps {}, day, day))
  size = highest(taken) + server.room
  recorded = disk_with_room(
    server_nights,
    day => server_folders
      .map(folder => "{server.bytes_in(folder, day)} {folder}/{folder}")
      .join(","),
    day => size - taken[day],
  )

  var chosen = Steps {}
  for at, folder in server_folders {
    if choices[at] is :delete { chosen.deleted.push(folder) }
    if choices[at] is :pause { chosen.paused.push(folder) }
  }

  today = server_nights + delay
  tried = try_out(recorded, chosen, today, 21, spare)
  expect tried.peak + Int(server.lost) * server_nights == server.true_peak(chosen, today)
  expect server.true_peak(chosen, today) - tried.to_free + spare < size
  for offer in tried.offers {
    expect server.true_peak(chosen.and_pause(offer.path), today) - offer.left + spare < size
  }
}
