import ./disk { Disk }
import ./samples { disk_with_room, listed, only_if }

// Beside these films, a folder gets a track when it changes by more than 100,000 bytes.
pub const films = "10000000000 films/all"

fn beside_films(last_day: Int, entries: fn(Int) -> Text) -> Disk {
  disk_with_room(last_day, day => "{films}, {entries(day)}", _ => none)
}

fn Disk.whole_since(self, folder: Str) -> Day? { whole_since(@history, @snapshot, folder) }

// As an earlier version would have saved it.
fn Disk.unnoted(self) -> Disk {
  var bare = copy self
  bare.history.forget_coverage()
  bare
}

const jump = 5_000_000

test "a folder that's small and quiet has no history" {
  expect beside_films(5, day => "{50_000 + day} docs/a").whole_since("docs") is none
}

test "a history that began late lacks the changes before it" {
  made =
    beside_films(9, day => "{50_000 + min(day, 3) + if day >= 6 { jump } else { 0 }} home/docs/a")
  expect each(made, made.unnoted()).whole_since(each("home", "home/docs")) == 3
}

test "it lacks nothing if the folder around it didn't change" {
  made = beside_films(9, day => "{50_000 + if day >= 6 { jump } else { 0 }} docs/a")
  expect each(made, made.unnoted()).whole_since("docs") == 0
}

test "a folder that's new or renamed lacks nothing, though small ones grew beside it" {
  made = beside_films(9, day => {
    "{50_000 + day} notes/a, "
      + if day < 6 { "900000000 inbox/trip/b" } else { "900000000 photos/trip/b, {jump} iso/c" }
  })

  expect each(made, made.unnoted()).whole_since(each("iso", "photos", "photos/trip")) == 0
}

test "a folder that's made again lacks its deletion" {
  made = beside_films(9, day => if day < 2 {
    "50000 tmp/a"
  } else if day < 6 {
    ""
  } else {
    "{jump} tmp/b"
  })

  expect each(made, made.unnoted()).whole_since("tmp") == 2
}

test "it does even if another small folder gained more on that night" {
  made = beside_films(9, day => {
    "{20_000 + only_if(day >= 2, 30_000)} notes/a, "
      + if day < 2 { "20000 tmp/a" } else if day < 6 { "" } else { "{jump} tmp/b" }
  })

  expect made.whole_since("tmp") == 2
}

test "a large folder that's quiet lacks nothing, if that was noted" {
  var made = beside_films(5, day => "{50_000 + day} notes/a")
  expect made.whole_since("films") == 0

  // Otherwise it's only known from then on.
  made = made.unnoted()
  expect made.whole_since("films") == 5
  for day in 6..=9 { made.record(day, listed("{films}, {50_000 + day} notes/a")) }
  expect made.whole_since("films") == 6
}

test "a large folder lacks what it gained before it was crowded out" {
  var made = beside_films(3, day => "{200_000_000 + 1000 * min(day, 2)} docs/a")
  made.history.prune(made.snapshot.sizes(), max_tracks: 1)
  made.record(4, listed("{films}, 200002000 docs/a"))
  expect made.whole_since("docs") == 2
}

test "a history that began with a night's second listing lacks the first" {
  var made = beside_films(3, day => "{50_000 + only_if(day == 3, 7)} docs/a")
  made.record(3, listed("{films}, {jump} docs/a"))
  expect made.whole_since("docs") == 3
}

test "a history that's brought by a move says nothing of the folder that it joins" {
  made = beside_films(9, day => {
    camera = if day < 7 { "camera" } else { "home/camera" }
    "{50_000 + min(day, 4)} home/a, {(10 + day) * jump} {camera}/door"
  })

  expect made.whole_since("home") == 4 and made.whole_since("home/camera") == 0
}
