import ./disk { Disk }
import ./samples { disk_with, listed }

// Beside these films, a folder gets a track when it changes by more than 100,000 bytes.
const films = "10000000000 films/all"

fn disk_of(last_day: Int, entries: fn(Int) -> Text) -> Disk {
  var made = disk_with(listed("{films}, {entries(0)}"))
  for day in 1..=last_day { made.record(day, listed("{films}, {entries(day)}")) }
  made
}

fn Disk.whole_since(self, folder: Str) -> Day? { whole_since(@history, @snapshot, folder) }

const jump = 5_000_000

test "a folder that's small and quiet has no history" {
  expect disk_of(5, day => "{50_000 + day} docs/a").whole_since("docs") is none
}

test "a history that began late lacks the changes before it" {
  made = disk_of(9, day => "{50_000 + min(day, 3) + if day >= 6 { jump } else { 0 }} home/docs/a")
  expect made.whole_since(each("home", "home/docs")) == 3
}

test "it lacks nothing if the folder around it didn't change" {
  made = disk_of(9, day => "{50_000 + if day >= 6 { jump } else { 0 }} docs/a")
  expect made.whole_since("docs") == 0
}

test "a folder that's new or renamed lacks nothing, though small ones grew beside it" {
  made = disk_of(9, day => {
    "{50_000 + day} notes/a, "
      + if day < 6 { "900000000 inbox/trip/b" } else { "900000000 photos/trip/b, {jump} iso/c" }
  })

  expect made.whole_since(each("iso", "photos", "photos/trip")) == 0
}

test "a folder that's made again lacks its deletion" {
  made =
    disk_of(9, day => if day < 2 { "50000 tmp/a" } else if day < 6 { "" } else { "{jump} tmp/b" })
  expect made.whole_since("tmp") == 2
}
