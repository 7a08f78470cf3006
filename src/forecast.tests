import ./samples { home_server, listed }

fn disk_of(capacity: Int, nights: Int, entries: fn(Int) -> Text) -> Disk {
  var made = Disk { ..Disk.empty(0), capacity }
  for day in 0..=nights { made.record(day, listed(entries(day))) }
  made
}

test "a disk fills at a peak, long before its average does" {
  server = home_server(30)
  found = outlook(server, 30, 21)
  expect found.full_on == 41 and found.verdict == :fills
  expect found.culprits.map(culprit => "{culprit.source.path} {culprit.rise >> 30}")
    == ["backups 80", "camera 22"]
  expect outlook(server, 30, 11).verdict == :fills
  expect outlook(server, 30, 10).verdict == :lasts
  expect outlook(server, 31, 10).verdict == :fills
}

type Length = Int where 2 <= it <= 8
type Rate = Int where 1 <= it <= 500

test "the day is the one on which the disk would really fill" (
  growth: Rate,
  fill: Rate,
  first: Length,
  second: Length,
) {
  sizes = List.filled_by(1000, day => [growth * day, fill * (day % first), 300 * (day % second)])
  capacity = 60 * growth + fill * first + 300 * second
  recorded = disk_of(capacity, 25, day => {
    "{sizes[day][0]} log/a, {sizes[day][1]} cache/b, {sizes[day][2]} backup/c"
  })

  expect outlook(recorded, 25, 21).full_on == sizes.find_where(parts => parts.sum() >= capacity)
}

test "a one-time jump isn't projected" {
  recorded = disk_of(1000, 20, day => if day < 19 { "5 a/x" } else { "5 a/x, 900 b/y" })
  found = outlook(recorded, 20, 21)
  expect found.verdict == :lasts and found.full_on is none and found.peak == 905
}

test "a shrinking folder only offsets growth until it's empty" {
  recorded = disk_of(400, 20, day => "{10 * day} a/x, {250 - 10 * day} b/y")
  expect outlook(recorded, 20, 21).full_on == 40
}

test "a good forecast is doubted if its evidence is poor" {
  expect outlook(disk_of(99, each(0, 6), _ => "5 a/x"), 6, 21).verdict == :unsure(:too_few_nights)
  expect outlook(disk_of(99, 7, _ => "5 a/x, ? lost+found"), 10, 21).verdict == :lasts
  expect outlook(disk_of(99, 7, _ => "5 a/x"), 11, 21).verdict == :unsure(:out_of_date)
  expect outlook(disk_of(99, 7, _ => "? ."), 7, 21).verdict == :unsure(:unreadable)
  expect outlook(disk_of(99, 7, day => if day < 7 { "5 a/x" } else { "? a" }), 7, 21).verdict
    == :unsure(:unreadable)
}

test "an unreadable folder is taken to have kept growing" {
  recorded = disk_of(300, 20, day => if day <= 12 { "{10 * day} a/x" } else { "? a" })
  found = outlook(recorded, 20, 21)
  expect found.full_on == 30 and found.verdict == :fills
}

test "only a few folders are named, and the rest are the remainder" {
  recorded =
    disk_of(840, 10, day => List.filled_by(7, at => "{(at + 1) * day} {at}/{at}").join(","))
  found = outlook(recorded, 10, 21)
  expect found.full_on == 30
  expect found.culprits.map(culprit => culprit.rise) == [140, 120, 100, 80, 60]
  expect found.remainder == 60
}
