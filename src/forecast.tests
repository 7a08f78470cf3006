import ./changes
import ./samples { disk_with_capacity, disk_with_room, home_server, listed, only_if }
import ./wording

test "a disk fills at a peak, long before its average does" {
  server = home_server(30)
  found = outlook(server, 30, 21)
  expect found.full_on == 41 and found.verdict == :fills
  expect found.culprits.map(culprit => "{culprit.source.path} {culprit.rise >> 30}")
    == ["backups 80", "camera 22"]
  expect outlook(server, 30, 11).verdict == :fills
  expect outlook(server, 30, 10).verdict == :lasts
  expect outlook(server, 31, 10).verdict == :fills
}

type Length = Int where 2 <= it <= 8
type Rate = Int where 1 <= it <= 500

test "the day is the one on which the disk would really fill" (
  growth: Rate,
  fill: Rate,
  first: Length,
  second: Length,
) {
  sizes = List.filled_by(1000, day => [growth * day, fill * (day % first), 300 * (day % second)])
  capacity = 60 * growth + fill * first + 300 * second
  recorded = disk_with_capacity(capacity, 25, day => {
    "{sizes[day][0]} log/a, {sizes[day][1]} cache/b, {sizes[day][2]} backup/c"
  })

  expect outlook(recorded, 25, 21).full_on == sizes.find_where(parts => parts.sum() >= capacity)
}

test "a one-time jump isn't projected" {
  recorded = disk_with_capacity(1000, 20, day => if day < 19 { "5 a/x" } else { "5 a/x, 900 b/y" })
  found = outlook(recorded, 20, 21)
  expect found.verdict == :lasts and found.full_on is none and found.peak == 905
}

test "a shrinking folder only offsets growth until it's empty" {
  recorded = disk_with_capacity(400, 20, day => "{10 * day} a/x, {250 - 10 * day} b/y")
  expect outlook(recorded, 20, 21).full_on == 40
}

test "a good forecast is doubted if its evidence is poor" {
  expect outlook(disk_with_capacity(99, each(0, 6), _ => "5 a/x"), 6, 21).verdict
    == :unsure(:too_few_nights)
  expect outlook(disk_with_capacity(99, 7, _ => "5 a/x, ? lost+found"), 10, 21).verdict == :lasts
  expect outlook(disk_with_capacity(99, 7, _ => "5 a/x"), 11, 21).verdict == :unsure(:out_of_date)
  expect outlook(disk_with_capacity(99, 7, _ => "? ."), 7, 21).verdict == :unsure(:unreadable)
  expect outlook(
    disk_with_capacity(99, 7, day => if day < 7 { "5 a/x" } else { "? a" }),
    7,
    21,
  ).verdict == :unsure(:unreadable)
}

test "an unreadable folder is taken to have kept growing" {
  recorded = disk_with_capacity(300, 20, day => if day <= 12 { "{10 * day} a/x" } else { "? a" })
  found = outlook(recorded, 20, 21)
  expect found.full_on == 30 and found.verdict == :fills
}

test "only a few folders are named, and the rest are the remainder" {
  recorded = disk_with_capacity(
    840,
    10,
    day => List.filled_by(7, at => "{(at + 1) * day} {at}/{at}").join(","),
  )
  found = outlook(recorded, 10, 21)
  expect found.full_on == 30
  expect found.culprits.map(culprit => culprit.rise) == [140, 120, 100, 80, 60]
  expect found.remainder == 60
}

// The same listings and the same room left, with nothing known of the room on earlier nights.
fn without_readings(take disk: Disk) -> Disk {
  var made = disk
  latest = made.history.latest().day
  for edit night in made.history.nights {
    if night.day < latest { night.measured_capacity = none }
  }

  made.history.earlier_readings.clear()
  made
}

fn Outlook.named(self) -> List<Text> {
  @culprits.map(culprit => "{culprit.source.path} {culprit.rise}")
}

test "the day is the one on which listed and unlisted bytes would really fill the disk" (
  growth: Rate,
  unlisted_growth: u8,
  fill: Rate,
  length: Length,
) {
  taken = List.filled_by(1000, day => (growth + unlisted_growth) * day + fill * (day % length))
  size = 60 * (growth + unlisted_growth) + fill * length
  recorded = disk_with_room(25, day => "{growth * day} log/a", day => size - taken[day])

  // Unlisted bytes that are there tonight aren't counted on to go away.
  levels = List.filled_by(1000, day => max(taken[day], taken[25] + growth * (day - 25)))
  expect outlook(recorded, 25, 21).full_on == levels.find_where(bytes => bytes >= size)
}

test "room that a cycle outside the listing will give back isn't counted on" {
  recorded = disk_with_room(25, day => "{day} log/a", day => 64 - day - 2 * (day % 2))
  expect outlook(recorded, 25, 21).full_on == 62
}

test "a one-time change in the room isn't projected, and doesn't hide a steady loss" {
  (jump, jump_day, pace) = (each(-500, 5000), each(1, 10, 20), each(0, 10))
  recorded =
    disk_with_room(20, _ => "5 a/x", day => 1000 - pace * day + only_if(day >= jump_day, jump))
  full_on: Int? = if pace == 0 { none } else { (1000 + jump) / pace }
  expect outlook(recorded, 20, 21).full_on == full_on
}

test "deleting files frees nothing while snapshots hold on to them" {
  recorded = disk_with_room(10, day => "{1000 - 3 * day} a/x", day => 40 - 2 * day)
  found = outlook(recorded, 10, 21)
  expect found.full_on == 20 and found.named() == ["{room.unlisted} 50"] and found.remainder == -30
}

test "room that falls no faster than the listing grows changes nothing" {
  (pace, days_per_gain) = (each(-50, 0, 30, 90), each(1, 7))
  entries = List.filled_by(29, day => "{100 * (day - day % days_per_gain)} a/x")
  recorded = disk_with_room(28, day => entries[day], day => 3500 - pace * day)
  expect outlook(recorded, 28, 21) == outlook(without_readings(recorded), 28, 21)
}

test "nights without the free room say nothing about it" {
  interval = each(2, 3, 9)
  recorded = disk_with_room(
    20,
    day => "{5 * day} a/x",
    day => {
      if day % interval == 0 and day <= 18 { 450 - 15 * day } else { none }
    },
  )

  expect outlook(recorded, 20, 21).full_on == 30
}

test "a new capacity doesn't end lost room" {
  var recorded = disk_with_room(10, _ => "5 a/x", day => 40 - 2 * day)
  recorded.record(11, listed("5 a/x"))
  recorded.state_capacity(105)
  expect outlook(recorded, 11, 21).full_on == 60
}

test "a second listing on one day keeps that night's room, unless it gives its own" {
  var recorded = disk_with_room(10, _ => "5 a/x", day => if day < 10 { 40 - 2 * day } else { 999 })
  recorded.record(10, listed("5 a/x"))
  recorded.record_free(20)
  recorded.record(10, listed("5 a/x"))
  expect outlook(recorded, 10, 21).full_on == 20
}

// A folder that grows by 10 a day and is cleared every `length` days, and is unreadable at times.
fn locked_folder(day: Int, length: Int, is_locked: Bool) -> Text {
  if is_locked { "5 b/y, ? a" } else { "5 b/y, {1 + 10 * (day % length)} a/x" }
}

test "the room that an unreadable folder takes isn't added again" {
  (length, last_locked) = (each(5, 999), each(17, 23, 27, 28, 30))
  recorded = disk_with_room(
    30,
    day => locked_folder(day, length, 16 < day <= last_locked),
    day => 600 - 10 * (day % length),
  )

  expect outlook(recorded, 30, 21) == outlook(without_readings(recorded), 30, 21)
}

test "room that's lost beside an unreadable folder still counts" {
  last_locked = each(17, 23, 29, 30)
  is_partly_read = each(false, true)
  recorded = disk_with_room(
    30,
    day => {
      entries = locked_folder(day, 999, 16 < day <= last_locked)
      if is_partly_read and entries.ends_with("? a") {
        "{entries}, {1 + 10 * day} a/x"
      } else {
        entries
      }
    },
    day => 900 - 13 * day,
  )

  rates = outlook(recorded, 30, 21).culprits.map(culprit => culprit.source.pattern.rate.round())
  expect rates == [10.0, 3.0]
}

test "a fall in the free room is no cause for doubt if it has twice ended before" {
  (today, is_listed) = (each(14..28), each(true, false))
  recorded = disk_with_room(
    today,
    day => "{1 + only_if(is_listed, 10 * (day % 7))} a/x",
    day => 70 - 10 * (day % 7),
  )

  expect outlook(recorded, today, 21).verdict == :lasts
}

// The room falls by each of these amounts in turn, and `left` is left on the last night.
fn disk_with_falls(lost: [Int], left: Int) -> Disk {
  disk_with_room(lost.size, _ => "5 a/x", day => left + lost[day..].sum())
}

test "falls that never gave their room back aren't a cycle" {
  recorded = disk_with_falls([0, 0, 0, 1, 0, 0, 1, 1, 1, 1, 1, 0, 2, 1, 1, 1, 1], left: 2)
  expect room.runs_out(recorded, 19) and outlook(recorded, 17, 2).verdict != :lasts
}

test "a cycle is no comfort if the room runs out before it's due to be cleared" {
  cycle: List<Int> = [10, 10, 10, 10, 10, 10, -60]
  lost = cycle + cycle + [0, 30, 0, 10, 10, 10]
  expect room.runs_out(disk_with_falls(lost, left: 30), 41)
  expect not room.runs_out(disk_with_falls(lost, left: 31), 41)
}

test "the last four readings of the free room outlive the nights that they were given on" {
  var recorded =
    disk_with_room(45, _ => "5 a/x", day => if day % 10 == 0 { 60 - day } else { none })
  recorded.prune(:least)
  recorded.record(46, listed("5 a/x"))
  expect recorded.history.readings().map(night => night.day) == [10, 20, 30, 40]
  expect room.runs_out(recorded, 60) and not room.runs_out(recorded, 59)
}

test "a fall in the free room is no cause for doubt long after it was last given" {
  recorded = disk_with_room(
    20,
    day => "{1 + 10 * min(day, 4)} a/x",
    day => {
      if day <= 4 { 100 - 10 * day } else { none }
    },
  )

  expect outlook(recorded, 20, 21).verdict == :lasts
}

// A job adds 55 on each 20th and never clears it, and 40 are left on the last night.
fn disk_with_monthly_job(first: Day, last: Day) -> Disk {
  var made = Disk.empty(first), bytes = 100
  for day in first..=last {
    if days.date(day).day == 20 { bytes += 55 }
    made.record(day, listed("{bytes} job/x"))
  }

  made.record_free(40)
  made
}

test "a monthly job that has only run twice is taken for chance" {
  // These are January 1 and March 10.
  expect outlook(disk_with_monthly_job(0, 68), 68, 21).full_on is none
}

test "a monthly job is foreseen after 93 nights, and to the day after four months" {
  (nights, days_late) = each((93, 3), (123, 0))
  first = each(0, 18, 19, 20, 50, 170, 322, 323, 353)
  today = first + nights - 1
  var next_run = today + 1
  while days.date(next_run).day != 20 { next_run += 1 }

  found = outlook(disk_with_monthly_job(first, today), today, 21)
  expect found.full_on is some(day) and next_run <= day <= next_run + days_late
}

// A weekly backup takes 100 for one night, on days 3, 10 and so on.
fn backup_on(day: Int) -> Int { only_if(day % 7 == 3, 100) }

test "a weekly job that was skipped once is still expected" {
  recorded = disk_with_capacity(51, 62, day => "{1 + only_if(day != 59, backup_on(day))} backups/x")
  expect outlook(recorded, 62, 21).full_on == 66
}

test "a job that runs again after a skipped round isn't piling up" {
  recorded =
    disk_with_capacity(102, 66, day => "{1 + only_if(day != 59, backup_on(day))} backups/x")
  expect outlook(recorded, 66, 21).verdict == :lasts
}

test "a cache that's emptied by hand is expected to fill again" {
  recorded = disk_with_capacity(51, 61, day => "{1 + only_if(day < 61, 10 * (day % 7))} cache/x")
  found = outlook(recorded, 61, 21)
  expect found.verdict == :fills and found.peak == 61
}

// A job adds 1,000 on each of some nights, keeps it for some more, and then clears it all.
data Job { filling: Phase, holding: Rest, resting: Phase }
type Phase = Int where 1 <= it <= 5
type Rest = Int where 0 <= it <= 2
type Rounds = Int where 4 <= it <= 7
type Trickle = Int where 0 <= it <= 20

fn Job.length(self) -> Int { 1 + @filling + @holding + @resting }

// The bytes that it holds on a day. Each round begins and ends with none.
fn Job.level(self, day: Int) -> Int {
  phase = day % @length()
  only_if(phase <= @filling + @holding, 1000 * min(phase, @filling))
}

// Records a folder of these sizes, and compares the forecast for three weeks with what it then
// does. The forecast may be a hundredth of a night's filling short.
fn expect_peak_foreseen(today: Int, size: fn(Int) -> Int) {
  recorded = disk_with_capacity(1 << 40, today, day => "{size(day)} job/x")
  true_peak = List.filled_by(22, ahead => size(today + ahead)).max() else 0
  expect outlook(recorded, today, 21).peak + 10 >= true_peak
}

type Mishap = skipped | late | emptied(u8)

test "whatever befalls one round of a known cycle, its later peaks are foreseen" (
  job: Job,
  growth: Trickle,
  rounds: Rounds,
  mishap: Mishap,
  since: u8,
) {
  start = rounds * job.length()
  expect_peak_foreseen(start + Int(since) % (2 * job.length()), day => {
    if day / job.length() != rounds { return 1 + growth * day + job.level(day) }
    1 + growth * day + match mishap {
      :skipped => 0
      :late => job.level(day - 1)
      :emptied(drawn) => {
        emptied_on = start + Int(drawn) % job.length()
        max(job.level(day) - only_if(day >= emptied_on, job.level(emptied_on)), 0)
      }
    }
  })
}

test "weekly backups that are no longer cleared are expected to pile up" {
  today = each(61, 65)
  recorded = disk_with_capacity(
    251,
    today,
    day => "{1 + if day < 59 { backup_on(day) } else { 100 }} backups/x",
  )
  expect outlook(recorded, today, 21).full_on == 73
}

test "once a cleanup has been missed, all that its job will add is foreseen" (
  job: Job,
  growth: Trickle,
  rounds: Rounds,
  since: u8,
) {
  missed = rounds * job.length() + job.filling + job.holding + 1
  expect_peak_foreseen(missed + Int(since) % (4 * job.length()), day => {
    uncleared = max((day - missed).floor_div(job.length()) + 1, 0)
    1 + growth * day + job.level(day) + 1000 * job.filling * uncleared
  })
}

test "making room on three evenings doesn't stop a camera from filling the disk" {
  (nights, evenings): (Int, [Int; 3]) =
    each((30, [24, 26, 29]), (30, [28, 29, 30]), (60, [33, 42, 58]), (8, [4, 5, 8]))
  (from_camera, from_films) = each((60, 0), (0, 60))
  recorded = disk_with_capacity(840 + 2 * nights, nights, day => {
    done = evenings.count(evening => evening <= day)
    "{500 + 2 * day - from_camera * done} camera/x, {500 - from_films * done} films/y"
  })

  expect outlook(recorded, nights, 21).full_on == nights + 10
}

test "deleting on every other night isn't a new job with peaks to come" {
  deletions = [0, 2, 0, 148, 0, 176]
  recorded =
    disk_with_capacity(1 << 40, 20, day => "{500 + day - deletions[..max(day - 14, 0)].sum()} a/x")
  expect outlook(recorded, 20, 21).peak == recorded.used() + 21
}

type Month = Int where 20 <= it <= 50
type Deletion = Int where 0 <= it <= 5000

test "whatever is deleted in the last six nights, growth is expected to go on" (
  growth: Rate,
  today: Month,
  deletions: [Deletion?; 6],
  is_from_camera: Bool,
) {
  recorded = disk_with_capacity(1 << 40, today, day => {
    done = deletions[..max(day - (today - 6), 0)]

    // One that's less than a night's growth would only be a slower night.
    deleted = done.sum(drawn => if drawn is some(bytes) { growth + 1 + bytes } else { 0 })
    camera = 50_000 + growth * day - only_if(is_from_camera, deleted)
    "{camera} camera/x, {50_000 - only_if(not is_from_camera, deleted)} films/y"
  })

  expect outlook(recorded, today, 21).peak == recorded.used() + 21 * growth
}

test "a log that began to run away in the middle of a day is believed after three nights" {
  gains = [5, 20, 18]
  recorded = disk_with_capacity(144, 60, day => "{1 + gains[..max(day - 57, 0)].sum()} log/x")
  expect outlook(recorded, 60, 21).full_on == 67
}

type Gain = Int where 100 <= it <= 10_000
type Surge = List<Gain> where 3 <= it.size <= 6
type QuietNights = Int where 4 <= it <= 60

test "a surge of three nights or more is expected to go on, however uneven it is" (
  growth: Trickle,
  idle: Rest,
  quiet: QuietNights,
  surge: Surge,
) {
  // Even its ordinary growth may have begun after the first nights.
  start = 5 * idle
  today = start + quiet + surge.size
  recorded = disk_with_capacity(1 << 40, today, day => {
    "{1 + growth * max(day - start, 0) + surge[..max(day - start - quiet, 0)].sum()} log/x"
  })

  rise = outlook(recorded, today, 21).peak - recorded.used()
  expect 21 * (growth + (surge.min() else 0)) <= rise <= 24 * (growth + (surge.max() else 0))
}

test "a jump doesn't slow a pace that began after the first nights" {
  gains = [1503, 100, 909, 100]
  recorded = disk_with_capacity(
    1 << 40,
    18,
    day => "{1 + max(day - 10, 0) + gains[..max(day - 14, 0)].sum()} a/x",
  )
  expect outlook(recorded, 18, 21).peak == recorded.used() + 21 * 101
}

test "weekly gains still count in a folder that began to grow after the first nights" {
  recorded = disk_with_capacity(9000, 60, day => "{1 + 10 * max(day - 3, 0) + 700 * (day / 7)} a/x")
  expect outlook(recorded, 60, 28).verdict == :fills
}

test "a folder that grew faster for a while isn't expected to shrink" {
  recorded = disk_with_capacity(1800, 70, day => {
    "{10 * day} camera/x, {1 + 2 * day + 40 * (day.clamp(40, 60) - 40)} scans/y"
  })

  expect outlook(recorded, 70, 21).full_on == 84
}

test "a weekly backup that's new, or has grown, is expected once it has run twice" {
  before = each(0, 1)
  recorded = disk_with_capacity(
    201,
    90,
    day => "{1 + backup_on(day) * if day < 77 { before } else { 3 }} a/x",
  )
  expect outlook(recorded, 90, 21).full_on == 94
}

test "a new weekly job that clears nothing is expected once it has run three times" {
  recorded = disk_with_capacity(361, 110, day => "{1 + 70 * max(day / 7 - 12, 0)} dumps/x")
  expect outlook(recorded, 110, 21).full_on == 126
}

type LeadIn = Int where 0 <= it <= 60
type Repeats = Int where 2 <= it <= 4

test "however late a job begins, it's foreseen once it has been seen often enough" (
  job: Job,
  growth: Trickle,
  lead_in: LeadIn,
  repeats: Repeats,
  is_cleared: Bool,
  since: u8,
) {
  rounds = if is_cleared { repeats } else { repeats + 1 }
  expect_peak_foreseen(lead_in + rounds * job.length() + Int(since) % job.length(), day => {
    age = max(day - lead_in, 0)
    kept = job.filling * (age / job.length()) + min(age % job.length(), job.filling)
    1 + growth * day + if is_cleared { job.level(age) } else { 1000 * kept }
  })
}

test "a cycle that's seen poorly isn't taken for growth" {
  // These are two backups in ten nights, and a cache that's cleared too unevenly to show a rhythm.
  (levels, verdict): ([Int; 11], Verdict) = each(
    ([0, 0, 198, 0, 0, 0, 0, 0, 0, 184, 0], :lasts),
    ([0, 17, 47, 0, 15, 28, 0, 15, 30, 0, 16], :unsure(:relies_on_clearing("a"))),
  )

  expect outlook(disk_with_capacity(250, 10, day => "{1 + levels[day]} a/x"), 10, 21).verdict
    == verdict
}

test "a cleanup isn't overdue because there was no listing to show it" {
  var recorded = Disk { ..Disk.empty(0), capacity: 102 }
  for day in 0..=45 {
    if day != 38 {
      recorded.record(day, listed("{1 + backup_on(day)} backups/x"))
    }
  }

  expect outlook(recorded, 45, 21).verdict == :lasts
}

test "a backup is a cycle after two runs, though they differ in size" {
  recorded = disk_with_capacity(
    150,
    40,
    day => "{1 + only_if(day == 13, 190) + only_if(day == 27, 180)} a/x",
  )
  expect outlook(recorded, 40, 21).full_on == 41
}

type Percent = Int where 100 <= it <= 150

test "a cycle whose rounds differ is expected to reach the lowest of them" (
  job: Job,
  lead_in: LeadIn,
  sizes: [Percent; 2],
  since: u8,
) {
  today = lead_in + 2 * job.length() + Int(since) % job.length()
  expect_peak_foreseen(today, day => {
    age = max(day - lead_in, 0)
    percent = sizes.get(age / job.length()) else min(sizes[0], sizes[1])
    1 + job.level(age) * percent / 100
  })
}

test "a folder that was shrinking when it turned unreadable makes no room" {
  recorded = disk_with_capacity(300, 20, day => {
    "{1 + 2 * day} camera/x, " + if day < 20 { "{300 - 3 * day} queue/y" } else { "? queue" }
  })

  found = outlook(recorded, 20, 21)
  expect found.verdict == :fills and found.full_on == 28
}

type Wait = Int where 2 <= it <= 12
type Trip = Int where 1 <= it <= 40

// A folder begins after `lead_in` nights, gains `pace` a night, and is emptied after each wait.
data Chore { lead_in: LeadIn, pace: Rate, waits: [Wait; 5], since: Rest }

fn Chore.today(self) -> Int { @lead_in + @waits.sum() + @since }

// Nobody empties it after today.
fn Chore.level(self, day: Int) -> Int {
  var emptied = @lead_in
  for wait in @waits {
    if emptied + wait > day { break }
    emptied += wait
  }

  @pace * max(day - emptied, 0)
}

fn is_reported_as_irregular(recorded: Disk, today: Day, name: Str) -> Bool {
  printed = wording.outlook("tank", recorded, outlook(recorded, today, 21))
    + wording.account("tank", recorded, changes.account(recorded.history, 0, 10))
  printed.lines().any(line => line.contains(name) and line.contains("at irregular times"))
}

test "a disk is only said to last if it would with no more irregular cleanups" (
  chore: Chore,
  growth: Trickle,
  trip: Trip,
  is_listed: Bool,
) {
  today = chore.today()

  // A backup's day is only known after a few rounds.
  backups = List.filled_by(today + trip + 1, day => 1 + only_if(today >= 21, backup_on(day)))
  others = List.filled_by(backups.size, day => 1 + growth * day + backups[day])
  var recorded = disk_with_room(
    today,
    day => "{1 + growth * day} camera/x, {backups[day]} backups/y, "
      + "{only_if(is_listed, chore.level(day))} downloads/z",
    day => if is_listed { none } else { 1_000_000 - others[day] - chore.level(day) },
  )

  name = if is_listed { "downloads/" } else { "(not in the listing)" }
  if not is_reported_as_irregular(recorded, today, name) { return }

  // It's the smallest disk that would last, and then one that's a byte too small.
  levels = List.filled_by(trip + 1, ahead => others[today + ahead] + chore.level(today + ahead))
  recorded.capacity = 1 + (levels.max() else 0) - only_if(not is_listed, chore.level(today))
  expect outlook(recorded, today, trip).verdict is :lasts | :fills
    or room.runs_out(recorded, today + trip)
  recorded.capacity -= 1
  expect outlook(recorded, today, trip).verdict != :lasts
}

type LockedNights = Int where 1 <= it <= 20

test "the day is the one on which an unreadable folder would really fill the disk" (
  growth: Rate,
  fill: u8,
  length: Length,
  locked_nights: LockedNights,
  nights_since_free: LockedNights?,
) {
  today = 25 + locked_nights
  taken = List.filled_by(1000, day => 1 + growth * day + fill * (day % length))
  size = 60 * growth + fill * length
  recorded = disk_with_room(
    today,
    day => if day <= 25 { "{taken[day]} a/x" } else { "? a" },
    day => if day <= today - (nights_since_free else 0) { size - taken[day] } else { none },
  )

  expect recorded.used() == taken[25]
  expect outlook(recorded, today, 21).full_on == taken.find_where(bytes => bytes >= size)
}

test "an unreadable folder that's cleared at irregular times may still have its peak to come" {
  chore = Chore { lead_in: 0, pace: 10, waits: [9, 3, 9, 5, 9], since: 2 }
  recorded =
    disk_with_room(45, day => if day <= 37 { "{chore.level(day)} a/x" } else { "? a" }, _ => 500)
  expect outlook(recorded, 45, 21).peak == 80
}

test "a capacity that an earlier version saved isn't taken for the free room" {
  var recorded = disk_with_room(20, day => locked_folder(day, 999, day > 10), day => 500 - 10 * day)
  expect outlook(recorded, 20, 21).full_on == 50

  // This is the disk's true size, which doesn't allow for the ten nights unseen.
  recorded.capacity = 506
  expect outlook(recorded, 20, 21).full_on == 50
}

test "the day since which a folder is said not to have been cleared is that of its last cleanup" (
  chore: Chore,
  idle: u8,
) {
  emptied = chore.today() - chore.since
  today = emptied + Int(idle) % 30
  recorded = disk_with_capacity(1 << 20, today, day => "{1 + chore.level(day)} downloads/z")
  printed = wording.outlook("tank", recorded, outlook(recorded, today, 21))
    + wording.account("tank", recorded, changes.account(recorded.history, 0, 10))
  for line in printed.lines().filter(line => line.contains("not cleared")) {
    expect line.ends_with("not cleared since {days.date(emptied)}")
  }
}
