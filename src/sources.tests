import ./history { Night }
import ./moves { Move }
import ./samples { only_if, sawtooth }

fn history_of(count: Int, changes: fn(Int) -> List<(Text, Int)>) -> History {
  var made = History { nights: [Night { day: 0, used: 100_000 }] }
  for day in 1..=count {
    tonight = Map.of_pairs(changes(day))
    made.add(Night { day, used: made.latest().used + tonight.values().sum() }, tonight)
  }

  made.prune(Map(), max_tracks: 400)
  made
}

fn rates(made: History) -> Text {
  active =
    find(made).filter(source => source.pattern.rate.abs() > 0.5 or source.pattern.swing is not none)
  active.map(source => "{source.path} {source.pattern.rate.round()}").sorted().join(", ")
}

test "each folder with its own pattern is a source" {
  made = history_of(40, day => [
    ("var/log", 20),
    ("var/cache", sawtooth(day, 5, 300)),
    ("backups", sawtooth(day, 7, 900)),
    ("iso", only_if(day == 9, 50_000)),
  ])

  expect rates(made) == "backups 0, var/cache 0, var/log 20"
}

test "dated folders are their parent's growth" {
  days_per_folder = each(1, 7, 30)
  expect rates(history_of(70, day => [("home/cam/{day / days_per_folder}", 100)])) == "home/cam 100"
}

test "a jump is traced to its folder" {
  made = history_of(20, day => [("cam/{day}", 100), ("cam/export/all", only_if(day == 9, 7000))])
  camera = find(made).first_where(source => source.path == "cam") else panic("cam is a source")
  expect camera.site_of(made, 9, 7000) == "cam/export/all"
}

test "nights when a folder was unreadable don't slow its growth" {
  var made = history_of(30, day => [("cam", only_if(day <= 20, 100))])
  for day in 21..=30 { made.tracks["cam"].unread_days.add(day) }
  expect rates(made) == "cam 100"
}

test "what's written in one folder and deleted in another isn't growth" {
  var made = history_of(20, _ => [("inbox", 105), ("archive", -100)])
  expect rates(made) == "archive -100, inbox 105"
  for edit night in made.nights {
    night.moves.push(Move { from: "inbox/x", to: "archive/x", bytes: 100, is_certain: true })
  }

  expect rates(made) == "inbox 5"
}

test "nor is it if the moves are too many to note, or a little is written there too" {
  (notes, bytes) = each((1, 100), (10, 0))
  var made = history_of(35, day => [("inbox", 100), ("archive", 2 - only_if(day % 7 == 0, 714))])
  for edit night in made.nights {
    night.moves.grow_by(notes, Move { from: "inbox/x", to: "archive/x", bytes, is_certain: true })
  }

  expect rates(made) == "inbox 0"
}

test "nor is it growth if it's deleted there at odd times" {
  purged = [0, 5, 14, 20, 31, 38]
  var made = history_of(40, day => {
    waited = if purged.find(day) is some(at) { day - purged[at - 1] } else { 0 }
    [("inbox", 100), ("archive", -100 * waited)]
  })

  for edit night in made.nights {
    night.moves.push(Move { from: "inbox/x", to: "archive/x", bytes: 100, is_certain: true })
  }

  expect rates(made).starts_with("inbox") and not rates(made).contains(",")
  expect find(made).all(source => source.pattern.rate < 10.0)
}

type Night30 = Int where 1 <= it <= 30
type Bytes = Int where 1 <= it <= 20_000
type Events = List<(Night30, Bytes)> where 2 <= it.size <= 5
type Pace = Int where 50 <= it <= 200

fn History.with_moves(take self, moved: [(Night30, Bytes)]) -> History {
  var made = self
  for (night, bytes) in moved {
    made.nights[night].moves.push(Move { from: "dl/x", to: "cam/x", bytes, is_certain: true })
  }

  made
}

test "what's written in a folder is charged to it, whatever is moved in or deleted there" (
  pace: Pace,
  other_pace: u8,
  deletions: Events,
  moved: Events,
) {
  made = history_of(30, day => [
    ("cam", pace - deletions.sum(((night, bytes)) => only_if(night == day, bytes))),
    ("dl", other_pace),
  ])

  expect find(made.with_moves(moved)) == find(made)
}

type Crumb = Int where 1 <= it <= 25
type Crumbs = List<(Night30, Crumb)> where 2 <= it.size <= 5

test "a few small moves don't set one folder's shrinking against another's growth" (
  pace: Pace,
  other_pace: Pace,
  moved: Crumbs,
) {
  made = history_of(30, _ => [("cam", -pace), ("dl", other_pace)])
  expect find(made.with_moves(moved.map(((night, bytes)) => (night, bytes)))) == find(made)
}

type Job =
  | grows
  | weekly(Phase)
  | weekly_dump(Phase)
  | every_ten_days(Phase)
  | monthly
  | monthly_dump(Phase)

type Phase = Int where 0 <= it < 20
type Scale = Int where 1 <= it <= 8
type Jobs = List<(Job, Scale)> where 2 <= it.size <= 3
type Season = Int where 64 <= it <= 100
type Jump = Int where -40 <= it <= 40

fn Job.level(self, day: Int) -> Int {
  match self {
    :grows => day
    :weekly(phase) => (day + phase) % 7
    :weekly_dump(phase) => only_if((day + phase) % 7 == 0, 6)
    :every_ten_days(phase) => (day + phase) % 10
    :monthly => days.date(day).day
    :monthly_dump(phase) => only_if(days.date(day).day == 1 + phase, 20)
  }
}

test "a one-time change in one folder leaves every other folder's pattern as it was" (
  jobs: Jobs,
  nights: Season,
  jump: Jump,
  nights_ago: u8,
  is_nested: Bool,
) {
  patterns = [0, 500 * jump].map(bytes => {
    made = history_of(nights, day => {
      var tonight: List<(Text, Int)> = List.filled_by(jobs.size, at => {
        (job, scale) = jobs[at]
        path: Text = if is_nested { "{at % 2}/job{at}" } else { "job{at}" }
        (path, 100 * scale * (job.level(day) - job.level(day - 1)))
      })

      tonight.push(("0/films", only_if(day == nights - Int(nights_ago) % nights, bytes)))
      tonight
    })

    find(made).filter(source => source.path.contains("job")).sorted_by(source => source.path[..])
  })

  expect patterns[1].map(source => source.path) == patterns[0].map(source => source.path)
  expect patterns[1] == patterns[0]
}

test "a jump on a date that has only come once isn't taken for part of a monthly cycle beside it" {
  dump = Job.monthly_dump(6)
  made = history_of(64, day => [
    ("dumps", 100 * (dump.level(day) - dump.level(day - 1))),
    ("log", 100),
    ("films", only_if(day == 30, 1000)),
  ])

  expect rates(made) == "dumps 0, log 100"
}

test "a deletion is set aside though the cycles around it happen to fit better with it" {
  made = history_of(87, day => {
    monthly = Job.monthly.level(day) - Job.monthly.level(day - 1)
    weekly = Job.weekly_dump(12).level(day) - Job.weekly_dump(12).level(day - 1)
    [
      ("a", 500 * monthly),
      ("b", 200 * weekly),
      ("c", 300 * monthly),
      ("d", only_if(day == 9, -12_000)),
    ]
  })

  expect find(made).map(source => source.path).sorted() == ["", "a", "b", "c"]
}
