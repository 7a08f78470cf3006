import ./history { Night }
import ./moves { Move }
import ./samples { only_if, sawtooth }

fn history_of(count: Int, changes: fn(Int) -> List<(Text, Int)>) -> History {
  var made = History { nights: [Night { day: 0, used: 100_000 }] }
  for day in 1..=count {
    tonight = Map.of_pairs(changes(day))
    made.add(Night { day, used: made.latest().used + tonight.values().sum() }, tonight)
  }

  made.prune(Map(), max_tracks: 400)
  made
}

fn rates(made: History) -> Text {
  active =
    find(made).filter(source => source.pattern.rate.abs() > 0.5 or source.pattern.swing is not none)
  active.map(source => "{source.path} {source.pattern.rate.round()}").sorted().join(", ")
}

test "each folder with its own pattern is a source" {
  made = history_of(40, day => [
    ("var/log", 20),
    ("var/cache", sawtooth(day, 5, 300)),
    ("backups", sawtooth(day, 7, 900)),
    ("iso", only_if(day == 9, 50_000)),
  ])

  expect rates(made) == "backups 0, var/cache 0, var/log 20"
}

test "dated folders are their parent's growth" {
  days_per_folder = each(1, 7, 30)
  expect rates(history_of(70, day => [("home/cam/{day / days_per_folder}", 100)])) == "home/cam 100"
}

test "a jump is traced to its folder" {
  made = history_of(20, day => [("cam/{day}", 100), ("cam/export/all", only_if(day == 9, 7000))])
  camera = find(made).first_where(source => source.path == "cam") else panic("cam is a source")
  expect camera.site_of(made, 9, 7000) == "cam/export/all"
}

test "nights when a folder was unreadable don't slow its growth" {
  var made = history_of(30, day => [("cam", only_if(day <= 20, 100))])
  for day in 21..=30 { made.tracks["cam"].unread_days.add(day) }
  expect rates(made) == "cam 100"
}

test "what's written in one folder and deleted in another isn't growth" {
  var made = history_of(20, _ => [("inbox", 105), ("archive", -100)])
  expect rates(made) == "archive -100, inbox 105"
  for edit night in made.nights {
    night.moves.push(Move { from: "inbox/x", to: "archive/x", bytes: 100, is_certain: true })
  }

  expect rates(made) == "inbox 5"
}

test "nor is it growth if it's deleted there at odd times" {
  purged = [0, 5, 14, 20, 31, 38]
  var made = history_of(40, day => {
    waited = if purged.find(day) is some(at) { day - purged[at - 1] } else { 0 }
    [("inbox", 100), ("archive", -100 * waited)]
  })

  for edit night in made.nights {
    night.moves.push(Move { from: "inbox/x", to: "archive/x", bytes: 100, is_certain: true })
  }

  expect rates(made).starts_with("inbox") and not rates(made).contains(",")
  expect find(made).all(source => source.pattern.rate < 10.0)
}
