fn two_nights() -> History {
  var history = History { nights: [Night { day: 1, used: 9_995_000 }] }
  changes: Map<Text, Int> = Map.of_pairs([("big/small", 3), ("busy/log", 4990), ("idle", 7)])
  history.add(Night { day: 2, used: 10_000_000 }, changes)
  history
}

const sizes: Map<Text, Int> =
  Map.of_pairs([("big", 9_990_000), ("big/small", 2000), ("busy/log", 5000), ("idle", 3000)])

fn History.summary(self) -> Text {
  @tracks.map((path, track) => "/{path} {track.changes.values().sum()}").sorted().join(", ")
}

test "only folders that are large or changing keep a track" {
  var history = two_nights()
  history.prune(sizes, max_tracks: 9)
  expect history.summary() == "/ 7, /big 3, /busy 0, /busy/log 4990"

  history.prune(sizes, max_tracks: 1)
  expect history.summary() == "/ 4997, /big 3"
}

test "a second listing on one day adds to that night" {
  var history = two_nights()
  history.add(Night { day: 2, used: 10_000_001 }, Map.of_pairs([("idle", 1)]))
  expect history.nights.size == 2 and history.latest().used == 10_000_001
  expect history.tracks["idle"].changes[2] == 8
}

test "old nights are forgotten" {
  var history = two_nights()
  history.add(Night { day: 9, used: 10_000_001 }, Map.of_pairs([("idle", 1)]))
  history.keep_days(7)
  expect history.nights.map(night => night.day) == [2, 9]
  expect history.summary() == "/big/small 0, /busy/log 0, /idle 1"
}
