import ./samples { listed }

test "small folders are pooled, apart from the largest in each pool" {
  var snapshot = Snapshot { landmarks: listed("90 a/x, 8 a/b/x, 5 c/1/x, 4 c/2/x").folders() }
  snapshot.prune(["a", "c"], max_landmarks: 9, min_bytes: 10)
  expect snapshot.landmarks.map(folder => folder.path) == ["a", "c/1"]
  expect snapshot.pools == Map.of_pairs([("", 0), ("a", 8), ("c", 4)])
  expect snapshot.grain == 8

  snapshot.prune([], max_landmarks: 0, min_bytes: 0)
  expect snapshot.sizes() == Map.of_pairs([("", 17), ("a", 90)])
  expect snapshot.bytes() == 107
}
