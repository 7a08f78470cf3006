import ./samples { listed }

// Compares each listing with the one before, and returns the last comparison. Between nights,
// folders of under 10 bytes are pooled under a, b or the top.
fn after(listings: [Str]) -> Comparison {
  var latest = compare(Snapshot {}, Listing.new())
  for entries in listings {
    var before = copy latest.tonight
    before.prune(["a", "b"], max_landmarks: 99, min_bytes: 10)
    latest = compare(before, listed(entries))
    expect latest.changes.values().sum() == latest.tonight.bytes() - before.bytes()
  }

  latest
}

fn Comparison.summary(self) -> Text {
  changed = @changes.filter((_, bytes) => bytes != 0).map((path, bytes) => "/{path} {bytes}")
  moved = @moves.map(move => {
    doubt = if move.is_certain { "" } else { "?" }
    "{move.from}>{move.to} {move.bytes}{doubt}"
  })

  (changed.sorted() + moved).join(", ")
}

test "folders grow, shrink, come and go" {
  expect after(["10 a/x, 20 b/y, 30 c/z", "15 a/x, 12 b/y, 70 d/w"]).summary()
    == "/a 5, /b -8, /c -30, /d 70"
}

test "a tree that moved is one move" {
  expect after(["50 a/p/1/x, 30 a/p/2/y, 10 a/z", "50 b/q/1/x, 30 b/q/2/y, 10 a/z"]).summary()
    == "a/p>b/q 80"
}

test "only what was written in a moved folder is growth" {
  expect after(["90 a/1/x, 20 a/2/y", "90 c/1/x, 3 c/1/new, 25 c/2/other"]).summary()
    == "/c/1 3, /c/2 5, a>c 90?"
}

test "small folders go along with the folder that they're in" {
  expect after(["5 a/1/x, 4 a/2/y, 3 a/3/z", "5 c/1/x, 4 c/2/y, 3 c/3/z"]).summary() == "a>c 12"
}

test "a folder that's too small to recognize isn't growth when it moves" {
  expect after(["50 a/x, 4 a/s/z, 60 b/y", "50 a/x, 4 b/s/z, 60 b/y"]).summary() == ""
}

test "a folder's contents may move to the top of the disk" {
  expect after(["90 a/x, 20 a/s/y", "90 x, 25 s/other"]).summary() == "/s 5, a> 90"
}

test "rotated backups grow by the newest less the oldest" {
  expect after(["52 d0/x, 51 d1/x, 50 d2/x", "53 d0/x, 52 d1/x, 51 d2/x"]).summary()
    == "/d0 1, /d1 1, /d2 1"
  expect after(["52 d0/c, 51 d1/b, 50 d2/a", "53 d0/d, 52 d1/c, 51 d2/b"]).summary()
    == "/d0 3, d0>d1 52, d1>d2 51"
}

test "an unreadable folder keeps its bytes until it can be read again" {
  full = "50 a/x, 4 a/s/y, 20 b/z"
  unread = each("? a, 20 b/z", "? .", "50 a/x, ? a/s, 20 b/z", "? a, 30 a/x, 20 b/z")
  expect after([full, unread]).summary() == ""
  expect after([full, unread, unread]).summary() == ""
  expect after([full, unread, unread, full]).summary() == ""
  expect after([full, unread, "20 b/z"]).summary() == "/a -54"
}

test "growth beside an unreadable folder is counted in full" {
  expect after(["50 a/u/x, 20 a/y", "? a/u, 45 a/y"]).summary() == "/a 25"
}

test "a folder that's always unreadable doesn't hide what's deleted beside it" {
  expect after(["? lost+found, 50 x, 4 s/y", "? lost+found, 50 x"]).summary() == "/ -4"
}

test "two small unreadable folders keep their bytes when one can be read again" {
  last = after(["50 x, 4 s/y, 7 t/z", "50 x, ? s, ? t", "50 x, 4 s/y, ? t"])
  expect last.summary() == "" and last.tonight.bytes() == 61
}

test "an unreadable folder keeps its bytes when it moves" {
  expect after(["90 a/x, 50 a/u/y", "90 c/x, ? c/u"]).tonight.bytes() == 140
  expect after(["90 a/x, 50 a/u/y", each("90 a/x, ? a/v", "90 a/x, ? b/u")]).tonight.bytes() == 140
  expect after(["90 a/x, 50 a/u/y", "90 a/x, ? a/u", "90 a/x, ? b/w"]).tonight.bytes() == 140
  expect after(["20 a/x, 90 a/u/y, 3 a/u/s/z", "20 c/x, ? c/u"]).tonight.bytes() == 113
}

test "the small folders in an unreadable folder keep their bytes when it moves" {
  expect after(["90 a/x, 50 a/u/y, 3 a/u/s/z", "90 a/x, ? b/u"]).tonight.bytes() == 143
}

test "a folder that can be read again doesn't mask one that no longer can" {
  last = after([
    "50 a/x, 7 a/s/y, 7 a/t/z, 60 b/x, 4 b/u/w",
    "50 a/x, ? a/s, 7 a/t/z, 60 b/x, ? b/u",
    "50 a/x, 7 a/s/y, ? a/t, 60 b/x, ? b/u",
    "50 a/x, 7 a/s/y, ? a/t, 60 b/x, 4 b/u/w",
  ])

  expect last.tonight.bytes() >= 128
}

test "a small folder keeps its bytes when it's mistaken for one that vanished" {
  expect after(["50 b/x, 4 b/s/y, ? a", "50 b/x, ? b/s"]).tonight.bytes() == 54
}

test "all of a new folder is growth if no pool lost anything" {
  expect after(["50 x, 4 s/y", "50 x, 4 s/y, 70 new/z"]).summary() == "/new 70"
  expect after(["50 x, 4 s/y", "50 x, 5 s/y, 70 new/z"]).summary() == "/ 1, /new 70"
  expect after(["50 x, 4 s/y", "50 x, 4 new/y, 70 new/z"]).summary() == "/new 70"
}

test "an unreadable folder that moved isn't mistaken for a lookalike" {
  last = after([
    "90 a/x, 12 a/u/track, 8 a/s/track",
    "90 a/x, ? a/u, 8 a/s/track",
    "90 c/x, ? c/u, 8 c/s/track",
  ])

  expect last.tonight.bytes() == 110 and last.changes.is_empty()
}

test "a small folder that moves doesn't mask one that turns unreadable where it arrives" {
  last = after(["50 a/x, 4 a/s/y, 60 b/x, 4 b/t/z", "50 a/x, ? a/s, 60 b/x, 4 a/t/z"])
  expect last.summary() == "" and last.tonight.bytes() == 118
}

test "a small folder keeps its bytes when it moves and turns unreadable" {
  expect after(["50 a/x, 4 a/s/y, 60 b/x", "50 a/x, 60 b/x, ? b/s"]).summary() == ""
}

test "small folders that move on the night that another turns unreadable aren't growth" {
  expect after(["90 u/x, 50 a/x, 4 a/s/y, 60 b/x", "? u, 50 a/x, 60 b/x, 4 b/s/y"]).summary() == ""
}

test "a folder that's moved into one that turns unreadable that night isn't freed" {
  first = "50 inbox/a.mkv, 10 private/b, 11 other/c"
  locked = "? private, 11 other/c"
  expect after([first, locked]).summary() == "inbox>private/inbox 50?"
  expect after([first, locked, locked]).tonight.bytes() == 71
  expect after([first, locked, "50 private/inbox/a.mkv, 10 private/b, 11 other/c"]).summary() == ""

  // If it was really deleted, that shows as soon as it can.
  expect after([first, locked, "10 private/b, 11 other/c"]).summary() == "/private/inbox -50"
}

test "a folder may be moved into a small one that turns unreadable" {
  expect after(["50 a/inbox/x, 60 b/x, 4 b/s/y", "60 b/x, ? b/s"]).tonight.bytes() == 114
}

test "a folder that's moved out of sight isn't taken for one that's made in its place" {
  last = after(["50 inbox/a.mkv, 10 private/b", "30 inbox/new.mkv, ? private"])
  expect last.summary() == "/inbox 30, inbox>private/inbox 50?"
}

test "files that are deleted as another folder turns unreadable are still freed" {
  expect after(["50 a/x, 20 a/y, 10 private/b", "20 a/y, ? private"]).summary() == "/a -50"
}

test "a folder that's deleted beside an old or a never-seen unreadable one is still freed" {
  first = "50 a/old/x, 20 a/y, 10 private/b"
  expect after([first, "50 a/old/x, 20 a/y, ? private", "20 a/y, ? private"]).summary()
    == "/a/old -50"
  expect after([first, "20 a/y, 10 private/b, ? new"]).summary() == "/a/old -50"
}

test "an unreadable folder that's renamed doesn't hide what's deleted that night" {
  last = after(["50 a/old/x, 20 a/y, 4 s/z", "50 a/old/x, 20 a/y, ? s", "20 a/y, ? t"])
  expect last.summary() == "/a/old -50"
}

test "a folder that may be in either of two unreadable ones is kept until both are read" {
  nights: List<Str> = ["50 inbox/x, 20 p/y, 30 q/z", "? p, ? q", each("20 p/y, ? q", "? p, 30 q/z")]
  expect after(nights).tonight.bytes() == 100
  expect after(nights + ["20 p/y, 30 q/z"]).tonight.bytes() == 50
}

test "unreadable folders that move together keep their bytes, whichever became which" {
  last = after(["50 a/x, 20 b/y", "? a, ? b", "? c, ? d", each("20 c/y, ? d", "? c, 20 d/y")])
  expect last.tonight.bytes() >= 70
}

test "small folders keep their bytes when it isn't known where their unreadable folder went" {
  last = after([
    "50 x, 4 s/y, 7 t/z",
    "50 x, ? s, ? t",
    "50 x, ? s, ? c/u, ? d/v",
    each("50 x, 4 s/y, ? c/u", "50 x, 4 s/y, ? d/v"),
  ])

  expect last.tonight.bytes() == 61
}

test "a folder keeps its bytes if it's renamed and locked, and another takes its place" {
  expect after(["20 x, 50 a/s/y", "20 x, ? a.old, 30 a/z"]).tonight.bytes() == 100
  expect after(["50 a/x, 30 a/s/y", "? a.old, 30 a/s/y"]).tonight.bytes() == 80
  expect after(["20 x, 50 a/u/y", "20 x, ? a/u", "20 x, ? b/w, 30 a/u/z"]).tonight.bytes() == 100
}

test "a folder may be moved into one that's renamed and locked that night" {
  expect after(["20 a/x, 50 a/inbox/y, 30 p/z", "20 a/x, ? q"]).tonight.bytes() == 100
}

test "unreadable folders that come and go every night don't hold on to what's deleted" {
  nights = List.filled_by(9, day => {
    "20 cam/x, 50 cam/{day}/{day}, ? backups/{day}, ? backups/{day + 1}"
  })

  last = after(nights.map(entries => entries[..]))
  expect last.tonight.bytes() == 70 and last.tonight.hidden.is_empty()
}

test "a folder may be moved into one that only held an unreadable one" {
  expect after(["20 a/x, 50 a/inbox/y, ? p/u", "20 a/x, ? p"]).tonight.bytes() == 70
}

test "a guess is kept while the folders are read one after another" {
  last = after([
    "50 inbox/x, 20 p/y, 30 q/z, 40 r/w",
    "? p, ? q, ? r",
    "? p, 30 q/z, ? r",
    "20 p/y, 30 q/z, ? r",
  ])

  expect last.tonight.bytes() == 140
}

test "a folder that's deleted on the night that a guess is confirmed is freed" {
  last = after([
    "50 inbox/x, 20 p/y, 30 q/z, 15 a/x, 40 a/old/w",
    "? p, ? q, 15 a/x, 40 a/old/w",
    "50 p/inbox/x, 20 p/y, ? q, 15 a/x",
  ])

  expect last.summary() == "/a/old -40"
}

test "guesses don't pile up when unreadable folders are renamed every night" {
  nights = List.filled_by(12, day => "? u{day}, ? v{day}")
  last = after(["50 u0/x, 20 v0/y"] + nights.map(entries => entries[..]))
  expect last.tonight.bytes() == 70 and last.tonight.hidden.size <= 2
}

test "a small folder keeps its bytes when it's mistaken for an unreadable one that moved" {
  last = after(["50 x, 4 c/u/y, 90 d/z, ? d/u", "50 x, 90 c/z, ? c/u"])
  expect last.tonight.bytes() == 144
}
