import ./samples { listed }

fn pairs(last_night: Str, tonight: Str) -> Text {
  before = listed(last_night).folders()
  after = listed(tonight).folders()
  var found = List<Text>()
  for from, partner in pair_up(before, after, listed(tonight)) {
    if partner is some(to) { found.push("{before[from].path}>{after[to].path}") }
  }

  found.sorted().join(" ")
}

fn photos(folder: Str, from: Int, to: Int) -> Text {
  List.filled_by(to - from, at => "{100 + from + at} {folder}/{from + at}.jpg").join(",")
}

test "a folder is recognized under a new name" {
  expect pairs("5 a/x, 7 a/y", "7 b/y, 5 b/x") == "a>b"
}

test "a folder is recognized when it has changed as well as moved" {
  expect pairs("100 vm/disk.img", "110 old-vm/disk.img") == "vm>old-vm"
  expect pairs("100 vm/disk.img", "900 new/vm/disk.img") == "vm>new/vm"
  expect pairs(photos("a", 0, 100), photos("b", 10, 160)) == "a>b"
}

test "contents count for more than a path" {
  expect pairs("5 a/x, 9 b/x", "9 a/x, 5 b/x") == "a>b b>a"
  expect pairs("100 logs/app", "3 logs/app, 104 logs.1/app") == "logs>logs.1"
}

test "a copy isn't a move" { expect pairs("5 b/x", "5 a/x, 5 b/x") == "b>b" }

test "nor is it if the original has gained many files" {
  expect pairs("5 b/x", "{photos("a", 0, 90)}, 5 a/x, {photos("b", 100, 400)}, 5 b/x") == "b>b"
}

test "nor if the original has been edited since, unless it has shrunk or lost a file" {
  expect pairs("5 b/x", "5 a/x, 6 b/x") == "b>b"
  expect pairs("5 b/x", "5 a/x, 4 b/x") == "b>a"
  expect pairs("5 b/x, 1 b/y", "5 a/x, 1 a/y, 9 b/z, 1 b/y") == "b>a"
}

test "a folder has moved if another is known to have taken its place" {
  expect pairs("5 site/x, 6 next/x", "5 old/x, 6 site/x") == "next>site site>old"
}

test "a folder that could be any of several is taken for the one beside it, unless sizes show better" {
  expect pairs("50 door/1/x", "60 door/2/x, 51 yard/1/x") == "door/1>door/2"
  expect pairs("50 door/1/x, 2 door/1/y", "60 door/2/x, 49 yard/2/x, 3 yard/2/y") == "door/1>yard/2"
  expect pairs("50 door/1/x", "51 door/2/x, 50 old/1/x, 3 old/1/note") == "door/1>old/1"
}

test "unrelated folders aren't paired" {
  expect pairs("5 a/x", "5 b/y") == ""
  expect pairs("500 a/data", "3 b/data") == ""
}

test "a folder whose files were all replaced is still itself" {
  expect pairs("5 a/x", "70 a/y") == "a>a"
}

test "identical folders each get their own partner" {
  expect pairs("5 a/1/x, 5 a/2/x", "5 b/1/x, 5 b/2/x") == "a/1>b/1 a/2>b/2"
}
