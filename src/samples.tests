// Helpers that the tests share.
import ./disk { Disk }
import ./interval { Interval }
import ./listing { Listing }
import ./state { State }

pub const gib = 1 << 30

// Reads a listing that's written for short, as in "5 a/x, ? b".
pub fn listed(entries: Str) -> Listing {
  var listing = Listing.new()
  for entry in entries.split(',') { listing.add(entry.trim().replace(" ", "\t")) }
  listing
}

// A disk whose first night is day 0.
pub fn disk_with(first: Listing) -> Disk {
  var made = Disk.empty(0)
  made.record(0, first)
  made
}

// Records a night on each day from 0 to `last_day`, and gives the free room unless that's none.
pub fn disk_with_room(last_day: Int, entries: fn(Int) -> Text, free: fn(Int) -> Int?) -> Disk {
  var made = Disk.empty(0)
  for day in 0..=last_day {
    made.record(day, listed(entries(day)))
    if free(day) is some(bytes) { made.record_free(bytes) }
  }

  made
}

pub fn disk_with_capacity(capacity: Int, last_day: Int, entries: fn(Int) -> Text) -> Disk {
  Disk { ..disk_with_room(last_day, entries, _ => none), capacity }
}

// The disk as it's read back from a state with this limit.
pub fn saved_within(limit: Int, recorded: Disk) -> Disk {
  var current = State { limit, disks: Map.of_pairs([("tank", recorded)]) }
  saved = state.decode(current.encode_within_limit()) else panic("it was just encoded")
  saved.disks["tank"]
}

// One interval for each of the days from 1 to `count`.
pub fn nightly_intervals(count: Int, change: fn(Int) -> Int) -> List<Interval> {
  List.filled_by(count, at => Interval { from: at, to: at + 1, bytes: change(at + 1) })
}

// Gains `fill` a day, and loses it all every `length` days.
pub fn sawtooth(day: Int, length: Int, fill: Int) -> Int {
  if day % length == 0 { -fill * (length - 1) } else { fill }
}

pub fn only_if(condition: Bool, bytes: Int) -> Int {
  if condition { bytes } else { 0 }
}

// A home server of 1,000 GiB, with one of each kind of change.
pub fn home_server(nights: Int) -> Disk {
  var server = Disk { ..Disk.empty(0), capacity: 1000 * gib }
  for day in 0..=nights {
    photos = if day < 20 { "inbox" } else { "photos" }
    var entries = List.filled_by(day + 1, made => "{2 * gib} camera/{made}/{made}.mp4")
    entries.push("{(1 + day % 7) * 20 * gib} backups/journal")
    entries.push("{700 * gib} {photos}/all.tar")
    entries.push("{100 + day} notes.txt")
    if day >= 10 { entries.push("{80 * gib} iso/linux.iso") }
    server.record(day, listed(entries.join(",")))
  }

  server
}

// Reads the column of exact bytes back from the lines of a printed account that have these kinds.
pub fn printed_bytes(printed: Str, kinds: [Str]) -> List<Int> {
  printed.lines()
    .map(line => line.words().list())
    .filter(words => kinds.has(words[0]))
    .map(words => {
      words[1].replace(",", "").to_int() else panic("it's a number")
    })
}
