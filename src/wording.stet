// Puts results into words.
import unicode
import ./amounts { exact, rounded, rounded_up, signed, spells, whole_bytes }
import ./changes { Account, Row }
import ./days { Day, date }
import ./disk { Disk }
import ./folders
import ./forecast { Culprit, Doubt, Outlook, Verdict }
import ./names { folder, safe, source_name }
import ./pattern { Pattern }
import ./plan { Plan }
import ./steps { Steps }

// The most moves or unreadable folders that are listed.
const max_listed = 5

pub fn outlook(name: Str, disk: Disk, expected: Outlook) -> Text {
  latest = disk.history.latest()
  usage = "{rounded(latest.used)} of {rounded(disk.capacity)} was in use on {date(latest.day)}."
  var text = "{safe(name)} {headline(disk, expected.verdict, expected.return_day)}\n"
    + indented([usage] + prospects(disk, expected))
  if not expected.culprits.is_empty() {
    text.add("  What's added by {date(expected.worst_day)}:\n")
    var rows = expected.culprits.map(culprit => culprit_cells(culprit))
    if expected.remainder != 0 { rows.push(["  ", signed(expected.remainder), "remainder"]) }
    text.add(unicode.format_table(rows, [:left, :right]))
  }

  text + indented(unreadable_notes(disk))
}

fn headline(disk: Disk, verdict: Verdict, return_day: Day) -> Text {
  claim result.starts_with("will last") == (verdict is :lasts)
  claim result.starts_with("will NOT last") == (verdict is :fills)

  until = date(return_day)
  match verdict {
    :lasts => "will last until {until}."
    :fills => "will NOT last until {until}."
    :unsure(reason) => "may or may not last until {until}: {doubt(disk, reason)}."
  }
}

fn doubt(disk: Disk, reason: Doubt) -> Text {
  match reason {
    :too_few_nights =>
      "it has {disk.history.nights.size} of the {forecast.min_nights} nights needed"
    :out_of_date => "it hasn't been recorded lately"
    :unreadable => "part of it couldn't be read"
    :room_running_out => "its free room has been falling fast enough to run out"
    :relies_on_clearing(path) => "it relies on {source_name(path)} being cleared"
  }
}

fn prospects(disk: Disk, expected: Outlook) -> List<Text> {
  if disk.used() >= disk.capacity { return ["It's already full."] }
  if disk.history.nights.size == 1 { return [] }
  peak = highest_peak(expected.peak)
  day = expected.full_on else return [peak, "Its peaks don't reach capacity within ten years."]
  [peak, "Its peaks reach capacity on {date(day)}."]
}

fn highest_peak(bytes: Int) -> Text {
  "Its highest peak while you're away is expected to be {rounded(bytes)}."
}

fn culprit_cells(culprit: Culprit) -> List<Text> {
  found = culprit.source.pattern
  var reason = growth(found)
  if cycle(found) is some(repeating) {
    reason = if found.rate.abs() < 1.0 { repeating } else { "{repeating}, and {reason}" }
  }

  ["  ", signed(culprit.rise), source_name(culprit.source.path), reason]
}

pub fn trial(name: Str, disk: Disk, chosen: Steps, tried: Plan) -> Text {
  "{safe(name)} {headline(disk, tried.verdict, tried.return_day)}\n"
    + indented(suppositions(disk, chosen) + [highest_peak(tried.peak)])
    + indented(advice(tried) + unreadable_notes(disk))
}

fn suppositions(disk: Disk, chosen: Steps) -> List<Text> {
  deletions: List<Text> = chosen.deleted.map(path => {
    bytes = steps.deletable(disk.snapshot, [path]).values().sum()
    "Supposing that {folder(path)} is deleted ({rounded(bytes)})."
  })

  deletions + chosen.paused.map(path => "Supposing that {folder(path)} is paused.")
}

fn advice(tried: Plan) -> List<Text> {
  if tried.to_free == 0 { return [] }
  pauses: List<Text> = tried.offers.map(offer => {
    if offer.left == 0 { return "  Pause {folder(offer.path)}." }
    "  Pause {folder(offer.path)} and free {rounded_up(offer.left)}."
  })

  ["To make room, do one of these:", "  Free {rounded_up(tried.to_free)}."] + pauses
}

pub fn account(name: Str, disk: Disk, changed: Account) -> Text {
  claim result.starts_with(heading(name, changed) + aligned(account_cells(changed)))

  heading(name, changed)
    + aligned(account_cells(changed))
    + indented(move_notes(disk, changed) + unreadable_notes(disk, changed.folder))
}

fn heading(name: Str, changed: Account) -> Text {
  scope: Text = if changed.folder == folders.top { "" } else { ", in {folder(changed.folder)}" }
  "{safe(name)}{scope}, from {date(changed.from)} to {date(changed.to)}\n"
}

fn aligned(lines: [List<Text>]) -> Text {
  unicode.format_table(lines, [:left, :left, :right, :right])
}

// Whether a line of the table has this kind and this many bytes.
spec fn shows(line: [Text], kind: Str, bytes: Int) -> Bool {
  line.size >= 3 and line[1] == kind and spells(line[2], bytes)
}

spec fn shows_row(line: [Text], row: Row) -> Bool {
  line.size == 6 and line[4] == source_name(row.path) and match row.kind {
    :steady(_) => shows(line, "steady", row.bytes)
    :cycle(_) => shows(line, "cycle", row.bytes)
    :jump(_) => shows(line, "jump", row.bytes)
  }
}

fn account_cells(changed: Account) -> List<List<Text>> {
  claim result.size == changed.rows.size + if changed.moved == 0 { 3 } else { 4 }
  claim every at, row in changed.rows { shows_row(result[at + 1], row) }
  claim changed.moved == 0
    or (shows(result[result.size - 3], "moved", changed.moved)
      and result[result.size - 3].size == 4)
  claim shows(result[result.size - 2], "remainder", changed.remainder)
  claim shows(result[result.size - 1], "total", changed.total)

  var lines: List<List<Text>> = [["", "kind", "bytes", "about", "folder"]]
  for row in changed.rows { lines.push(cells(row)) }
  if changed.moved != 0 { lines.push(amount_cells("moved", changed.moved)) }
  lines.push(amount_cells("remainder", changed.remainder))
  lines.push(amount_cells("total", changed.total))
  lines
}

fn cells(row: Row) -> List<Text> {
  claim shows_row(result, row)

  (kind, detail): (Str, Text) = match row.kind {
    :steady(found) => ("steady", growth(found))
    :cycle(found) => ("cycle", cycle(found) else "the cycle has ended")
    :jump(day) => ("jump", "on {date(day)}")
  }

  amount_cells(kind, row.bytes) + [source_name(row.path), detail]
}

fn amount_cells(kind: Str, bytes: Int) -> List<Text> { ["", kind, exact(bytes), signed(bytes)] }

fn growth(found: Pattern) -> Text {
  var text = "{signed(whole_bytes(found.rate))} a day"
  if found.rate_since is some(day)
      and not (found.stalled_since is some(cleared) and cleared >= day) {
    text.add(" since {date(day)}")
  }

  if found.stalled_since is some(day) { text.add(", not cleared since {date(day)}") }
  text
}

fn cycle(found: Pattern) -> Text? {
  swing = whole_bytes(try found.swing)
  how_often: Text = match found.rhythm {
    :fixed(1) => "at irregular times"
    :fixed(length) => "every {length} days"
    :by_date | :by_occasion(_) => "every month"
  }

  "fills and clears {rounded(swing)} {how_often}"
}

fn move_notes(disk: Disk, changed: Account) -> List<Text> {
  notes = disk.history.nights
    .filter(night => night.day > changed.from)
    .flat_map(night => night.moves.map(move => (night.day, move)))
    .filter(((_, move)) => move.concerns(changed.folder))
    .sorted_by(((_, move)) => (not move.is_certain, -move.bytes))
    .map(((day, move)) => {
      verb = if move.is_certain { "moved" } else { "may have moved" }
      route = "{folder(move.from)} {verb} to {folder(move.to)}"
      "Not growth: {route} on {date(day)} ({rounded(move.bytes)})."
    })

  first_few(notes, "moves", changed.lacks_notes)
}

fn unreadable_notes(disk: Disk, about: Str = folders.top) -> List<Text> {
  sizes = disk.snapshot.unreadable_sizes()
    .filter((path, _) => folders.overlap(path, about))
    .into_list()
    .sorted_by(((_, bytes)) => -bytes)
  notes: List<Text> = sizes.map(((path, bytes)) => {
    if bytes == 0 { return "Couldn't read {folder(path)}. Its size isn't known." }
    "Couldn't read {folder(path)}. Its last known {rounded(bytes)} is still counted."
  })

  first_few(notes, "unreadable folders")
}

fn first_few(notes: [Text], subject: Str, lacks_some: Bool = false) -> List<Text> {
  var lines = copy notes.first_items(max_listed)
  if lacks_some or notes.size > max_listed { lines.push("Other {subject} aren't listed.") }
  lines
}

fn indented(lines: [Text]) -> Text { lines.map(line => "  {line}\n").join("") }
