// Accounts for the change in a disk's size over its latest nights. folder_account.stet does the
// same for one folder.
import ./days { Day }
import ./folders
import ./history { History }
import ./pattern { Pattern }
import ./sources { Source }

pub type Kind = steady(Pattern) | cycle(Pattern) | jump(Day)

pub data Row { kind: Kind, path: Text, bytes: Int }

pub data Account {
  folder: Text = folders.top,
  from: Day,
  to: Day,
  rows: List<Row>,
  moved: Int = 0,  // What was moved into the folder, less what was moved out.
  remainder: Int,
  total: Int,
  lacks_notes: Bool = false,  // Some move that concerned the folder has no note.
}

// A row with less than a thousandth of the largest one's weight goes in the remainder.
const notable_share = 1000.0

// Covers the nights from the one at `start` to the latest, in at most `max_rows` rows.
pub fn account(history: History, start: Size, max_rows: Size) -> Account {
  require start < history.nights.size
  claim result.total == history.nights[history.nights.size - 1].used - history.nights[start].used
  claim result.rows.sum(row => row.bytes) + result.remainder == result.total and result.moved == 0

  // The remainder is a difference, so it would absorb a mistake in any row. But each row is one of
  // those that add up, and the remainder is just what the others come to.
  claim if ranked_rows(history, start) returns all {
    result.rows.size <= all.size
      and identical(result.rows, all[..result.rows.size])
      and if history.adds_up() and history.can_compare_with(start) {
        result.remainder == all[result.rows.size..].sum(row => row.bytes)
      }
  }

  rows = most_notable(ranked_rows(history, start), max_rows)
  total = history.latest().used - history.nights[start].used
  Account {
    from: history.nights[start].day,
    to: history.latest().day,
    rows,
    remainder: total - rows.sum(row => row.bytes),
    total,
  }
}

// Returns the rows of every source, the weightiest first.
pub fn ranked_rows(history: History, start: Size) -> List<Row> {
  require start < history.nights.size
  claim if history.adds_up() and history.can_compare_with(start) {
    result.sum(row => row.bytes)
      == history.nights[history.nights.size - 1].used - history.nights[start].used
  }

  claim if history.can_compare_with(start) {
    result.sum(row => row.bytes)
      == history.nights[start + 1..].sum(night => history.change_on(night.day))
  }

  found = sources.find(history)
  var rows = List<Row>()
  for at, source in found {
    invariant if history.can_compare_with(start) {
      rows.sum(row => row.bytes)
        == found[..at].sum(each => sources.change_since(history, each.tracks, start))
    }

    rows += rows_of(source, history, history.nights[start].day)
  }

  proof nights_add_up(history, start)
  rows.sort_by(row => (-row.weight(), row.path[..]))
  rows
}

proof fn nights_add_up(history: History, start: Int) {
  require 0 <= start < history.nights.size
  decreases history.nights.size - start
  claim if history.adds_up() {
    history.nights[start + 1..].sum(night => history.change_on(night.day))
      == history.nights[history.nights.size - 1].used - history.nights[start].used
  }

  if start + 1 < history.nights.size { nights_add_up(history, start + 1) }
}

fn rows_of(source: Source, history: History, from: Day) -> List<Row> {
  claim result.sum(row => row.bytes) == source.pattern.change_after(from)

  splits = source.pattern.splits.filter(split => split.day > from)
  var rows: List<Row> = [
    Row {
      kind: :steady(source.pattern),
      path: source.path,
      bytes: splits.sum(split => split.steady),
    },
    Row {
      kind: :cycle(source.pattern),
      path: source.path,
      bytes: splits.sum(split => split.cycle),
    },
  ]

  prove splits.sum(split => split.bytes())
    == splits.sum(split => split.steady)
      + splits.sum(split => split.cycle)
      + splits.sum(split => split.jump)
  for at, split in splits {
    invariant rows.sum(row => row.bytes) + splits[at..].sum(each => each.jump)
      == source.pattern.change_after(from)

    if split.jump == 0 { continue }
    path = source.site_of(history, split.day, split.jump)
    rows.push(Row { kind: :jump(split.day), path, bytes: split.jump })
  }

  rows
}

pub fn most_notable(ranked: [Row], max_rows: Size) -> List<Row> {
  claim result.size <= min(max_rows, ranked.size) and identical(result, ranked[..result.size])

  first = ranked.first_items(max_rows)
  shown =
    first.find_where(row => notable_share * row.weight() <= ranked[0].weight()) else first.size
  first[..shown]
}

// A cycle is worth showing even when it ends where it began.
fn Row.weight(self) -> F64 {
  size = F64(@bytes.abs())
  if @kind is :cycle(found) and found.swing is some(swing) { max(swing, size) } else { size }
}
