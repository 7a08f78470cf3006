// Accounts for the change in a disk's size over its latest nights.
import ./days { Day }
import ./history { History }
import ./pattern { Pattern }
import ./sources { Source }

pub type Kind = steady(Pattern) | cycle(Pattern) | jump(Day)

pub data Row { kind: Kind, path: Text, bytes: Int }

pub data Account { from: Day, to: Day, rows: List<Row>, remainder: Int, total: Int }

// A row with less than a thousandth of the largest one's weight goes in the remainder.
const notable_share = 1000.0

// Covers the nights from the one at `start` to the latest, in at most `max_rows` rows.
pub fn account(history: History, start: Size, max_rows: Size) -> Account {
  require start < history.nights.size
  claim result.total == history.nights[history.nights.size - 1].used - history.nights[start].used
  claim result.rows.sum(row => row.bytes) + result.remainder == result.total

  from = history.nights[start].day
  all = sources.find(history).flat_map(source => rows_of(source, history, from))
  rows = most_notable(all, max_rows)
  total = history.latest().used - history.nights[start].used
  Account {
    from,
    to: history.latest().day,
    rows,
    remainder: total - rows.sum(row => row.bytes),
    total,
  }
}

fn rows_of(source: Source, history: History, from: Day) -> List<Row> {
  splits = source.pattern.splits.filter(split => split.day > from)
  var rows: List<Row> = [
    Row {
      kind: :steady(source.pattern),
      path: source.path,
      bytes: splits.sum(split => split.steady),
    },
    Row {
      kind: :cycle(source.pattern),
      path: source.path,
      bytes: splits.sum(split => split.cycle),
    },
  ]

  for split in splits {
    if split.jump == 0 { continue }
    path = source.site_of(history, split.day, split.jump)
    rows.push(Row { kind: :jump(split.day), path, bytes: split.jump })
  }

  rows
}

fn most_notable(rows: [Row], max_rows: Size) -> List<Row> {
  ranked = rows.sorted_by(row => (-row.weight(), row.path[..]))
  ranked.first_items(max_rows).filter(row => notable_share * row.weight() > ranked[0].weight())
}

// A cycle is worth showing even when it ends where it began.
fn Row.weight(self) -> F64 {
  size = F64(@bytes.abs())
  if @kind is :cycle(found) and found.swing is some(swing) { max(swing, size) } else { size }
}
