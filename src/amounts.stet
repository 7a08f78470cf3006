// Numbers of bytes, and how they're shown.
import printf
import settings

// 8 PiB. Up to here a float holds a size exactly, and months of changes add up within an Int.
pub const max_bytes = 1 << 53

pub type ByteCount = Int where 0 <= it <= max_bytes

// A size as a person types it. 4T and 4TiB are powers of 1,024, as in df -h, and 4TB is a power of
// 1,000, as on a drive's label.
pub data Amount { bytes: ByteCount }

pub Amount is Shown {
  fn text(self) -> Text { "{@bytes}" }
}

pub Amount is FromText {
  misfit = "must be a size such as 500G, of at most 8 PiB"
  fn read(text: Str) -> Amount? {
    // A unit with an i is binary in either base.
    base: settings.SizeBase = if text.lower_ascii().ends_with("b") { :decimal } else { :binary }
    Amount { bytes: try ByteCount.of(try base.parse_size(text)) }
  }
}

pub fn whole_bytes(bytes: F64) -> Int {
  bytes.round().to_int() else panic("an estimate for a recorded interval is far within an Int")
}

pub fn rounded(bytes: Int) -> Text { printf.format_size(bytes, :binary) }

// It's never shown as less than it is.
pub fn rounded_up(bytes: Int) -> Text {
  var unit = 1
  while bytes / unit >= 1024 { unit *= 1024 }
  tenths = bytes.mul_div(10, unit, :ceiling) else panic("it's under 1,024 units")
  rounded(tenths.mul_div(unit, 10, :ceiling) else panic("it's at most a tenth of a unit more"))
}

pub fn signed(bytes: Int) -> Text { "{plus(bytes)}{rounded(bytes)}" }

// A number of bytes in full, with its sign.
pub spec fn spells(text: [u8], bytes: Int) -> Bool {
  text == if bytes > 0 { ['+'] + decimal_with_commas(bytes) } else { decimal_with_commas(bytes) }
}

pub fn exact(bytes: Int) -> Text {
  claim spells(result, bytes)

  "{plus(bytes)}{bytes.with_commas()}"
}

fn plus(bytes: Int) -> Str {
  if bytes > 0 { "+" } else { "" }
}

expect [-1536, 0, 1536].map(bytes => exact(bytes)) == ["-1,536", "0", "+1,536"]
expect rounded(1536) == "1.5 KiB"
