// Numbers of bytes, and how they're shown.
import printf

// 8 PiB. Up to here a float holds a size exactly, and months of changes add up within an Int.
pub const max_bytes = 1 << 53

pub type ByteCount = Int where 0 <= it <= max_bytes

pub fn rounded(bytes: Int) -> Text { printf.format_size(bytes, :binary) }

expect rounded(1536) == "1.5 KiB"
