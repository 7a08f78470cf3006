type Count = Int where 1 <= it <= 8

test "KB to PB are powers of 1,000, and the other units are powers of 1,024" (count: Count) {
  for at, letter in ["K", "M", "G", "T", "P"] {
    for (ending, base) in [("B", 1000), ("", 1024), ("i", 1024), ("iB", 1024)] {
      unit = "{letter}{ending}"
      for spelled in [unit, unit.lower_ascii(), "{letter.lower_ascii()}{ending}", " {unit}"] {
        expect Amount.read("{count}{spelled}") == Amount { bytes: count * base.pow(at + 1) }
      }
    }
  }
}

expect Amount.read(each("1500", "1500B", "1.5KB", "1.5Kb")) == Amount { bytes: 1500 }
expect Amount.read(each("9P", "10PB", "B", "4BB")) is none

test "an amount is rounded up in its last digit" {
  (bytes, shown) = each(
    (1023, "1023 B"),
    (1024, "1.0 KiB"),
    (1025, "1.1 KiB"),
    ((1 << 20) - 1, "1.0 MiB"),
    (27 << 29, "13.5 GiB"),
    ((27 << 29) + 1, "13.6 GiB"),
    ((1 << 61) + 1, "2.1 EiB"),
  )

  expect rounded_up(bytes) == shown
}

type Shift = Int where 0 <= it <= 42

test "what's rounded up reads back as enough, and as under a digit more" (
  drawn: ByteCount,
  shift: Shift,
) {
  bytes = drawn >> shift
  (_, some(unit)) = rounded_up(bytes).cut(' ') else panic("it has a unit")
  shown = Amount.read(rounded_up(bytes)) else panic("it's a size")
  one = Amount.read("1{unit}") else panic("it's a size")
  expect bytes <= shown.bytes <= bytes + one.bytes / 10
}
