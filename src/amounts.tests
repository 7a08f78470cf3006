type Count = Int where 1 <= it <= 8

test "KB to PB are powers of 1,000, and the other units are powers of 1,024" (count: Count) {
  for at, letter in ["K", "M", "G", "T", "P"] {
    for (ending, base) in [("B", 1000), ("", 1024), ("i", 1024), ("iB", 1024)] {
      unit = "{letter}{ending}"
      for spelled in [unit, unit.lower_ascii(), "{letter.lower_ascii()}{ending}", " {unit}"] {
        expect Amount.read("{count}{spelled}") == Amount { bytes: count * base.pow(at + 1) }
      }
    }
  }
}

expect Amount.read(each("1500", "1500B", "1.5KB", "1.5Kb")) == Amount { bytes: 1500 }
expect Amount.read(each("9P", "10PB", "B", "4BB")) is none
