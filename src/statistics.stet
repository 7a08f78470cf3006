// General ways to sum up a list of values.

// Returns the value that comes this far along in order, so that 100 gives the highest.
pub fn ranked(values: [F64], percent: Int) -> F64 {
  require values.size > 0

  values.sorted_by(value => value)[(values.size - 1) * percent / 100]
}

// Where there are two middle values, this takes the one that's nearer to `guess`. So something that
// happened once in two chances isn't taken as usual.
pub fn median_toward(guess: F64, values: [F64]) -> F64 {
  if values.is_empty() { return guess }
  ordered = values.sorted_by(value => value)
  low = ordered[(ordered.size - 1) / 2]
  high = ordered[ordered.size / 2]
  if (low - guess).abs() <= (high - guess).abs() { low } else { high }
}

// The positions of each stretch for which something holds.
pub fn runs(holds: [Bool]) -> List<List<Int>> {
  var found = List<List<Int>>()
  for at, is_so in holds {
    if not is_so { continue }
    if at == 0 or not holds[at - 1] { found.push([]) }
    found[found.size - 1].push(at)
  }

  found
}
