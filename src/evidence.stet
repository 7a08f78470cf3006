// How much has to be seen before it's believed.
import ./interval { Interval, rises_and_falls }

// Something that has happened this often isn't a one-time event.
pub const min_recurrences = 3

// How many rounds of a job show that it has a rhythm. Two equal gains may be chance, but filling
// and clearing twice alike hardly is.
pub fn rounds_needed(intervals: [Interval]) -> Int {
  if rises_and_falls(intervals) { 2 } else { min_recurrences }
}

// Surprises are alike if neither is more than this many times the other.
pub const likeness = 3.0

pub fn is_alike(one: F64, other: F64) -> Bool { 1.0 / likeness <= one / other <= likeness }

// A jump is this many times the noise.
pub const beyond_noise = 5.0

// Good news takes longer to be believed than bad.
pub const nights_to_speed_up = 3
pub const nights_to_slow_down = 7
