// What a simulated folder does from night to night.
import random
import ./samples { only_if }

pub type Habit = stays | grows | shrinks | cycles | is_cleared_by_hand | jumps | wanders

// What it holds on each day from 0 to `last_day`. `turn` is the length of a cycle, or the day of a
// jump. One that shrinks would be empty within as many more days.
pub fn Habit.sizes(self, last_day: Int, turn: Int, edit rng: random.Rng) -> List<Int> {
  pace = 1 + rng.below(200)
  empty_on = last_day + 1 + rng.below(turn)
  var sizes = List<Int>(), emptied = 0
  for day in 0..=last_day {
    if rng.below(4) == 0 { emptied = day }
    sizes.push(
      1 + match self {
        :stays => 10 * pace
        :grows => pace * day
        :shrinks => pace * (empty_on - day)
        :cycles => pace * (day % turn)
        :is_cleared_by_hand => pace * (day - emptied)
        :jumps => only_if(day >= turn, pace)
        :wanders => rng.below(pace)
      }
    )
  }

  sizes
}
