import random
import ./folders
import ./samples { listed, only_if }

// Gives the free room on each night for which that isn't none.
fn disk_of(nights: Int, entries: fn(Int) -> Text, free: fn(Int) -> Int?) -> Disk {
  var made = Disk.empty(0)
  for day in 0..=nights {
    made.record(day, listed(entries(day)))
    if free(day) is some(bytes) { made.record_free(bytes) }
  }

  made
}

type Habit = stays | grows | shrinks | cycles | is_cleared_by_hand | jumps | wanders

// What a folder holds on each night.
fn Habit.sizes(self, nights: Int, edit rng: random.Rng) -> List<Int> {
  pace = 1 + rng.below(200)
  turn = 2 + rng.below(6)
  var sizes = List<Int>(), emptied = 0
  for day in 0..=nights {
    if rng.below(4) == 0 { emptied = day }
    sizes.push(
      1 + match self {
        :stays => 10 * pace
        :grows => pace * day
        :shrinks => pace * (nights + turn - day)
        :cycles => pace * (day % turn)
        :is_cleared_by_hand => pace * (day - emptied)
        :jumps => only_if(day >= turn, pace)
        :wanders => rng.below(pace)
      }
    )
  }

  sizes
}

const places: List<Text> = ["a", "a/b", "a/b/c", "a-z", "d"]

type Place = Int where 0 <= it < 5
type Nights = Int where 0 <= it <= 24
type Delay = Int where 0 <= it <= 4

// Each of the places has a habit, and so has whatever takes room outside the listing.
data Scene {
  habits: [Habit; 5],
  unlisted: Habit,
  locked: Place?,  // It turns unreadable three nights before the latest.
  nights: Nights,
  delay: Delay,  // The days from the latest night to today.
  trip: Nights,
  seed: u64,
}

fn Scene.today(self) -> Day { @nights + @delay }

fn Scene.disk(self) -> Disk {
  var rng = random.new(@seed), sizes = List<List<Int>>()
  for habit in @habits { sizes.push(habit.sizes(@nights, edit rng)) }
  sizes.push(@unlisted.sizes(@nights, edit rng))
  taken = List.filled_by(@nights + 1, day => sizes.sum(each => each[day]))
  size = (taken.max() else 0) + rng.below(4000)
  disk_of(@nights, day => @entries(day, sizes), day => size - taken[day])
}

fn Scene.entries(self, day: Int, sizes: [List<Int>]) -> Text {
  var entries = List<Text>()
  for at, place in places {
    if @locked is some(locked) and day >= @nights - 3 and folders.is_within(place, places[locked]) {
      if at == locked { entries.push("? {place}") }
    } else {
      entries.push("{sizes[at][day]} {place}/file{at}")
    }
  }

  entries.join(",")
}

test "with no steps, the verdict and the peak are the report's" (scene: Scene) {
  recorded = scene.disk()
  tried = try_out(recorded, scene.today(), scene.trip)
  reported = forecast.outlook(recorded, scene.today(), scene.trip)
  expect tried.verdict == reported.verdict and tried.peak == reported.peak
}
