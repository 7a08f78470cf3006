// Tries out what would save a disk that won't last.
import ./amounts { ByteCount }
import ./days { Day }
import ./disk { Disk }
import ./forecast { TripDays, Verdict }
import ./room
import ./steps { Effect, Steps }

pub data Plan {
  verdict: Verdict,
  return_day: Day,
  peak: Int,     // The highest level up to the return day.
  to_free: Int,  // The least that has to be freed beyond the steps.
}

pub fn try_out(
  disk: Disk,
  chosen: Steps,
  today: Day,
  trip: TripDays,
  spare: ByteCount = 0,
) -> Plan {
  require today >= disk.history.latest().day

  return_day = today + trip
  effect = chosen.apply(disk, forecast.parts_of(disk), today)
  levels = forecast.levels_until(disk, effect.parts, return_day).map(level => level - effect.freed)
  doubted = forecast.first_doubt(disk, effect.parts, effect.freed, today, trip)
  Plan {
    verdict: forecast.judge(levels, disk.capacity, doubted),
    return_day,
    peak: highest(levels),
    to_free: shortfall(disk, effect, return_day, spare),
  }
}

// Returns the least that has to be freed as well, for the disk to stay under capacity with room to
// spare. That's by the forecast, with no irregular cleanups, and at the pace that its room falls.
fn shortfall(disk: Disk, effect: Effect, until: Day, spare: ByteCount) -> Int {
  require until >= disk.history.latest().day

  var worst = max(
    highest(forecast.levels_until(disk, effect.parts, until)),
    highest(forecast.levels_until(disk, forecast.untended(effect.parts), until)),
  )

  if room.level_reached(disk, until, effect.parts) is some(level) { worst = max(worst, level) }

  // A disk is full when it reaches capacity, so that takes one byte more.
  max(worst - effect.freed + spare - disk.capacity + 1, 0)
}

fn highest(levels: [Int]) -> Int { levels.max() else panic("the latest night is always there") }
