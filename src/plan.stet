// Tries out what would save a disk that won't last.
import ./days { Day }
import ./disk { Disk }
import ./forecast { TripDays, Verdict }
import ./steps { Effect, Steps }

pub data Plan {
  verdict: Verdict,
  return_day: Day,
  peak: Int,  // The highest level up to the return day.
}

pub fn try_out(disk: Disk, chosen: Steps, today: Day, trip: TripDays) -> Plan {
  require today >= disk.history.latest().day

  Effect { parts, freed } = chosen.apply(disk, forecast.parts_of(disk), today)
  levels = forecast.levels_until(disk, parts, today + trip).map(level => level - freed)
  doubted = forecast.first_doubt(disk, parts, freed, today, trip)
  Plan {
    verdict: forecast.judge(levels, disk.capacity, doubted),
    return_day: today + trip,
    peak: levels.max() else panic("the latest night is always there"),
  }
}
