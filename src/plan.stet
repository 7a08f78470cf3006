// Tries out what would save a disk that won't last.
import ./amounts { ByteCount }
import ./days { Day }
import ./disk { Disk }
import ./folders
import ./forecast { TripDays, Verdict, level_on }
import ./room
import ./sources { SizedSource }
import ./steps { Effect, Steps }

// A pause is offered if it's among this many, and cuts the amount to free by a twentieth.
const max_offers = 5
const offer_share = 20

// A folder that could be paused as well, and what would then be left to free.
pub data Offer { path: Text, left: Int }

pub data Plan {
  verdict: Verdict,
  return_day: Day,
  peak: Int,     // The highest level up to the return day.
  to_free: Int,  // The least that has to be freed beyond the steps.
  offers: List<Offer>,
}

// Whether the forecast stays under this level, even if no irregular cleanup happens, and so does
// the pace at which the free room is falling.
spec fn stays_under(limit: Int, disk: Disk, effect: Effect, until: Day) -> Bool {
  (every day in disk.history.latest().day..=until {
    level_on(disk, effect.parts, day) - effect.freed < limit
      and level_on(disk, forecast.untended(effect.parts), day) - effect.freed < limit
  })
    and if room.level_reached(disk, until, effect.parts) is some(level) {
      level - effect.freed < limit
    }
}

pub fn try_out(
  disk: Disk,
  chosen: Steps,
  today: Day,
  trip: TripDays,
  spare: ByteCount = 0,
) -> Plan {
  require today >= disk.history.latest().day
  claim if chosen == Steps {} and forecast.outlook(disk, today, trip) returns reported {
    result.verdict == reported.verdict and result.peak == reported.peak
  }

  // The amount to free is enough, and a byte less wouldn't be.
  claim if chosen.apply(disk, forecast.parts_of(disk), today) returns effect {
    limit = disk.capacity - spare + result.to_free
    stays_under(limit, disk, effect, today + trip)
      and (result.to_free == 0 or not stays_under(limit - 1, disk, effect, today + trip))
  }

  // So is each pause, with what it leaves to free.
  claim every offer in result.offers {
    if chosen.and_pause(offer.path).apply(disk, forecast.parts_of(disk), today) returns effect {
      stays_under(disk.capacity - spare + offer.left, disk, effect, today + trip)
    }
  }

  // Nobody is told that their disk won't last, and left with no advice.
  claim if result.verdict is :fills { result.to_free > 0 }

  return_day = today + trip
  parts = forecast.parts_of(disk)
  effect = chosen.apply(disk, parts, today)
  levels = forecast.levels_until(disk, effect.parts, return_day).map(level => level - effect.freed)
  doubted = forecast.first_doubt(disk, effect.parts, effect.freed, today, trip)
  to_free = shortfall(disk, effect, return_day, spare)

  var offers = List<Offer>()
  for part in parts {
    if to_free == 0 or not can_offer(part, disk, return_day) { continue }
    path = part.source.path
    left = shortfall(disk, chosen.and_pause(path).apply(disk, parts, today), return_day, spare)
    if to_free - left >= to_free.ceil_div(offer_share) { offers.push(Offer { path, left }) }
  }

  offers.sort_by(offer => (offer.left, offer.path[..]))
  offers.truncate(max_offers)
  Plan {
    verdict: forecast.judge(levels, disk.capacity, doubted),
    return_day,
    peak: highest(levels),
    to_free,
    offers,
  }
}

// A report only names a folder for what it adds itself, and not for the folders within it.
fn can_offer(part: SizedSource, disk: Disk, until: Day) -> Bool {
  if part.source.path == folders.top or part.source.path == room.unlisted { return false }
  for day in disk.history.latest().day + 1..=until {
    if part.rise(day) > 0 { return true }
  }

  part.needs_tending() and part.untended().rise(until) > 0
}

// Returns the least that has to be freed as well, for the disk to stay under capacity with room to
// spare. That's by the forecast, with no irregular cleanups, and at the pace that its room falls.
fn shortfall(disk: Disk, effect: Effect, until: Day, spare: ByteCount) -> Int {
  require until >= disk.history.latest().day
  claim result >= 0 and stays_under(disk.capacity - spare + result, disk, effect, until)
  claim result == 0 or not stays_under(disk.capacity - spare + result - 1, disk, effect, until)

  var worst = max(
    highest(forecast.levels_until(disk, effect.parts, until)),
    highest(forecast.levels_until(disk, forecast.untended(effect.parts), until)),
  )

  if room.level_reached(disk, until, effect.parts) is some(level) { worst = max(worst, level) }

  // A disk is full when it reaches capacity, so that takes one byte more.
  max(worst - effect.freed + spare - disk.capacity + 1, 0)
}

fn highest(levels: [Int]) -> Int { levels.max() else panic("the latest night is always there") }
