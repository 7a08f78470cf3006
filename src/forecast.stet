// Predicts when a disk's peaks will reach its capacity, and which folders will have filled it.
import ./days { Day }
import ./disk { Disk }
import ./folders
import ./history { History }
import ./names
import ./room
import ./sources { SizedSource, Source }

pub const horizon_days = 3650

pub type TripDays = Int where 0 <= it <= horizon_days

// Less than a week can miss a weekly job altogether.
pub const min_nights = 8
const max_age_days = 3

// A folder is named if it's among this many, and adds a twentieth of what the largest one does.
const max_culprits = 5
const culprit_share = 20

// Why a forecast that looks good can't be relied on.
pub type Doubt =
  | too_few_nights
  | out_of_date
  | unreadable
  | room_running_out
  | relies_on_clearing(Text)  // This is the path of a source that's cleared at irregular times.

pub type Verdict = lasts | fills | unsure(Doubt)

pub data Culprit { source: Source, rise: Int }

pub data Outlook {
  verdict: Verdict,
  return_day: Day,
  full_on: Day?,  // It's none if the disk doesn't fill within the horizon.
  peak: Int,      // The highest level up to the return day.

  // The culprits are those that rise most by this day, when the disk fills or else at that peak.
  worst_day: Day,
  culprits: List<Culprit>,
  remainder: Int,  // What all other folders add by then.
}

// The bytes that are expected to be in use on a day, from the latest night on.
pub spec fn level_on(disk: Disk, parts: [SizedSource], day: Int) -> Int {
  latest = disk.history.nights[disk.history.nights.size - 1]
  if day > latest.day and Day.of(day) is some(later) {
    latest.used + parts.sum(part => part.rise(later))
  } else {
    latest.used
  }
}

// What's reported is true of the levels that these parts give.
spec fn describes(found: Outlook, disk: Disk, parts: [SizedSource], today: Day) -> Bool {
  first = disk.history.nights[disk.history.nights.size - 1].day
  (every day in first..=found.return_day { level_on(disk, parts, day) <= found.peak })
    and (any day in first..=found.return_day { level_on(disk, parts, day) == found.peak })
    and (found.verdict is :fills) == (found.peak >= disk.capacity)
    and match found.full_on {
      some(full) => first <= full <= today + horizon_days
        and level_on(disk, parts, full) >= disk.capacity
        and every day in first..full { level_on(disk, parts, day) < disk.capacity }
      none => every day in first..=today + horizon_days {
        level_on(disk, parts, day) < disk.capacity
      }
    }
}

pub fn outlook(disk: Disk, today: Day, trip: TripDays) -> Outlook {
  require today >= disk.history.latest().day
  claim result.return_day == today + trip
  claim describes(result, disk, with_lost_room(disk.history, sized_sources(disk)), today)

  // Nobody is reassured about a disk that's full, or that's expected to fill before they're back.
  claim if result.verdict is :lasts { disk.used() < disk.capacity and result.peak < disk.capacity }
  claim (result.verdict is :fills) == (result.full_on is some(day) and day <= today + trip)

  // Nor about one whose free room is running out.
  claim if result.verdict is :lasts { not room.runs_out(disk, today + trip) }

  // Nor about one that would fill unless somebody cleared it.
  claim if with_lost_room(disk.history, sized_sources(disk)) returns all
      and result.verdict is :lasts
      and all.any(part => part.needs_tending()) {
    every day in disk.history.latest().day..=today + trip {
      level_on(disk, untended(all), day) < disk.capacity
    }
  }

  // It's never more hopeful than the forecast from the listings alone.
  claim if project(disk, sized_sources(disk), doubt(disk, today), today, trip) returns listed {
    result.peak >= listed.peak
      and (if listed.full_on is some(day) { result.full_on is some(sooner) and sooner <= day })
      and (if listed.verdict is :fills { result.verdict is :fills })
      and (if result.verdict is :lasts { listed.verdict is :lasts })
  }

  parts = parts_of(disk)
  prove every day in disk.history.latest().day..=today + horizon_days {
    level_on(disk, parts, day) >= level_on(disk, sized_sources(disk), day)
  }

  project(disk, parts, first_doubt(disk, parts, freed: 0, today, trip), today, trip)
}

// Returns all that's expected to take room or give it back, whether it's listed or not.
pub fn parts_of(disk: Disk) -> List<SizedSource> {
  with_lost_room(disk.history, sized_sources(disk))
}

// A plan may suppose that some bytes are freed on the latest night.
pub fn first_doubt(
  disk: Disk,
  parts: [SizedSource],
  freed: Int,
  today: Day,
  trip: TripDays,
) -> Doubt? {
  require today >= disk.history.latest().day
  claim if result is none { doubt(disk, today) is none }
  claim if result is none and freed == 0 and parts.all(part => part.stops_on is none) {
    not room.runs_out(disk, today + trip)
  }

  claim if result is none and parts.any(part => part.needs_tending()) {
    every day in disk.history.latest().day..=today + trip {
      level_on(disk, untended(parts), day) - freed < disk.capacity
    }
  }

  if doubt(disk, today) is some(reason) { return reason }
  stopping = parts.filter(part => part.stops_on is not none)
  if room.runs_out(disk, today + trip, stopping, freed) { return :room_running_out }
  :relies_on_clearing(try most_relied_on(disk, parts, freed, today + trip))
}

// If the disk would fill by `until` with no more irregular cleanups, returns the source that would
// add most for want of them.
fn most_relied_on(disk: Disk, parts: [SizedSource], freed: Int, until: Day) -> Text? {
  require until >= disk.history.latest().day
  claim if result is none and parts.any(part => part.needs_tending()) {
    every day in disk.history.latest().day..=until {
      level_on(disk, untended(parts), day) - freed < disk.capacity
    }
  }

  cleared = parts.filter(part => part.needs_tending())
  worst = try cleared.min_by(part => {
    (-part.untended().rise(until), names.sort_key(part.source.path))
  })

  _ = try first_full(levels_until(disk, untended(parts), until), disk.capacity + freed)
  worst.source.path
}

pub fn untended(parts: [SizedSource]) -> List<SizedSource> { parts.map(part => part.untended()) }

// Returns the level on each day from the latest night on.
pub fn levels_until(disk: Disk, parts: [SizedSource], until: Day) -> List<Int> {
  require until >= disk.history.latest().day
  claim result.size == until - disk.history.latest().day + 1
  claim every at, level in result {
    level == level_on(disk, parts, disk.history.latest().day + at)
  }

  latest = disk.history.latest().day
  var levels: List<Int> = [disk.used()]
  for day in latest + 1..until + 1 { levels.push(disk.used() + parts.sum(part => part.rise(day))) }

  levels
}

fn project(
  disk: Disk,
  parts: [SizedSource],
  doubted: Doubt?,
  today: Day,
  trip: TripDays,
) -> Outlook {
  require today >= disk.history.latest().day
  claim result.return_day == today + trip and describes(result, disk, parts, today)
  claim (result.verdict is :lasts) == (doubted is none and result.peak < disk.capacity)

  latest = disk.history.latest().day
  levels = levels_until(disk, parts, today + horizon_days)
  away = levels[..today + trip - latest + 1]
  full_on: Day? = first_full(levels, disk.capacity).map(offset => latest + offset)
  peak_at = away.find_max_by(level => level) else panic("the latest night is always there")
  worst_day = if full_on is some(day) and day > latest { day } else { latest + peak_at }
  named = if worst_day > latest { culprits(parts, worst_day) } else { [] }
  Outlook {
    verdict: judge(away, disk.capacity, doubted),
    return_day: today + trip,
    full_on,
    peak: away[peak_at],
    worst_day,
    culprits: named,
    remainder: levels[worst_day - latest] - disk.used() - named.sum(culprit => culprit.rise),
  }
}

fn first_full(levels: [Int], capacity: Int) -> Int? {
  claim (result is none) == levels.all(level => level < capacity)
  claim if result is some(at) {
    0 <= at < levels.size and levels[at] >= capacity and levels[..at].all(level => level < capacity)
  }

  levels.find_where(level => level >= capacity)
}

pub fn judge(levels: [Int], capacity: Int, doubted: Doubt?) -> Verdict {
  claim (result is :lasts) == (doubted is none and every level in levels { level < capacity })

  // No doubt ever softens a warning.
  claim (result is :fills) == any level in levels { level >= capacity }

  if first_full(levels, capacity) is not none { return :fills }
  if doubted is some(reason) { :unsure(reason) } else { :lasts }
}

// A folder that has never been read, such as lost+found, is only mentioned.
fn doubt(disk: Disk, today: Day) -> Doubt? {
  if disk.history.nights.size < min_nights { return :too_few_nights }
  if today - disk.history.latest().day > max_age_days { return :out_of_date }
  if disk.snapshot.unreadable_sizes().any((path, bytes) => bytes > 0 or path == folders.top) {
    return :unreadable
  }

  none
}

fn sized_sources(disk: Disk) -> List<SizedSource> {
  claim result.all(part => part.stops_on is none)

  var readable: Map<Text, Int> = Map.of(disk.history.tracks.keys(), path => (path, 0))
  var unreadable = copy readable
  for path, bytes in disk.snapshot.sizes() {
    edit sizes = if disk.snapshot.unreadable.covers(path) { unreadable } else { readable }
    sizes[folders.owner(path, sizes)] += bytes
  }

  measured_on = disk.measured_on()
  sources.find(disk.history).map(source => SizedSource {
    source,
    readable_bytes: source.tracks.sum(path => readable[path]),
    unreadable_bytes: source.tracks.sum(path => unreadable[path]),
    measured_on,
  })
}

fn with_lost_room(history: History, listed: [SizedSource]) -> List<SizedSource> {
  // What happens outside the listing never lowers the level that's forecast for any day.
  claim every day: Day {
    result.sum(part => part.rise(day)) >= listed.sum(part => part.rise(day))
  }

  claim if listed.all(part => part.stops_on is none) { result.all(part => part.stops_on is none) }

  var parts = copy listed

  // Lost room is given no bytes that it could free.
  if room.lost(history, listed) is some(source) { parts.push(SizedSource { source }) }
  parts
}

fn culprits(parts: [SizedSource], day: Day) -> List<Culprit> {
  ranked = parts
    .map(part => Culprit { source: part.source, rise: part.rise(day) })
    .sorted_by(culprit => -culprit.rise)
  ranked.first_items(max_culprits).filter(culprit => {
    culprit.rise > 0 and culprit.rise >= ranked[0].rise / culprit_share
  })
}
