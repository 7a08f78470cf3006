// The saved state, and how it's kept within its size limit.
//
// The file has these parts, in this order:
// 1. A checksum of all that follows.
// 2. The `State`, which has all that a forecast needs.
// 3. The `Coverages`, which say how far back each track goes.
// 4. The `Ledgers`, which have the folders' tallies.
//
// The last two are only for `changes --in`. They go in room that's left over, so that they never
// cost a forecast any detail, and the file may end before either. To fit the limit, the parts are
// given up from the end: the ledgers by `LedgerDetail`, then the coverages whole, and then the
// disks' own detail by `Detail`. The last of those can free room for the others again.
import bytes { Bytes }
import crc
import ./amounts { ByteCount, max_bytes }
import ./disk { Detail, Disk }
import ./filing
import ./history { Coverage, Night, kept_readings, max_moves }
import ./ledger { Ledger }

pub data State { limit: ByteCount = 4 << 20, disks: Map<Text, Disk> = Map() }
pub State is Bytes { is_saved = true }

// The coverage of each disk's tracks, in their order.
data Coverages { disks: List<List<Coverage>> }
Coverages is Bytes { is_saved = true }

data Ledgers { disks: List<Ledger> }
Ledgers is Bytes { is_saved = true }

// How much of the ledgers is kept, from most to least. The history can most likely stand in for a
// tally that has no moves. A ledger with no tallies still says which nights lack notes.
type LedgerDetail = all_tallies | tallies_with_moves | no_tallies

table keeps(detail: LedgerDetail, has_moves: Bool) -> Bool {
  :all_tallies        | _    => true
  :tallies_with_moves | true => true
  _                   | _    => false
}

pub spec fn State.adds_up(self) -> Bool {
  every _, each_disk in @disks { each_disk.adds_up() }
}

// Even with the least detail, the state would take this many bytes.
pub data OverLimit { needed: Int }

const checksum_bytes = 4

// A state that would fit in its limit this many times is taken never to have given up detail.
const roomy_factor = 4

// Gives up as little detail as it can. Each part is fitted in the room that those before it leave.
pub fn State.encode_within_limit(edit self) -> List<u8> {
  claim if succeeds { result.size <= old @limit }
  claim @limit == old @limit
  claim if (old self).adds_up() { @adds_up() }

  size = @fit_disks()
  coverages = @fit_coverages(room: @limit - size)

  // The ledgers can only follow the coverages.
  ledgers =
    @fit_ledgers(room: if coverages.is_empty() { 0 } else { @limit - size - coverages.size })
  encoded = @encode(coverages + ledgers)
  if encoded.size > @limit { fail OverLimit { needed: encoded.size } }
  encoded
}

// Returns the room that's set aside for the checksum and the state itself.
fn State.fit_disks(edit self) -> Int {
  claim @limit == old @limit
  claim if (old self).adds_up() { @adds_up() }

  var size = @size_with_every_reading()
  for detail in Detail.all {
    if size <= @limit { break }
    for _, edit each_disk in @disks { each_disk.prune(detail) }
    size = @size_with_every_reading()
  }

  size
}

// Returns the coverages' bytes, or an empty list if they're given up.
fn State.fit_coverages(edit self, room: Int) -> List<u8> {
  claim @limit == old @limit
  claim if (old self).adds_up() { @adds_up() }

  encoded = bytes.encode(Coverages {
    disks: @disks.map((_, each_disk) => each_disk.history.tracks.map((_, track) => track.coverage)),
  })

  if encoded.size <= room { return encoded }
  for _, edit each_disk in @disks { each_disk.history.forget_coverage() }
  []
}

// Returns the ledgers' bytes, or an empty list if they're given up.
fn State.fit_ledgers(edit self, room: Int) -> List<u8> {
  claim @limit == old @limit
  claim if (old self).adds_up() { @adds_up() }

  for detail in LedgerDetail.all {
    for _, edit each_disk in @disks {
      each_disk.ledger.tallies.retain((_, counted) => keeps(detail, not counted.moved.is_empty()))
    }

    encoded = bytes.encode(Ledgers { disks: @disks.map((_, each_disk) => each_disk.ledger) })
    if encoded.size <= room { return encoded }
  }

  @forget_ledgers()
  []
}

// Room is set aside for the free room of every night, whether it was given or not. Otherwise giving
// it could push out a folder's history, and leave a more hopeful forecast.
fn State.size_with_every_reading(self) -> Int {
  var padded = copy self
  for _, edit each_disk in padded.disks {
    each_disk.state_capacity(max_bytes)
    for edit night in each_disk.history.nights { night.measured_capacity = max_bytes }
    earlier = Night { ..each_disk.history.latest(), used: max_bytes, moves: [] }
    each_disk.history.earlier_readings = List.filled(kept_readings, earlier)
  }

  padded.encode().size
}

fn State.encode(self, extra_parts: [u8] = []) -> List<u8> {
  body = concat([bytes.encode(self), extra_parts])
  concat([crc.crc32(0, body).be_bytes(), body])
}

// Returns none if the bytes are damaged, or were never a state.
//
// A file from an earlier version, or under a tight limit, is made good in these ways:
// - Without coverages, the tracks have none, and coverage.stet works out what it can.
// - Without ledgers, `forget_ledgers` stands in for them.
// - Histories that were left in archives are given back by `into_disks`.
pub fn decode(saved: [u8]) -> State? {
  checksum = try saved.be32(0)
  body = saved[checksum_bytes..]
  if crc.crc32(0, body) != checksum { return none }
  var end = 0, found = try bytes.try_decode_at<State>(body, edit end)
  if end < body.size {
    coverages = try bytes.try_decode_at<Coverages>(body, edit end)
    for at, name in found.disks.keys() {
      edit tracks = found.disks[name].history.tracks
      noted = try coverages.disks.get(at)
      for position, path in tracks.keys() { tracks[path].coverage = try noted.get(position) }
    }
  }

  if end == body.size {
    found.forget_ledgers()
    return found
  }

  ledgers = try bytes.try_decode<Ledgers>(body[end..])
  for at, name in found.disks.keys() { found.disks[name].ledger = try ledgers.disks.get(at) }
  found
}

// With no ledger, nothing says how many moves a night had room for. A roomy state has kept all the
// detail that it could, and only the least detail has neither notes nor folders' tracks.
fn State.forget_ledgers(edit self) {
  claim @limit == old @limit
  claim if (old self).adds_up() { @adds_up() }

  is_roomy = roomy_factor * @size_with_every_reading() <= @limit
  for _, edit each_disk in @disks {
    caps: List<Int> = Detail.all.map(detail => detail.moves_per_night).filter(cap => {
      cap == max_moves or (not is_roomy and (cap > 0 or each_disk.history.tracks.size == 1))
    })

    each_disk.ledger = ledger.missing(each_disk.history, caps)
  }
}

// Returns the disks by name, or just the one that's wanted, for a command that only reads them.
//
// An earlier version left histories in the archives that their folders were filed in. That's mended
// here and not in `decode`, since recording a night does it too, at its own point and for one disk.
pub fn State.into_disks(take self, wanted: Text?) -> List<(Text, Disk)> {
  var disks = @disks.into_list()
  disks.retain(((name, _)) => wanted is none or wanted == name)
  disks.sort_by(((name, _)) => name[..])
  for edit entry in disks {
    filing.return_histories(edit entry.1.history, entry.1.snapshot)
  }

  disks
}
