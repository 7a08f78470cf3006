// The saved state, and how it's kept within its size limit.
import bytes { Bytes }
import crc
import ./amounts { ByteCount, max_bytes }
import ./disk { Detail, Disk }
import ./history { Coverage, Night, kept_readings, max_moves }
import ./ledger { Ledger }

pub data State { limit: ByteCount = 4 << 20, disks: Map<Text, Disk> = Map() }
pub State is Bytes { is_saved = true }

// The coverage of each disk's tracks, in their order. It follows the state, in room that's left
// over, so that it never costs a forecast any detail.
data Appendix { disks: List<List<Coverage>> }
Appendix is Bytes { is_saved = true }

// Each disk's ledger. This comes last, in room that's still left over.
data Ledgers { disks: List<Ledger> }
Ledgers is Bytes { is_saved = true }

pub spec fn State.adds_up(self) -> Bool {
  every _, each_disk in @disks { each_disk.adds_up() }
}

// Even with the least detail, the state would take this many bytes.
pub data OverLimit { needed: Int }

const checksum_bytes = 4

// Gives up as little detail as it can.
pub fn State.encode_within_limit(edit self) -> List<u8> {
  claim if succeeds { result.size <= old @limit }
  claim @limit == old @limit
  claim if (old self).adds_up() { @adds_up() }

  var size = @size_with_every_reading()
  for detail in Detail.all {
    if size <= @limit { break }
    for _, edit each_disk in @disks { each_disk.prune(detail) }
    size = @size_with_every_reading()
  }

  var appendix = bytes.encode(@appendix())
  if size + appendix.size > @limit {
    for _, edit each_disk in @disks { each_disk.history.forget_coverage() }
    appendix.clear()
  }

  // The ledgers can only follow the appendix.
  ledgers =
    @encode_ledgers(room: if appendix.is_empty() { 0 } else { @limit - size - appendix.size })
  encoded = @encode(appendix + ledgers)
  if encoded.size > @limit { fail OverLimit { needed: encoded.size } }
  encoded
}

// If they don't fit, this first gives up the tallies that the history can most likely stand in for.
fn State.encode_ledgers(edit self, room: Int) -> List<u8> {
  claim @limit == old @limit
  claim if (old self).adds_up() { @adds_up() }

  for round in 0..3 {
    encoded = bytes.encode(Ledgers { disks: @disks.map((_, each_disk) => each_disk.ledger) })
    if encoded.size <= room { return encoded }
    for _, edit each_disk in @disks {
      each_disk.ledger.tallies.retain((_, counted) => round == 0 and not counted.moved.is_empty())
    }
  }

  @forget_ledgers()
  []
}

// Nothing then says how many moves a night had room for. A state that's well within its limit has
// kept all the detail that it could, and only the least detail has neither notes nor folders'
// tracks.
fn State.forget_ledgers(edit self) {
  claim @limit == old @limit
  claim if (old self).adds_up() { @adds_up() }

  is_roomy = 4 * @size_with_every_reading() <= @limit
  for _, edit each_disk in @disks {
    caps: List<Int> = Detail.all.map(detail => detail.moves_per_night).filter(cap => {
      cap == max_moves or (not is_roomy and (cap > 0 or each_disk.history.tracks.size == 1))
    })

    each_disk.ledger = ledger.missing(each_disk.history, caps)
  }
}

// Room is set aside for the free room of every night, whether it was given or not. Otherwise giving
// it could push out a folder's history, and leave a more hopeful forecast.
fn State.size_with_every_reading(self) -> Int {
  var padded = copy self
  for _, edit each_disk in padded.disks {
    each_disk.state_capacity(max_bytes)
    for edit night in each_disk.history.nights { night.measured_capacity = max_bytes }
    earlier = Night { ..each_disk.history.latest(), used: max_bytes, moves: [] }
    each_disk.history.earlier_readings = List.filled(kept_readings, earlier)
  }

  padded.encode().size
}

fn State.appendix(self) -> Appendix {
  Appendix {
    disks: @disks.map((_, each_disk) => each_disk.history.tracks.map((_, track) => track.coverage)),
  }
}

fn State.encode(self, appendix: [u8] = []) -> List<u8> {
  body = concat([bytes.encode(self), appendix])
  concat([crc.crc32(0, body).be_bytes(), body])
}

// Returns none if the bytes are damaged, or were never a state.
pub fn decode(saved: [u8]) -> State? {
  checksum = try saved.be32(0)
  body = saved[checksum_bytes..]
  if crc.crc32(0, body) != checksum { return none }
  var end = 0, found = try bytes.try_decode_at<State>(body, edit end)
  if end < body.size {
    appendix = try bytes.try_decode_at<Appendix>(body, edit end)
    for at, name in found.disks.keys() {
      edit tracks = found.disks[name].history.tracks
      noted = try appendix.disks.get(at)
      for position, path in tracks.keys() { tracks[path].coverage = try noted.get(position) }
    }
  }

  if end == body.size {
    found.forget_ledgers()
    return found
  }

  ledgers = try bytes.try_decode<Ledgers>(body[end..])
  for at, name in found.disks.keys() { found.disks[name].ledger = try ledgers.disks.get(at) }
  found
}
