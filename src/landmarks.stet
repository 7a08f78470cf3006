// Counts the changes in the folders that are remembered one by one, once their fates are known.
import ./amounts { ByteCount }
import ./charges { Charges }
import ./contents { Folder, bytes_in }
import ./fates { Fates, is_replaced }
import ./moves { Renames }
import ./pools { unpaired_bytes }
import ./snapshot { Snapshot }
import ./unreadable { Unreadable }

// What couldn't be set against a folder of the other night.
pub data Leftovers {
  gone: List<Folder>,          // These are last night's.
  unpaired: List<ByteCount?>,  // The bytes of each of tonight's, or none if it was paired.
}

// Whether a remembered folder is listed again with fewer bytes, and was or is at this path.
pub spec fn has_shrunk(earlier: [Folder], listed: [Folder], renames: Renames, path: Text) -> Bool {
  any was in earlier {
    any now in listed {
      was.contents.shares_any_name_with(now.contents)
        and now.contents.bytes < was.contents.bytes
        and (path == now.path or path == renames.apply(was.path))
    }
  }
}

// Nothing unreadable has been freed, and if `is_wary`, nothing that wasn't seen to have shrunk.
spec fn frees_only_shrunk(
  charges: Charges,
  earlier: [Folder],
  listed: Snapshot,
  renames: Renames,
  is_wary: Bool,
) -> Bool {
  every path: Text {
    not charges.frees(path)
      or (not listed.unreadable.hides(path)
        and (not is_wary or has_shrunk(earlier, listed.landmarks, renames, path)))
  }
}

// Each unpaired folder is still as it was listed, and has the bytes that are noted for it.
spec fn keeps_unpaired(unpaired: [ByteCount?], now: [Folder], listed: [Folder]) -> Bool {
  unpaired.size <= listed.size and unpaired.size <= now.size and every at, bytes in unpaired {
    bytes is none or (bytes == now[at].contents.bytes and identical(now[at], listed[at]))
  }
}

// The bytes of tonight's paired folders that haven't been counted as a change. They come to those
// of last night's that have been dealt with.
spec fn unchanged(charges: Charges, now: [Folder], unpaired: [ByteCount?]) -> Int {
  bytes_in(now) - unpaired_bytes(unpaired) - charges.total()
}

// Charges each pair's difference, and keeps in `tonight` the folders that can't be read. If
// `is_wary`, one that has none of its files left is gone, though its path is still in use.
pub fn count(
  edit charges: Charges,
  edit tonight: Snapshot,
  found: Fates,
  earlier: ProofOnly<[Folder]>,
  is_wary: Bool,
) -> Leftovers {
  proved require charges.by_path.is_empty() and found.are_among(earlier)
  claim frees_only_shrunk(charges, earlier, old tonight, found.renames, is_wary)
  claim every was in result.gone { not tonight.unreadable.hides(found.renames.apply(was.path)) }
  claim if tonight.unreadable.paths.is_empty() { tonight.total() == (old tonight).total() }
  claim unchanged(charges, tonight.landmarks, result.unpaired) + bytes_in(result.gone)
    == found.bytes()

  var positions = Map<Text, Int>()
  for position, folder in tonight.landmarks { positions[folder.path] = position }
  var unpaired: List<ByteCount?> = tonight.landmarks.map(folder => some(folder.contents.bytes))

  var missing = copy found.missing, gone = List<Folder>()
  for at, (was, position) in found.paired {
    invariant keeps_unpaired(unpaired, tonight.landmarks, old tonight.landmarks)
    invariant frees_only_shrunk(charges, earlier, old tonight, found.renames, is_wary)
    invariant if tonight.unreadable.paths.is_empty() { tonight.total() == (old tonight).total() }
    invariant every each in missing { earlier.has(each) }
    invariant unchanged(charges, tonight.landmarks, unpaired) + bytes_in(missing)
      == bytes_in(found.missing) + found.paired[..at].sum(pair => pair.0.contents.bytes)

    if is_wary and is_replaced(was, tonight.landmarks[position], tonight.unreadable) {
      missing.push(was)
    } else {
      count_pair(edit charges, edit tonight, edit unpaired, was, position, found.renames)
    }
  }

  for at, was in missing {
    invariant keeps_unpaired(unpaired, tonight.landmarks, old tonight.landmarks)
    invariant frees_only_shrunk(charges, earlier, old tonight, found.renames, is_wary)
    invariant if tonight.unreadable.paths.is_empty() { tonight.total() == (old tonight).total() }
    invariant every each in missing { earlier.has(each) }
    invariant unchanged(charges, tonight.landmarks, unpaired)
        + bytes_in(gone)
        + bytes_in(missing[at..])
      == found.bytes()

    path = found.renames.apply(was.path)
    if positions.get(path) is some(position)
        and unpaired[position] is not none
        and not (is_wary and is_replaced(was, tonight.landmarks[position], tonight.unreadable)) {
      count_pair(edit charges, edit tonight, edit unpaired, was, position, found.renames)
    } else if tonight.unreadable.covers(path) {
      tonight.landmarks.push(Folder { path, contents: was.contents })
    } else {
      gone.push(was)
    }
  }

  Leftovers { gone, unpaired }
}

fn count_pair(
  edit charges: Charges,
  edit tonight: Snapshot,
  edit unpaired: List<ByteCount?>,
  was: Folder,
  position: Int,
  renames: Renames,
) {
  require unpaired[position] is not none
  proved require keeps_unpaired(unpaired, tonight.landmarks, tonight.landmarks)
  claim keeps_unpaired(unpaired, tonight.landmarks, old tonight.landmarks)
  claim unchanged(charges, tonight.landmarks, unpaired)
    == unchanged(old charges, old tonight.landmarks, old unpaired) + was.contents.bytes
  claim if tonight.unreadable.paths.is_empty() { tonight.total() == (old tonight).total() }
  claim tonight.landmarks.size == old tonight.landmarks.size and unpaired.size == old unpaired.size
  claim every at, bytes in unpaired { bytes is none or (old unpaired)[at] is not none }

  claim every path: Text {
    listed = (old tonight.landmarks)[position]
    not charges.frees(path)
      or (old charges).frees(path)
      or (not tonight.unreadable.hides(path)
        and not tonight.unreadable.hides(listed.path)
        and listed.contents.bytes < was.contents.bytes
        and (path == listed.path or path == renames.apply(was.path)))
  }

  path = tonight.landmarks[position].path
  unpaired[position] = none

  // A folder that was only partly read may have grown, but can't be known to have shrunk.
  edit now = tonight.landmarks[position].contents
  if now.bytes < was.contents.bytes and tonight.unreadable.covers(path) { now = was.contents }

  change = now.bytes - was.contents.bytes
  origin = renames.apply(was.path)
  charges.add(
    if change < 0 and not tonight.unreadable.covers(origin) { origin } else { path },
    change,
  )
}

// `present` has every folder that's in tonight's listing, or above one that is.
pub fn count_deleted(
  edit charges: Charges,
  gone: [Folder],
  found: Fates,
  unreadable: Unreadable,
  present: Set<Text>,
) {
  proved require every was in gone { not unreadable.hides(found.renames.apply(was.path)) }
  claim charges.frees_no_more_unread(old charges, unreadable)
  claim charges.total() == (old charges).total() - bytes_in(gone)

  var origins: Map<Text, Text> = Map.of(found.moved, move => (move.to, move.from))
  for was in gone {
    // In a rotation, each backup moves over the next, and a new one takes the first name. The one
    // that's lost counts against that name, which would otherwise seem to grow every night.
    path = found.renames.apply(was.path)
    var first = copy path
    while origins.swap_remove(first) is some(origin) { first = origin }
    is_listed = present.has(first) and not unreadable.covers(first)
    charges.add(if is_listed { first } else { path }, -was.contents.bytes)
  }
}
