// Works out which of tonight's folders each of last night's has become.
import ./contents { Contents, Folder, SampledFile }
import ./folders
import ./listing { Listing }

// A name such as cover.jpg is in thousands of folders, and only this many are compared by it.
const max_candidates = 64

data Pairing { partners: List<Int?>, is_taken: List<Bool> }

// Returns, for each folder in `before`, its position in `after`, or none if it's gone. The folders
// in `after` are those of the listing.
// The strongest evidence goes first. Contents count for more than a path does, since a folder may
// be moved away and another made in its place. But one that has only been added to is still there,
// whatever copies of it turn up.
pub fn pair_up(before: [Folder], after: [Folder], listing: Listing) -> List<Int?> {
  var pairing = Pairing {
    partners: List.filled(before.size, none),
    is_taken: List.filled(after.size, false),
  }

  pairing.pair_in_place(before, after, (was, now) => was == now)
  stayers = pairing.find_stayers(before, after, listing)
  pairing.pair_identical(before, after, stayers)
  for to, from in stayers {
    if not pairing.is_taken[to] { pairing.pair(from, to) }
  }

  pairing.pair_in_place(before, after, (was, now) => was.resembles(now))
  pairing.pair_similar(before, after)
  pairing.pair_by_intact_files(before, after, listing)
  pairing.pair_in_place(before, after, (_, _) => true)
  pairing.partners
}

fn Pairing.pair(edit self, from: Int, to: Int) {
  require @partners[from] is none and not @is_taken[to]

  @partners[from] = to
  @is_taken[to] = true
}

fn Pairing.pair_in_place(
  edit self,
  before: [Folder],
  after: [Folder],
  agree: fn(Contents, Contents) -> Bool,
) {
  unpaired = @unpaired_by_path(before)
  for to, now in after {
    from = unpaired.get(now.path) else continue
    if not @is_taken[to] and agree(before[from].contents, now.contents) { @pair(from, to) }
  }
}

fn Pairing.unpaired_by_path(self, before: [Folder]) -> Map<Text, Int> {
  var unpaired = Map<Text, Int>()
  for from, was in before {
    if @partners[from] is none { unpaired[was.path] = from }
  }

  unpaired
}

// Finds the unpaired folders that still have their files in place, and are no smaller. Returns the
// position that each had last night, by the one that it has tonight.
fn Pairing.find_stayers(
  self,
  before: [Folder],
  after: [Folder],
  listing: Listing,
) -> Map<Int, Int> {
  unpaired = @unpaired_by_path(before)
  var stayers = Map<Int, Int>()
  for to, now in after {
    from = unpaired.get(now.path) else continue
    was = before[from].contents
    files = listing.files_in(now.path)
    has_files = was.sample.all(sampled => files.any(file => file.name_hash == sampled.name_hash))
    if has_files and now.contents.bytes >= was.bytes { stayers[to] = from }
  }

  stayers
}

// A stayer has only left if a folder that's known to have left has taken its place.
fn Pairing.pair_identical(edit self, before: [Folder], after: [Folder], stayers: Map<Int, Int>) {
  staying = Set.of(stayers.values())
  var twins = Map<(u64, Int), List<Int>>(), leaving = Deque<Int>()
  for from, was in before {
    if @partners[from] is not none { continue }
    twins[identity(was)] = []
    if not staying.has(from) { leaving.push_back(from) }
  }

  for to, now in reverse after {
    if not @is_taken[to] and edit twins.get(identity(now)) is some(positions) { positions.push(to) }
  }

  while leaving.pop_front() is some(from) {
    to = twins[identity(before[from])].pop() else continue
    @pair(from, to)
    if stayers.get(to) is some(displaced) { leaving.push_back(displaced) }
  }
}

fn identity(folder: Folder) -> (u64, Int) { (folder.contents.digest, folder.contents.bytes) }

fn Pairing.pair_similar(edit self, before: [Folder], after: [Folder]) {
  holders = @holders(before, after, file => file.name_hash, now => now.contents.sample)
  for from, was in before {
    if @partners[from] is not none { continue }
    candidates = was.contents.sample
      .flat_map(file => @first_untaken(holders[file.name_hash]))
      .filter(to => is_similar(was, after[to]))
    if likeliest(was, candidates, after) is some(to) { @pair(from, to) }
  }
}

// For each file that an unpaired folder sampled, returns the free folders that have it tonight.
// Files are the same if their keys are, and `files_of` gives those to look among.
fn Pairing.holders<K: Key + Plain>(
  self,
  before: [Folder],
  after: [Folder],
  key: fn(SampledFile) -> K,
  files_of: fn(Folder) -> [SampledFile],
) -> Map<K, List<Int>> {
  var holders = Map<K, List<Int>>()
  for from, was in before {
    if @partners[from] is not none { continue }
    for file in was.contents.sample { holders[key(file)] = [] }
  }

  if holders.is_empty() { return holders }
  for to, now in after {
    if @is_taken[to] { continue }
    for file in files_of(now) {
      if edit holders.get(key(file)) is some(positions) { positions.push(to) }
    }
  }

  holders
}

// Two samples may have nothing in common if many files were added. So this looks for the files of
// last night's sample, by name and size, among all of tonight's.
fn Pairing.pair_by_intact_files(edit self, before: [Folder], after: [Folder], listing: Listing) {
  holders = @holders(before, after, file => file, now => listing.files_in(now.path))
  for from, was in before {
    if @partners[from] is not none { continue }
    var intact = Map<Int, List<SampledFile>>()
    for file in was.contents.sample {
      for to in @first_untaken(holders[file]) { intact.get_or_insert(to, []).push(file) }
    }

    candidates = intact.filter((_, files) => was.contents.is_mostly(files)).keys()
    best = candidates.first_where(to => after[to].path == was.path)
      else likeliest(was, candidates, after)
    if best is some(to) { @pair(from, to) }
  }
}

fn Pairing.first_untaken(self, positions: [Int]) -> List<Int> {
  var found = List<Int>()
  for to in positions {
    if not @is_taken[to] { found.push(to) }
    if found.size == max_candidates { break }
  }

  found
}

fn is_similar(was: Folder, now: Folder) -> Bool {
  is_namesake = was.path != now.path and has_same_name(was, now)
  was.contents.resembles(now.contents)
    or (is_namesake and was.contents.shares_names_with(now.contents))
}

// Cameras use the same file names, so unless sizes show where a folder went, it's taken to have
// been replaced by one beside it.
fn likeliest(was: Folder, candidates: [Int], after: [Folder]) -> Int? {
  is_evident = candidates.any(to => is_shown_by_sizes(was, after[to]))
  candidates.min_by(to => {
    is_beside = folders.parent(after[to].path) == folders.parent(was.path)
    (not is_evident and not is_beside, distance(was, after[to]))
  })
}

// Whether it has exactly the same size, or the same name and most of the bytes in unchanged files.
fn is_shown_by_sizes(was: Folder, now: Folder) -> Bool {
  intact = was.contents.sample.filter(file => now.contents.sample.has(file))
  was.contents.bytes == now.contents.bytes
    or (has_same_name(was, now)
      and 2 * intact.sum(file => file.bytes) > was.contents.sample.sum(file => file.bytes))
}

fn distance(was: Folder, now: Folder) -> (Bool, Int) {
  (not has_same_name(was, now), (now.contents.bytes - was.contents.bytes).abs())
}

fn has_same_name(was: Folder, now: Folder) -> Bool {
  folders.name(was.path) == folders.name(now.path)
}
