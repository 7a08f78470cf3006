// A model of what `changes --in` should say: each folder's true size, and what was really moved.
import ./disk { Disk }
import ./folders
import ./samples { gib }
import ./worlds { File, World }

// What a world held, and what had been moved into each folder, by the end of a night.
pub data Tale { files: List<File>, moved_in: Map<Text, Int> }

pub fn Tale.bytes_in(self, folder: Str) -> Int {
  @files.filter(file => folders.is_within(file.path, folder)).sum(file => file.bytes)
}

// Files are written, deleted and added to on some nights, and folders are moved on the others. No
// folder is too small to remember.
fn Tale.next(self, edit world: World, is_mixed: Bool) -> Tale {
  var moved_in = copy @moved_in
  is_for_moves = world.rng.below(2) == 0
  for _ in 0..world.rng.below(if world.rng.below(4) == 0 { 60 } else { 5 }) {
    if (is_mixed and world.rng.below(2) == 0) or (not is_mixed and not is_for_moves) {
      if world.rng.below(8) == 0 { world.delete() } else { world.write() }
      for edit file in world.files { file.bytes = max(file.bytes, 10_000_000) }
      continue
    }

    before = Tale { ..self, files: world.files }
    _ = world.move()
    after = Tale { ..self, files: world.files }
    for folder in folders.with_ancestors((before.files + after.files).map(file => file.path)) {
      moved_in.get_or_insert(folder, 0) += after.bytes_in(folder) - before.bytes_in(folder)
    }
  }

  Tale { files: world.files, moved_in }
}

// `after_night` may do to the disk what saving it would.
pub fn random_nights(
  seed: u64,
  is_mixed: Bool,
  after_night: fn(Int, edit Disk),
) -> (Disk, List<Tale>) {
  var world = World(seed), recorded = Disk.empty(0)
  for edit file in world.files { file.bytes = max(file.bytes, 10_000_000) }
  var tales: List<Tale> = [Tale { files: world.files, moved_in: Map() }]
  for day in 0..=8 {
    if day > 0 { tales.push(tales[day - 1].next(edit world, is_mixed)) }
    var tonight = world.listing()
    tonight.add("{100 * gib}\tkept/film")
    recorded.record(day, tonight)
    after_night(day, edit recorded)
  }

  (recorded, tales)
}
