// A plain list of every file on a disk, which tests change at random.
import random
import ./listing { Listing }
import ./samples { listed }

pub data File { path: Text, bytes: Int }
pub data World { rng: random.Rng, files: List<File> = [], locked: List<Text> = [], serial: Int = 0 }

pub fn World.new(seed: u64) -> World {
  var world = World { rng: random.new(seed) }
  for _ in 0..=world.rng.below(40) { world.write() }
  world
}

// Folders end in a slash here.
fn World.any_folder(edit self) -> Text {
  var path = ""
  for _ in 0..=@rng.below(3) { path.add("{@rng.below(3)}/") }
  path
}

pub fn World.write(edit self) {
  @serial += 1
  path = "{@any_folder()}file{@serial}"
  digits = 1 + @rng.below(10)
  bytes = 1 + @rng.below(10.pow(digits))
  @files.push(File { path, bytes })
}

pub fn World.delete(edit self) {
  folder = @any_folder()
  @files.retain(file => not file.path.starts_with(folder))
}

pub fn World.move(edit self) {
  from = @any_folder()
  to = @any_folder()
  if to.starts_with(from) or @files.any(file => file.path.starts_with(to)) { return }
  for edit file in @files {
    if file.path.strip_prefix(from) is some(rest) { file.path = to + rest }
  }
}

pub fn World.change_locks(edit self) {
  folder = @any_folder()
  if @rng.below(2) == 0 and not @locked.is_empty() {
    _ = @locked.remove(@rng.below(@locked.size))
  } else {
    @locked.push(folder)
  }
}

pub fn World.listing(self) -> Listing {
  visible = @files.filter(file => not @locked.any(folder => file.path.starts_with(folder)))
  listed(
    (visible.map(file => "{file.bytes} {file.path}") + @locked.map(path => "? {path}")).join(",")
  )
}

pub fn World.bytes(self) -> Int { @files.sum(file => file.bytes) }
