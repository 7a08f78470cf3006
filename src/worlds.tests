// A plain list of every file on a disk, which tests change at random.
import random
import ./listing { Listing }
import ./samples { listed }

pub data File { path: Text, bytes: Int }
pub data World { rng: random.Rng, files: List<File> = [], locked: List<Text> = [], serial: Int = 0 }

pub fn World.new(seed: u64) -> World {
  var world = World { rng: random.new(seed) }
  for _ in 0..=world.rng.below(40) { world.write() }
  world
}

// Folders end in a slash here.
fn World.any_folder(edit self) -> Text {
  var path = ""
  for _ in 0..=@rng.below(3) { path.add("{@rng.below(3)}/") }
  path
}

pub fn World.write(edit self) {
  @serial += 1
  path = "{@any_folder()}file{@serial}"
  digits = 1 + @rng.below(10)
  bytes = 1 + @rng.below(10.pow(digits))
  @files.push(File { path, bytes })
}

pub fn World.delete(edit self) {
  folder = @any_folder()
  @files.retain(file => not file.path.starts_with(folder))
}

pub data Route { from: Text, to: Text }

pub fn Route.apply(self, path: Str) -> Text {
  if path.strip_prefix(@from) is some(rest) { @to + rest } else { path }
}

// Locks stay at their paths, as if they were changed along with the move.
pub fn World.move(edit self) -> Route? {
  route = try @any_route()
  for edit file in @files { file.path = route.apply(file.path) }
  route
}

pub fn World.move_with_locks(edit self) -> Route? {
  route = try @any_route()
  if @locked.any(folder => folder.starts_with(route.to)) { return none }
  for edit file in @files { file.path = route.apply(file.path) }
  @locked = @locked.map(folder => route.apply(folder))
  route
}

fn World.any_route(edit self) -> Route? {
  from = @any_folder()
  to = @any_folder()
  if to.starts_with(from) or @files.any(file => file.path.starts_with(to)) { return none }
  Route { from, to }
}

pub fn World.change_locks(edit self) {
  folder = @any_folder()
  if @rng.below(2) == 0 and not @locked.is_empty() {
    _ = @locked.remove(@rng.below(@locked.size))
  } else {
    @locked.push(folder)
  }
}

pub fn World.change_anything(edit self) {
  match @rng.below(5) {
    0 => @write()
    1 => @delete()
    2 => @change_locks()
    else => _ = @move()
  }
}

pub fn World.listing(self) -> Listing {
  visible = @files.filter(file => not @locked.any(folder => file.path.starts_with(folder)))
  listed(
    (visible.map(file => "{file.bytes} {file.path}") + @locked.map(path => "? {path}")).join(",")
  )
}

pub fn World.bytes(self) -> Int { @files.sum(file => file.bytes) }
