// A small summary of the files that are directly in one folder, by which it can be recognized under
// another name.
import bytes { Bytes }
import xxh
import ./amounts { ByteCount }

const sample_size = 8

pub data SampledFile { name_hash: u32, bytes: ByteCount }

pub type Contents {
  pub readonly bytes: ByteCount = 0,

  // A hash of every file's name and size, in any order.
  pub readonly digest: u64 = 0,

  // The files whose names hash lowest, in that order. So two similar folders sample the same files.
  pub readonly sample: List<SampledFile> = [],
}

pub Contents is Bytes

pub data Folder { path: Text, contents: Contents }

pub spec fn bytes_in(all: [Folder]) -> Int { all.sum(folder => folder.contents.bytes) }

pub fn Contents.new() -> Contents { Contents {} }

pub fn SampledFile.new(name: Str, bytes: ByteCount) -> SampledFile {
  SampledFile { name_hash: xxh.xxh32(name), bytes }
}

pub fn Contents.add(edit self, name: Str, bytes: ByteCount) {
  @bytes += bytes
  @digest = @digest +% xxh.xxh64(name, seed: u64(bytes))

  added = SampledFile(name, bytes)
  position = @sample.partition_point(file => file.name_hash < added.name_hash)
  if position < sample_size {
    @sample.truncate(sample_size - 1)
    @sample.insert(position, added)
  }
}

// Whether at least half of the file names that can be compared are still there.
pub fn Contents.shares_names_with(self, later: Contents) -> Bool {
  comparable = @sample.count(file => later.would_sample(file))
  kept = @sample.count(file => later.sample.any(other => other.name_hash == file.name_hash))
  kept > 0 and 2 * kept >= comparable
}

pub fn Contents.shares_any_name_with(self, later: Contents) -> Bool {
  @sample.any(file => later.sample.any(other => other.name_hash == file.name_hash))
}

// Unrelated folders often share names, so this asks for some agreement on sizes too.
pub fn Contents.resembles(self, later: Contents) -> Bool {
  is_near_in_size = @bytes <= 2 * later.bytes and later.bytes <= 2 * @bytes
  @shares_names_with(later) and (is_near_in_size or @sample.any(file => later.sample.has(file)))
}

// Whether these of its sampled files are most of them, or hold at least half of its bytes.
pub fn Contents.is_mostly(self, files: [SampledFile]) -> Bool {
  2 * files.size > @sample.size or 2 * files.sum(file => file.bytes) >= @bytes
}

fn Contents.would_sample(self, file: SampledFile) -> Bool {
  @sample.size < sample_size or file.name_hash <= @sample[sample_size - 1].name_hash
}

// Ties go by path, so that the order of a listing makes no difference.
pub fn sort_largest_first(edit all: List<Folder>) {
  all.sort_by(folder => (-folder.contents.bytes, folder.path[..]))
}

pub fn sizes(all: [Folder]) -> Map<Text, Int> {
  var by_path = Map<Text, Int>()
  for folder in all {
    by_path.get_or_insert(folder.path, 0) += folder.contents.bytes
  }

  by_path
}
