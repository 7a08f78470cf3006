// Reads a night's listing. Each entry is a file's size in bytes, a tab and its path. A folder that
// couldn't be read has "?" for its size.
import system
import ./amounts { ByteCount }
import ./contents { Contents, Folder, SampledFile }
import ./folders

// Only the summary is saved. The whole list lets last night's samples be found among any number of
// new files.
data Files { contents: Contents = Contents.new(), all: List<SampledFile> = [] }

pub type Listing {
  // The files that are directly in each folder.
  by_folder: Map<Text, Files> = Map(),
  pub readonly unreadable: Set<Text> = Set(),
  pub readonly bytes: ByteCount = 0,
}
  claim @bytes == @by_folder.values().sum(files => files.contents.bytes)

pub table Problem | message: Str {
  malformed       | "expected a size in bytes, a tab and a path"
  has_nul         | "it has a NUL byte. If entries end with one, give --null"
  too_large       | "the sizes add up to more than 8 PiB"
}

pub fn Listing.new() -> Listing { Listing {} }

pub fn Listing.is_empty(self) -> Bool { @by_folder.is_empty() and @unreadable.is_empty() }

pub fn Listing.add(edit self, entry: [u8]) {
  if entry.is_empty() { return }
  if entry.has(0) { fail Problem.has_nul }
  (size, some(raw_path)) = entry.cut('\t') else fail Problem.malformed
  path = folders.normalize(system.decode_file_name(raw_path))
  if size == "?" {
    @unreadable.add(path)
    return
  }

  if path == folders.top { fail Problem.malformed }
  number = size.to_u64() else fail Problem.malformed
  bytes = ByteCount.of(number) else fail Problem.too_large
  @bytes = ByteCount.of(@bytes + bytes) else fail Problem.too_large
  edit files = @by_folder.get_or_insert(folders.parent(path), Files {})
  files.contents.add(folders.name(path), bytes)
  files.all.push(SampledFile(folders.name(path), bytes))
}

// The folder has to be one of `folders`.
pub fn Listing.files_in(self, folder: Str) -> [SampledFile] { @by_folder[folder].all }

// Returns the folders that have files directly in them, the largest first.
pub fn Listing.folders(self) -> List<Folder> {
  claim result.sum(folder => folder.contents.bytes) == @bytes

  var all = @by_folder.map((path, files) => Folder { path, contents: files.contents })
  contents.sort_largest_first(edit all)
  all
}
