// The terms in which each stage of a comparison says what it keeps.
part of comparison

// The bytes of tonight's snapshot that haven't been counted as a change. Each stage adds those of
// last night's that it has dealt with, so that in the end they're last night's total.
spec fn Comparison.unchanged(self) -> Int { @tonight.total() - @changes.total() }

spec fn Comparison.unpaired_bytes(self) -> Int { @unpaired.sum(bytes => bytes else 0) }

// Each unpaired folder has the bytes that are noted for it.
spec fn Comparison.knows_unpaired(self) -> Bool {
  @unpaired.size <= @tonight.landmarks.size and every at, bytes in @unpaired {
    bytes is none or bytes == @tonight.landmarks[at].contents.bytes
  }
}

// Each unpaired folder is still as it was listed.
spec fn Comparison.keeps_unpaired(self, listed: [Folder]) -> Bool {
  @unpaired.size <= listed.size
    and @unpaired.size <= @tonight.landmarks.size
    and every at, bytes in @unpaired {
      bytes is none or identical(@tonight.landmarks[at], listed[at])
    }
}

// Nothing unreadable has been freed, and if `is_wary`, nothing that wasn't seen to have shrunk.
spec fn Comparison.frees_only_shrunk(
  self,
  earlier: [Folder],
  listed: [Folder],
  is_wary: Bool,
) -> Bool {
  every path: Text {
    not @frees(path)
      or (not @tonight.unreadable.hides(path)
        and (not is_wary or has_shrunk(earlier, listed, @renames, path)))
  }
}
