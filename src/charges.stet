// The bytes that a comparison has so far counted as written or deleted at each path.
import ./unreadable { Unreadable }

pub data Charges { by_path: Map<Text, Int> = Map() }

pub spec fn Charges.total(self) -> Int { @by_path.values().sum() }

// Whether bytes are counted as freed at this path.
pub spec fn Charges.frees(self, path: Text) -> Bool { (@by_path.get(path) else 0) < 0 }

// Nothing more has been freed since `before`.
pub spec fn Charges.frees_no_more_than(self, before: Charges) -> Bool {
  every path: Text { not @frees(path) or before.frees(path) }
}

// Nothing unreadable has been freed since `before`.
pub spec fn Charges.frees_no_more_unread(self, before: Charges, unreadable: Unreadable) -> Bool {
  every path: Text {
    not @frees(path) or before.frees(path) or not unreadable.hides(path)
  }
}

pub fn Charges.add(edit self, path: Str, bytes: Int) {
  claim @total() == (old self).total() + bytes
  claim every other: Text {
    not @frees(other) or (old self).frees(other) or (other == path and bytes < 0)
  }

  if bytes != 0 { @by_path.get_or_insert(path, 0) += bytes }
}
