import ./samples { listed }

test "files are added up by folder, however the path is spelled" {
  listing = listed("5 a/x, 7 ./a/y, 1 /a/b/z, 2 top, ? ./c/")
  expect listing.folders().map(folder => "{folder.path}={folder.contents.bytes}")
    == ["a=12", "=2", "a/b=1"]
  expect listing.unreadable.keys() == ["c"]
  expect listing.bytes == 15
}

test "a name may hold tabs, line breaks and bytes that aren't UTF-8" {
  var listing = Listing.new()
  listing.add("1\ta\tb\nc/x")
  listing.add(['2', '\t', 0xfe, '/', 'x'])
  listing.add(['4', '\t', 0xff, '/', 'x'])
  expect listing.folders().size == 3 and listing.folders()[2].path == "a\tb\nc"
}

expect listed(each("5", "x a", "-5 a", "1.5 a", "5 .")) fails :malformed
expect listed(each("9007199254740993 a", "9007199254740992 a, 1 b")) fails :too_large

test "an entry that's refused adds nothing" (entry: List<u8>) {
  var listing = Listing.new()
  listing.add(entry) catch _ { expect listing == Listing.new() }
}
