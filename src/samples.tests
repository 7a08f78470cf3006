// Helpers that the tests share.
import ./listing { Listing }

// Reads a listing that's written for short, as in "5 a/x, ? b".
pub fn listed(entries: Str) -> Listing {
  var listing = Listing.new()
  for entry in entries.split(',') { listing.add(entry.trim().replace(" ", "\t")) }
  listing
}
