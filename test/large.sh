#!/bin/sh
# A million files are moved and partly hidden, with a state that has to fit in 64 KiB.
set -eu

# Takes the date, the name of the top folder, and whether some folders are unreadable.
record() {
  awk -v top="$2" -v locked="$3" 'BEGIN {
    for (album = 0; album < 100000; album++) {
      folder = top "/" int(album / 100) "/" album
      if (locked && album % 97 == 0) { print "?\t" folder; continue }
      for (track = 0; track < 10; track++)
        printf "%d\t%s/%d.flac\n", (album * 7919 + track * 104729) % 9000000, folder, track
    }
  }' | "$PROGRAM" --state state --date "$1" record tank --capacity 8T --limit 64K
  test "$(wc -c < state/disklast.state)" -le 65536
}

record 2024-03-01 music 0
record 2024-03-02 audio 0
record 2024-03-03 audio 1
record 2024-03-04 tunes 1
record 2024-03-05 tunes 0

"$PROGRAM" --state state changes > out
cat out
grep -qE 'total +0 ' out
grep -q 'music/ moved to audio/' out
if grep -qE '^  (steady|cycle|jump) ' out; then exit 1; fi

"$PROGRAM" --state state changes tank --in tunes > out
grep -qE 'moved +\+4,500,423,000,000 ' out
grep -qE 'total +\+4,500,423,000,000 ' out
if grep -qE '^  (steady|cycle|jump) ' out; then exit 1; fi
grep -q 'audio/ moved to tunes/' out
if grep -q 'music/' out; then exit 1; fi
