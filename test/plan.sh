#!/bin/sh
# Plans a ten-year trip for as many growing folders as can have a history, beside 6,000 others.
set -eu

for night in $(seq 1 10); do
  awk -v night="$night" 'BEGIN {
    for (job = 0; job < 395; job++) printf "%d\tjob%d/%d.log\n", night * 1048576, job, job
    for (job = 1; job <= 3; job++) printf "%d\tcamera%d/%d.mp4\n", night * job * 52428800, job, job
    for (album = 0; album < 6000; album++) printf "1048576\tmusic/%d/%d.flac\n", album, album
  }' | "$PROGRAM" --state state --date "$(printf '2024-03-%02d' "$night")" \
    record tank --free "$((100000 - 695 * night))M"
done

cp state/disklast.state before
code=0
"$PROGRAM" --state state --date 2024-03-10 \
  plan tank --days 3650 --delete music --pause camera1/ --spare 100G > out || code=$?
test "$code" = 1
cmp before state/disklast.state

diff - out <<'END'
tank will NOT last until 2034-03-08.
  Supposing that music/ is deleted (5.9 GiB).
  Supposing that camera1/ is paused.
  Its highest peak while you're away is expected to be 2.3 TiB.
  To make room, do one of these:
    Free 2.3 TiB.
    Pause camera3/ and free 1.8 TiB.
    Pause camera2/ and free 2.0 TiB.
END
