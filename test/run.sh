#!/bin/sh
# Runs the built program on a listing of real files.
set -eu

mkdir -p disk/photos
truncate -s 3M disk/photos/a.jpg
find disk -type f -printf '%s\t%P\0' | "$PROGRAM" --state state record tank -0 --capacity 1G
test -s state/disklast.state
