#!/bin/sh
# Records real files for three weeks, with the find command that README.md gives.
set -eu

expect_line() {
  grep -qE -- "$1" out || { echo "expected '$1', but got: $(cat out)"; exit 1; }
}

export XDG_STATE_HOME="$PWD/state"
mkdir -p disk/inbox disk/backups
truncate -s 50M disk/inbox/wedding.mov
truncate -s 1 "disk/$(printf 'odd\tname\n\377')"

for night in $(seq 1 21); do
  mkdir -p "disk/camera/$night"
  truncate -s 1M "disk/camera/$night/door.mp4"
  truncate -s "$((night % 7 * 5))M" disk/backups/journal
  if [ "$night" = 12 ]; then mv disk/inbox disk/videos; fi

  find disk -xdev -ignore_readdir_race \
      -type d \( ! -readable -o ! -executable \) -printf '?\t%P\0' -prune \
      -o -type f -printf '%s\t%P\0' > tank.list
  "$PROGRAM" record tank tank.list --null --capacity 110M --date "$(printf '2024-03-%02d' "$night")"
done

code=0
"$PROGRAM" report --date 2024-03-21 > out || code=$?
test "$code" = 1
expect_line '^tank will NOT last until 2024-04-11'
expect_line 'Its peaks reach capacity on 2024-04-03'
expect_line 'backups/ +fills and clears 30.0 MiB every 7 days'
expect_line 'camera/ +\+1.0 MiB a day'

"$PROGRAM" changes > out
expect_line 'total +\+15,728,640 '
expect_line 'inbox/ moved to videos/ on 2024-03-12'

# Deleted bytes that are counted in an unreadable folder are released as README.md shows.
printf '50\told/a\00010\tprivate/b\0001\tother/c\0' > usb.list
"$PROGRAM" record usb usb.list --null --capacity 1K --date 2024-03-01
printf '?\tprivate\0001\tother/c\0' > usb.list
"$PROGRAM" record usb usb.list --null --date 2024-03-02
"$PROGRAM" changes usb > out
expect_line 'Its last known 60 B is still counted'

grep -zvxF "$(printf '?\tprivate')" usb.list |
  "$PROGRAM" record usb --null --free 900 --date 2024-03-02
"$PROGRAM" record usb usb.list --null --date 2024-03-03
"$PROGRAM" changes usb > out
expect_line 'total +-60 '
expect_line "Couldn't read private/. Its size isn't known"
