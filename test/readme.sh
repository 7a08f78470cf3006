#!/bin/sh
# Runs the example in README.md, and checks that each command prints what's shown there.
set -eu

readme="$(dirname "$0")/../README.md"
disklast() { "$PROGRAM" "$@"; }

# Prints the lines of each block that's marked with this language.
blocks() {
  awk -v mark="$1" '/^```/ { inside = ($0 == "```" mark); next } inside' "$readme"
}

eval "$(blocks sh)"
blocks console > shown
test -s shown

sed -n 's/^\$ //p' shown | while read -r command; do
  echo "\$ $command"

  # The exit code is 1 if the disk won't last.
  eval "$command" || test $? = 1
done > printed

diff shown printed
