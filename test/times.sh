#!/bin/sh
# A test's clock is simulated, so this builds and runs the programs that time the package. Each says
# what it times, and fails if that's too slow.
set -eu

folder=$(mktemp -d)
trap 'rm -rf "$folder"' EXIT

for name in box_times fade_times twin_fonts; do
  stet build "tests/programs/$name.stet" -o "$folder/$name"
  "$folder/$name"
done
