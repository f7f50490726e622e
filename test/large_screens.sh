#!/bin/sh
# Stet's tests run on one core and without vectors, so this compares the package as it's really
# built with the model, on large screens with many sizes of cell.
set -eu

folder=$(mktemp -d)
trap 'rm -rf "$folder"' EXIT

stet build tests/programs/large_screens.stet -o "$folder/large_screens"
"$folder/large_screens" 1 2 16 32 64 32768
STET_CORES=2 "$folder/large_screens" 2 8 128
