#!/bin/sh
# Checks that a font which was loaded twice doesn't stall the built package.
set -eu

folder=$(mktemp -d)
trap 'rm -rf "$folder"' EXIT

stet build tests/programs/twin_fonts.stet -o "$folder/twin_fonts"
"$folder/twin_fonts"
