#!/bin/sh
# Compares the built package with the model, on scenes at the limits of what it accepts. Few kiosks
# have AVX-512, so this also runs the loops for AVX2, which a machine that has it would skip.
set -eu

folder=$(mktemp -d)
trap 'rm -rf "$folder"' EXIT

stet build tests/programs/extremes.stet -o "$folder/extremes"
"$folder/extremes" 0 1000

stet build tests/programs/extremes.stet --no-avx512 -o "$folder/extremes"
"$folder/extremes" 1000 2000
