#!/bin/sh
# Checks that the built package fades an image without copying it.
set -eu

folder=$(mktemp -d)
trap 'rm -rf "$folder"' EXIT

stet build tests/programs/fade_times.stet -o "$folder/fade_times"
"$folder/fade_times"
