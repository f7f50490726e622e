#!/bin/sh
# Checks that the built package fits a text in linear time, and skips a box that is out of sight.
set -eu

folder=$(mktemp -d)
trap 'rm -rf "$folder"' EXIT

stet build tests/programs/box_times.stet -o "$folder/box_times"
"$folder/box_times"
