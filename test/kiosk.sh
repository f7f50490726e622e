#!/bin/sh
# Stet's tests run on one core and without vectors, so this runs the kiosk as it's really built.
# The checksum covers every rectangle and every repainted pixel. It came from the package as it was
# before it was tuned.
set -eu

folder=$(mktemp -d)
trap 'rm -rf "$folder"' EXIT

stet build bench/kiosk/main.stet -o "$folder/kiosk"
answer=$("$folder/kiosk" check)
echo "$answer"
[ "$answer" = "checksum 9425793721491157398" ]
