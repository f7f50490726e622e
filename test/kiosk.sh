#!/bin/sh
# Stet's tests run on one core and without vectors, so this runs the kiosk as it's really built.
# The checksum covers every rectangle and every repainted pixel. It came from the package as it was
# before it was tuned.
set -eu

folder=$(mktemp -d)
trap 'rm -rf "$folder"' EXIT

stet build bench/kiosk/main.stet -v -o "$folder/kiosk" > "$folder/notes" 2>&1 || {
  cat "$folder/notes"
  exit 1
}

# A small edit can cost a loop its AVX-512 version, with no warning and the same results.
if [ "$(uname -m)" = x86_64 ]; then
  loops="fill tint copy_image blend_image fade_image blend_glyph paint Canvas.paint_tinted_backdrop"
  for name in $loops; do
    grep -q "^a version for AVX-512:.* $name (" "$folder/notes" || {
      echo "$name has no version for AVX-512"
      exit 1
    }
  done
fi

answer=$("$folder/kiosk" check)
echo "$answer"
[ "$answer" = "checksum 9425793721491157398" ]
