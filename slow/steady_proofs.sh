#!/bin/sh
# Importers prove the package's claims again, each with their own code around them, and without the
# searches in proofs/found/. So a proof that only just passes here may stop their release. Run this
# from the project's top after changing a proof. It takes a minute or two.
set -eu

package=$PWD
folder=$(mktemp -d)
trap 'rm -rf "$folder"' EXIT

mkdir "$folder/repaint"
cp -R package.stet repaint.stet bench demo src tests "$folder/repaint"
cd "$folder/repaint"
stet prove --fresh > "$folder/report" 2>&1 || { cat "$folder/report"; exit 1; }
if grep "longer search" "$folder/report"; then exit 1; fi

cd "$folder"
stet new kiosk tool empty
cd kiosk
stet add "$package" kiosk/repaint
stet prove deps --fresh
