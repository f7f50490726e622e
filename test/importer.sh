#!/bin/sh
# Adds the package to a new program as README.md says, and releases README.md's example. That proves
# some of the package's claims again, without the searches that are saved in proofs/found/.
set -eu

package=$PWD
folder=$(mktemp -d)
trap 'rm -rf "$folder"' EXIT

readme_block() { sed -n "/^\`\`\`$1\$/,/^\`\`\`\$/p" "$package/README.md" | sed '1d;$d'; }

cd "$folder"
stet new kiosk tool empty
cd kiosk
stet add "$package" kiosk/repaint
readme_block stet > src/main.stet
stet release

[ "$(out/main)" = "$(readme_block text)" ]
