#!/bin/sh
# Follows README.md's commands on a copy of the package, and compares what its example prints.
set -eu

readme=$PWD/README.md
block() { sed -n "/^\`\`\`$1\$/,/^\`\`\`\$/p" "$readme" | sed '1d;$d'; }

work=$(mktemp -d)
trap 'rm -rf "$work"' EXIT
mkdir "$work/playhead"
cp -R ./*.stet core proofs "$work/playhead"
cd "$work/playhead"

eval "$(block sh)"
block stet > src/main.stet
stet run > "$work/printed"
block text | diff - "$work/printed"
