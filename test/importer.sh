#!/bin/sh
# A program that imports the package is released without proving the package's claims again. One
# `proved require` on a `pub fn` is enough to make it do that, which takes minutes.
set -eu

package=$PWD
folder=$(mktemp -d)
trap 'rm -rf "$folder"' EXIT
stet new "$folder/app" tool empty >/dev/null
cd "$folder/app"
stet add "$package" me/checkerboard >/dev/null

# The program is the README's example.
sed -n '/^```stet$/,/^```$/p' "$package/README.md" | grep -v '^```' >src/main.stet
stet release >release.log 2>&1 || { cat release.log; exit 1; }
if grep '^Proved' release.log; then exit 1; fi
[ "$(out/main | head -n 1)" = "shaded 230400 of 230400 pixels" ]
