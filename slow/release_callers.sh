#!/bin/sh
# Releases each program in callers/ as a new project that adds the package, and then runs it.
# `stet prove` covers them too, but with this project's saved proofs, which `stet add` leaves out.
set -eu

package=$(cd "$(dirname "$0")/.." && pwd)
work=$(mktemp -d)
trap 'rm -rf "$work"' EXIT

for caller in "$package"/callers/*.stet; do
  project=$work/$(basename "$caller" .stet)
  stet new "$project" tool empty
  cd "$project"
  stet add "$package" boot/bootmem
  sed 's|^import bootmem|import boot/bootmem|' "$caller" > src/main.stet
  stet release -o out/caller
  out/caller
done

echo "Every caller was released, and ran."
