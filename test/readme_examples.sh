#!/bin/sh
# Runs each example in README.md as a new program that adds the package. What it prints has to be
# what the comments on its `Console.print` lines say.
set -eu

package=$(cd "$(dirname "$0")/.." && pwd)
work=$(mktemp -d)
trap 'rm -rf "$work"' EXIT

awk -v work="$work" '
  /^```stet/ { file = work "/example" ++count ".stet"; next }
  /^```/ { file = "" }
  file { print > file }
' "$package/README.md"

stet new "$work/kernel" tool empty
cd "$work/kernel"
stet add "$package" boot/bootmem

for example in "$work"/example*.stet; do
  cp "$example" src/main.stet
  sed -n 's|.*Console\.print(.*// ||p' "$example" > "$work/expected"
  stet run src/main.stet > "$work/printed"
  diff "$work/expected" "$work/printed"
done
