#!/bin/sh
# Runs each of README.md's programs in a new project, as it tells a user to, and compares what that
# prints with the block of text that follows it.
set -eu

package=$(pwd)
work=$(mktemp -d)
trap 'rm -rf "$work"' EXIT
cd "$work"

awk '
  /^```stet$/ { count += 1; file = count ".stet"; next }
  /^```text$/ { file = count ".expected"; next }
  /^```$/ { file = ""; next }
  file != "" { print > file }
' "$package/README.md"

stet new odds tool empty
cd odds
stet add "$package" odds/connected
for program in ../*.stet; do
  cp "$program" src/main.stet
  stet run > ../printed
  diff "${program%.stet}.expected" ../printed
done
