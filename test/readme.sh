#!/bin/sh
# Runs each program in README.md as a new user would, and expects the output that's shown after it.
set -eu

package=$PWD
work=$(mktemp -d)
trap 'rm -rf "$work"' EXIT
cd "$work"

awk '
  /^```stet$/ { count++; file = count ".stet"; next }
  /^```text$/ { file = count ".shown"; next }
  /^```$/ { file = "" }
  file { print > file }
' "$package/README.md"

stet new importer tool empty
cd importer
stet add "$package" local/tagging

for example in ../*.stet; do
  cp "$example" src/main.stet
  stet run > ../printed
  diff "${example%.stet}.shown" ../printed
done
