#!/bin/sh
# Runs each example in README.md, and compares what it prints with the block that follows it.
set -eu

folder=tmp/readme
rm -rf "$folder"
mkdir -p "$folder"

# Inside this project, the package's name has no scope.
sed 's|^import local/hours|import hours|' README.md | awk -v folder="$folder" '
  /^```/ && file { file = ""; next }
  /^```stet$/ { count += 1; file = folder "/example_" count ".stet"; next }
  /^```$/ { file = folder "/example_" count ".expected"; next }
  file { print > file }
'

for example in "$folder"/*.stet; do
  stet run "$example" > "$folder/printed"
  diff "${example%.stet}.expected" "$folder/printed"
done
