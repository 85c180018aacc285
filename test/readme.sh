#!/bin/sh
# Runs each example in README.md, and compares what it prints with the block that follows it.
#
# Users copy the examples and add rules, so each has to print the same with a lowest rule that takes
# all the time that's left, and gives it the class that it had.
set -eu

folder=tmp/readme
rm -rf "$folder"
mkdir -p "$folder"

# Inside this project, the package's name has no scope.
sed 's|^import local/hours|import hours|' README.md | awk -v folder="$folder" '
  /^```/ && file { file = ""; next }
  /^```stet$/ { count += 1; file = folder "/example_" count ".stet"; next }
  /^```$/ { file = folder "/example_" count ".expected"; next }
  file { print > file }
'

lowest='Rule { name: "lowest", class: "regular", threshold: :daily(0h), counts: :all },'

for example in "$folder"/example_*.stet; do
  stet run "$example" > "$folder/printed"
  diff "${example%.stet}.expected" "$folder/printed"

  awk -v lowest="$lowest" '/^  \]\)$/ { print "    " lowest; added = 1 } 1; END { exit !added }' \
    "$example" > "$folder/extended.stet"
  stet run "$folder/extended.stet" > "$folder/printed"
  diff "${example%.stet}.expected" "$folder/printed"
done
