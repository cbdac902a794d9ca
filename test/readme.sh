#!/bin/sh
# Checks that README.md's examples print what it shows, and that its check after a lesson is the
# one that demo/main.tests tests.
set -e
mkdir -p tmp
folder=$(mktemp -d tmp/readme.XXXXXX)
trap 'rm -r "$folder"' EXIT

# Each block of Stet is followed by a block of what it prints.
awk -v folder="$folder" '
  /^```stet$/ { count += 1; file = folder "/example" count ".stet"; next }
  /^```text$/ { file = folder "/example" count ".txt"; next }
  /^```$/ { file = "" }
  file { sub("school/skillgap", "skillgap"); print > file }
' README.md

for example in "$folder"/*.stet; do
  stet build "$example" --dev -o "$folder/example"
  "$folder/example" | diff "${example%.stet}.txt" -
done

check_in() { sed -n '/^fn check_lesson(/,/^}/p' "$1"; }
check_in demo/main.stet > "$folder/check.txt"
test -s "$folder/check.txt"
check_in README.md | diff "$folder/check.txt" -
