#!/bin/sh
# Checks that optimized builds, with and without AVX-512, give the reference's answers to the last
# bit.
set -e
folder=$(mktemp -d)
trap 'rm -r "$folder"' EXIT
stet build tests/programs/same_answers.stet -o "$folder/wide"
"$folder/wide"
stet build tests/programs/same_answers.stet --no-avx512 -o "$folder/narrow"
"$folder/narrow"
