#!/bin/sh
# Tests run vector code a lane at a time, so this checks an optimized build, which uses the
# processor's real vector instructions.
set -e
folder=$(mktemp -d)
trap 'rm -r "$folder"' EXIT
stet build tests/programs/full_size.stet -o "$folder/full_size"
"$folder/full_size"
