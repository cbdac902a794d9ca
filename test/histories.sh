#!/bin/sh
# Checks an optimized build's speed on histories, and its reports on very long ones.
set -e
folder=$(mktemp -d)
trap 'rm -r "$folder"' EXIT
stet build tests/programs/histories.stet -o "$folder/histories"
"$folder/histories"
