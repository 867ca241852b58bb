#!/bin/sh
# This times an optimized build, since the checksum is over 30 times as slow in a script's own.
set -e
folder=$(mktemp -d)
trap 'rm -r "$folder"' EXIT
stet build bench/load_time.stet -o "$folder/load"
"$folder/load"
