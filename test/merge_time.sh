#!/bin/sh
# This times an optimized build, since adding is several times as slow in a script's own.
set -e
folder=$(mktemp -d)
trap 'rm -r "$folder"' EXIT
stet build bench/merge_time.stet -o "$folder/merge"
"$folder/merge"
