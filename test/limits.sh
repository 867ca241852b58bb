#!/bin/sh
# This runs an optimized build, since dividing is several times as slow in a script's own.
set -e
folder=$(mktemp -d)
trap 'rm -r "$folder"' EXIT
stet build bench/limits.stet -o "$folder/limits"
"$folder/limits"
