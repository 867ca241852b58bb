#!/bin/sh
# Runs the checks in bench/ that need an optimized build. In a script's own build, dividing is
# several times as slow, and the checksum is over 30 times as slow.
set -e
folder=$(mktemp -d)
trap 'rm -r "$folder"' EXIT
for name in limits load_time merge_time; do
  stet build "bench/$name.stet" -o "$folder/$name"
  "$folder/$name"
done
