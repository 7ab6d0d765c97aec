#!/bin/sh
# Runs the designer's sweep, with and without AVX-512, and compares its 30,200 chances with those
# that the package gave when all of its arithmetic was in integers.
set -eu
folder=$(mktemp -d)
trap 'rm -rf "$folder"' EXIT

for flag in "" --no-avx512; do
  stet build bench/sweep.stet $flag -o "$folder/sweep"
  "$folder/sweep" > "$folder/odds"
  found=$(cksum < "$folder/odds")
  [ "$found" = "3005241454 28446606" ] || { echo "the sweep's odds have changed: $found"; exit 1; }
done
