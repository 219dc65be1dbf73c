#!/bin/sh
# The other tests run vector code a lane at a time. This runs the real instructions, with and
# without AVX-512. The benchmark fails if they differ from the plain version over a minute of
# sound, with the volume at rest or moving. The sweep, which never touches the volume, has to give
# the checksums that it gave when run on the plain version.
# A trial has to give the plain version's report, and keep its figures for ten minutes.
set -e

folder=$(mktemp -d)
trap 'rm -r "$folder"' EXIT

for option in "" --no-avx512; do
  stet build bench/main.stet $option -o "$folder/bench"
  "$folder/bench" 60
  stet build bench/sweep.stet $option -o "$folder/sweep"
  "$folder/sweep" > "$folder/results"
  diff test/sweep.expected "$folder/results"
  stet build bench/trial.stet $option -o "$folder/trial"
  "$folder/trial" 10
done
