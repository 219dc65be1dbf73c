#!/bin/sh
# The other tests run vector code a lane at a time. This runs the real instructions over a minute
# of sound, with and without AVX-512. The benchmark fails if they differ from the plain version.
set -e

folder=$(mktemp -d)
trap 'rm -r "$folder"' EXIT

stet build bench/main.stet -o "$folder/wide"
"$folder/wide" 60
stet build bench/main.stet --no-avx512 -o "$folder/narrow"
"$folder/narrow" 60
