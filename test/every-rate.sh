#!/bin/sh
# The proofs that nothing wraps, and that the sound is the plain version's, hold for a sample rate
# that passes a check. This runs that check for every rate that a caller can give.
set -e

folder=$(mktemp -d)
trap 'rm -r "$folder"' EXIT

stet build tests/rates.stet -o "$folder/rates"
"$folder/rates" 1
