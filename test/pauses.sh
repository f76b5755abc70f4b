#!/bin/sh
# Checks the rows of bench/pause_rates.md for a quiet set and a silent studio.
set -eu

mkdir -p tmp
stet build bench/pause_rates.stet -o tmp/pauses
grep '| quiet_set | silent |' bench/pause_rates.md > tmp/pauses-kept.md
tmp/pauses 400 quiet_set | tail -n +3 | diff tmp/pauses-kept.md -
