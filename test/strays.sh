#!/bin/sh
# Checks the rows of bench/rates.md for what's heard around a line or in a pause, on a quiet set.
set -eu

mkdir -p tmp
stet build bench/rates.stet -o tmp/strays
grep '| quiet_set |' bench/rates.md | grep -E 'strays|claps|knock|sigh|_pause' > tmp/strays-kept.md
tmp/strays 400 quiet_set $(cut -d'|' -f2 tmp/strays-kept.md) | tail -n +3 | diff tmp/strays-kept.md -
