#!/bin/sh
# Checks the rows of bench/rates.md for a quiet set that test/strays.sh doesn't. slow/rates.sh writes
# them all. If a count has got worse, hearing has, so look into it before you accept it.
set -eu

mkdir -p tmp
stet build bench/rates.stet -o tmp/rates
grep '| quiet_set |' bench/rates.md | grep -vE 'strays|claps|knock|sigh|_pause' > tmp/rates-kept.md
tmp/rates 400 quiet_set $(cut -d'|' -f2 tmp/rates-kept.md) | tail -n +3 | diff tmp/rates-kept.md -
