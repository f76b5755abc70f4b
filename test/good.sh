#!/bin/sh
# Checks the rows of bench/rates.md for a good retake, at every location.
set -eu

mkdir -p tmp
stet build bench/rates.stet -o tmp/good
tmp/good 400 good | tail -n +3 > tmp/good-now.md
grep '| good |' bench/rates.md | diff - tmp/good-now.md
