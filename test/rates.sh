#!/bin/sh
# Checks the rows of bench/rates.md for a quiet set, and those for a good retake. slow/rates.sh
# writes them all. If a count has got worse, hearing has, so look into it before you accept it.
set -eu

mkdir -p tmp
stet build bench/rates.stet -o tmp/rates
for rows in quiet_set good; do
  tmp/rates 400 $rows | tail -n +3 > tmp/rates-now.md
  grep "| $rows |" bench/rates.md | diff - tmp/rates-now.md
done
