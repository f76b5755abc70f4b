#!/bin/sh
# Checks the odd or the even rows among those of bench/rates.md for a quiet set. All of them would
# take over a minute, so two scripts in test/ share them. slow/rates.sh writes the whole table. If a
# count has got worse, hearing has, so look into it before you accept it.
set -eu

half=$1
case $half in
  odd) remainder=1 ;;
  even) remainder=0 ;;
esac

mkdir -p tmp
program=tmp/${half}_rates
stet build bench/rates.stet -o "$program"
grep '| quiet_set |' bench/rates.md | awk "NR % 2 == $remainder" > "$program.md"
"$program" 400 quiet_set $(cut -d'|' -f2 "$program.md") | tail -n +3 | diff "$program.md" -
