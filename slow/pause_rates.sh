#!/bin/sh
# Writes bench/pause_rates.md anew, and fails if it then differs from the one in git. Run it from the
# project's top. It takes about ten minutes on four cores.
set -eu

mkdir -p tmp
stet build bench/pause_rates.stet -o tmp/pause_rates
tmp/pause_rates 400 > tmp/pause_rates.md
mv tmp/pause_rates.md bench/pause_rates.md
git diff --exit-code --word-diff bench/pause_rates.md
