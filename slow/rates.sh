#!/bin/sh
# Writes bench/rates.md anew, and fails if it then differs from the one in git. Run it from the
# project's top. It takes about twenty minutes on four cores.
set -eu

mkdir -p tmp
stet build bench/rates.stet -o tmp/rates
tmp/rates 400 > tmp/rates.md
mv tmp/rates.md bench/rates.md
git diff --exit-code --word-diff bench/rates.md
