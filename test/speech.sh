#!/bin/sh
# Aligns good retakes of about an hour. When a band's peak didn't allow for a take's length, the first
# was refused and the second was 62 ms out of sync.
set -eu

mkdir -p tmp
stet build bench/speech.stet -o tmp/speech
tmp/speech plain 52 5
tmp/speech natural 60 1
