#!/bin/sh
# Aligns a good retake of an hour, whose pauses are well off and have limits of their own.
set -eu

mkdir -p tmp
stet build bench/speech.stet -o tmp/paused_speech
tmp/paused_speech paused 60 1
