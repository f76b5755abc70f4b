#!/bin/sh
# Aligns a good retake of an hour with pause limits, and follows its markers in milliseconds.
set -eu

mkdir -p tmp
stet build bench/speech.stet -o tmp/speech_ms
tmp/speech_ms paused_ms 60 1
