#!/bin/sh
# Builds the library for Rust, and runs the caller's tests. It runs in the package's folder.
set -eu

stet build --lib rust retake.stet -o dist/rust
cargo test --release --offline --quiet --manifest-path hosts/rust/Cargo.toml

# README.md has to show each example as it is, and what it prints.
mkdir -p tmp
for example in markers pauses; do
  cat hosts/rust/examples/$example.rs
  cargo run --release --offline --quiet --manifest-path hosts/rust/Cargo.toml --example $example
done > tmp/examples.txt
awk '/^```/ { is_shown = !is_shown; next } is_shown' README.md | diff tmp/examples.txt -
