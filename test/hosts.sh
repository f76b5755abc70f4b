#!/bin/sh
# Builds the library for Rust, and runs the caller's tests. It runs in the package's folder.
set -eu

stet build --lib rust retake.stet -o dist/rust
cargo test --release --offline --quiet --manifest-path hosts/rust/Cargo.toml
