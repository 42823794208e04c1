#!/bin/sh
# Runs the checks of timing that a busy machine could fail, and prints what they measure. It runs in
# the package's folder.
set -e

stet build --lib rust pacer.stet -o dist/rust
cargo test --offline --quiet --release --manifest-path hosts/rust/Cargo.toml --test real_clock \
  -- --ignored --nocapture --test-threads 1
