#!/bin/sh
# Builds the library as a crate, and runs the Rust sender's tests. It runs in the package's folder.
set -e

stet build --lib rust pacer.stet -o dist/rust

# Without this, a sum that overflows in the sender or in a test would wrap silently.
export CARGO_PROFILE_RELEASE_OVERFLOW_CHECKS=true
cargo test --offline --quiet --release --manifest-path hosts/rust/Cargo.toml
