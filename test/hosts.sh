#!/bin/sh
# Builds the library as a crate, and runs the Rust sender's tests. It runs in the package's folder.
set -e

stet build --lib rust pacer.stet -o dist/rust
cargo test --offline --quiet --release --manifest-path hosts/rust/Cargo.toml
