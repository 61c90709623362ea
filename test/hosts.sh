#!/bin/sh
# Builds the library as a Rust crate, and runs the caller's tests.
set -e

stet build --lib rust outliner.stet -o dist/rust
cargo test --offline --quiet --manifest-path hosts/rust/Cargo.toml
