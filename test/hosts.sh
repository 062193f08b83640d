#!/bin/sh
# Builds the library as a crate, and runs the Rust caller's tests.
set -eu

export CARGO_TARGET_DIR=dist/target
stet build --lib rust datephrase.stet -o dist/rust
cargo test --offline --quiet --manifest-path hosts/rust/Cargo.toml
