#!/bin/sh
set -e

# Builds the library as a crate, and runs the Rust caller's tests against it.
stet build --lib rust junction.stet -o dist/rust
cargo test --offline --quiet --manifest-path hosts/rust/Cargo.toml
