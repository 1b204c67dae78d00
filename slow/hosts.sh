#!/bin/sh
set -e

# Runs the Rust caller's longer searches, which take about half an hour. Start it from the project's
# top.
stet build --lib rust junction.stet -o dist/rust
cargo test --offline --quiet --manifest-path hosts/rust/Cargo.toml -- --ignored
