#!/bin/sh
# Builds the library as a crate, and runs the Rust coordinator's tests against it.
set -e

stet build --lib rust release_planner.stet -o dist/rust
cargo test --offline --quiet --manifest-path hosts/rust/Cargo.toml
