#!/bin/sh
# Builds the library as a crate, and runs the Rust tests against it.
set -eu

stet build --lib rust discharge.stet -o dist/rust
cargo test --offline --quiet --manifest-path station/Cargo.toml
