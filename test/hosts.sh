#!/bin/sh
# Builds the library as a crate, and runs the Rust tests and README.md's example against it.
set -eu

stet build --lib rust discharge.stet -o dist/rust
cargo test --offline --quiet --manifest-path station/Cargo.toml

# README.md shows the example as it is, and what it really prints.
readme_block() { sed -n '/^```'"$1"'$/,/^```$/p' README.md | sed '1d;$d'; }

printed=$(cargo run --offline --quiet --manifest-path station/Cargo.toml --example confirm)
readme_block rust | diff - station/examples/confirm.rs
if [ "$printed" != "$(readme_block text)" ]; then
  printf "README.md doesn't show what the example prints:\n%s\n" "$printed" >&2
  exit 1
fi
