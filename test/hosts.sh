#!/bin/sh
# Builds the library as a crate, and runs the Rust coordinator's tests against it.
# Then it checks that README.md's example prints what's shown there.
set -e

stet build --lib rust release_planner.stet -o dist/rust
cargo test --offline --quiet --manifest-path hosts/rust/Cargo.toml

# Prints README.md's block in this language.
block() { sed -n "/^\`\`\`$1\$/,/^\`\`\`\$/p" README.md | sed '1d;$d'; }

example=tmp/readme_example
rm -rf $example
mkdir -p tmp
cargo new --quiet --vcs none $example
cargo add --offline --quiet --manifest-path $example/Cargo.toml --path dist/rust
block rust > $example/src/main.rs
cargo run --offline --quiet --manifest-path $example/Cargo.toml > $example/printed
block text | diff - $example/printed
