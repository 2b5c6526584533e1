[package]
name = "coordinator"
version = "0.1.0"
edition = "2021"

[dependencies]
stet_release_planner = { path = "../../dist/rust" }

# The made-up lab is slow to judge thousands of changes without this.
[profile.dev]
opt-level = 1
