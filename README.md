# release_planner

Chooses which proposed changes to test together on scarce rigs, and which to release. It's a Stet
library for a coordinator that's written in Rust.
