[package]
name = "waiting_area"
version = "0.1.0"
edition = "2021"
default-run = "waiting_area"

[dependencies]
stet_junction = { path = "../../dist/rust" }

[dev-dependencies]
support = { path = "support" }

# The crowds are judged a pair of riders at a time, which is slow without this.
[profile.test]
opt-level = 2
