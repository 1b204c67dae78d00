[package]
name = "support"
version = "0.1.0"
edition = "2021"

[dependencies]
stet_junction = { path = "../../../dist/rust" }
