[package]
name = "reconcile"
version = "0.1.0"
edition = "2021"

[dependencies]
stet_imbalance = { path = "../../dist/rust" }

# Unoptimized, taking a report of a million groups from the library and printing it takes too long
# to end within two seconds after a time limit.
[profile.dev]
opt-level = 2
