[package]
name = "reconcile"
version = "0.1.0"
edition = "2021"

[dependencies]
stet_imbalance = { path = "../../dist/rust" }
