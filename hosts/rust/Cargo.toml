[package]
name = "outline"
version = "0.1.0"
edition = "2021"

[dependencies]
stet_outliner = { path = "../../dist/rust" }
