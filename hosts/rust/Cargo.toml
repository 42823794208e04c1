[package]
name = "sender"
version = "0.1.0"
edition = "2021"

[dependencies]
stet_pacer = { path = "../../dist/rust" }
