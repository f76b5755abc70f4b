[package]
name = "fit"
version = "0.1.0"
edition = "2021"

[dependencies]
stet_retake = { path = "../../dist/rust" }
