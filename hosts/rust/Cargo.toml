[package]
name = "planner"
version = "0.1.0"
edition = "2021"
default-run = "planner"

[dependencies]
stet_haulroad = { path = "../../dist/rust" }
