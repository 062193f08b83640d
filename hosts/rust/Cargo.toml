[package]
name = "importer"
version = "0.1.0"
edition = "2021"

[dependencies]
stet_datephrase = { path = "../../dist/rust" }
