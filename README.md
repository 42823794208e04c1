# pacer

A timing wheel that holds packets until their stamped departure times, for a sender in Rust.
