//! A small sender, which paces packets onto a simulated link.
pub mod clock;
