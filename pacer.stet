// Holds packets until their stamped departure times.

pub module
