// What a terminal sends for the keys that aren't letters.
pub const escape = "\x1b"
pub const up = "\x1b[A"
pub const down = "\x1b[B"
