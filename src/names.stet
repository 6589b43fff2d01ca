// The texts that callers choose.

// What people call something.
pub type Name = Text where 1 <= it.char_count() <= 100
