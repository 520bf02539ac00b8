// The start of an image and of memory: the entry target, and then each interrupt line's handler.

pub const line_count = 8

// An interrupt line. A lower number is more urgent.
pub type Line = Int where 0 <= it < line_count

pub const entry_address = 0
pub const header_size = 4 + 4 * line_count

pub fn vector_address(line: Line) -> u32 { u32(4 + 4 * line) }
