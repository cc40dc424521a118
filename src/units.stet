// Every distance in the program is a whole number of millimetres.

// A kilometre is far beyond any pier, and keeps the squares and products of distances in range.
pub const max_length = 1_000_000

pub type Length = Int where 1 <= it <= max_length

// A stretch of a bar, or of the height of a pier.
pub data Span { start: Int, end: Int }

pub fn round_down(length: Int, step: Length) -> Int { length.floor_div(step) * step }
