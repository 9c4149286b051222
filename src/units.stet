// The lengths and weights that a kit can have.

// The largest length or weight. It keeps the totals of a row far inside an Int.
pub const max_number = 1_000_000_000

pub type Pixels = Int where 0 <= it <= max_number
pub type Weight = Int where 0 <= it <= max_number
