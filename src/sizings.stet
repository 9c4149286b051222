// A child's limits and weights.
import ./units { Pixels, Weight, max_number }

// How a child is configured. It starts at `basis`, and grows or shrinks from there by its weights.
pub data Sizing {
  min: Pixels = 0,
  basis: Pixels = 0,
  max: Pixels = max_number,
  grow: Weight = 1,
  shrink: Weight = 1,
} where min <= basis <= max

pub fn Sizing.smallest(self) -> Pixels {
  if @shrink == 0 { @basis } else { @min }
}

pub fn Sizing.largest(self) -> Pixels {
  if @grow == 0 { @basis } else { @max }
}
