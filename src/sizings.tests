// Sizings for other modules' tests.

pub fn fixed(width: Pixels) -> Sizing { Sizing { min: width, basis: width, max: width } }

// Generated lengths always make a valid Sizing this way. Each test draws them from ranges that suit
// the widths that it tries.
pub fn stacked(
  min: Pixels,
  basis_above_min: Pixels?,
  max_above_basis: Pixels?,
  grow: Weight,
  shrink: Weight,
) -> Sizing {
  basis = min + (basis_above_min else 0)
  max = max_above_basis.map(extra => basis + extra) else 1_000_000_000
  Sizing { min, basis, max, grow, shrink }
}
