// Sizings for other modules' tests.

pub fn fixed(width: Pixels) -> Sizing { Sizing { min: width, basis: width, max: width } }
