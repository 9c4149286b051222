// Moves a line's odd pixels to one child. A child has an odd pixel if its share of the extra or the
// missing room was rounded up.
import ./lines { Line, Sizing }
import ./sharing { Pixels, Rate }

fn has_odd_pixel(child: Sizing, width: Pixels, rate: Rate) -> Bool {
  if rate.pixels >= 0 {
    i128(width - child.basis) * rate.weight > i128(child.grow) * rate.pixels
  } else {
    i128(width - child.basis) * rate.weight < i128(child.shrink) * rate.pixels
  }
}

// How many more odd pixels a child can take. That's none if its weight is 0. Its limits, and
// staying within a pixel of its twins, come before `odd_pixels`.
fn capacity(line: Line, named: Size) -> Int {
  child = line.children[named]
  width = line.widths[named]
  to_limit = if line.rate.pixels >= 0 { child.largest() - width } else { width - child.smallest() }
  if line.children.count(other => other == child) == 1 { return to_limit }
  if has_odd_pixel(child, width, line.rate) { 0 } else { min(to_limit, 1) }
}

// Gives the child at `named` as many of the others' odd pixels as it can take, from left to right.
pub fn gather(line: Line, named: Size) -> Line {
  step = if line.rate.pixels >= 0 { 1 } else { -1 }
  var widths = copy line.widths, wanted = capacity(line, named)
  for at, child in line.children {
    if wanted > 0 and at != named and has_odd_pixel(child, line.widths[at], line.rate) {
      widths[at] -= step
      widths[named] += step
      wanted -= 1
    }
  }

  Line { ..line, widths }
}
