// Fits children side by side on one line, in whole pixels.
import ./exact_lines { ExactLine }
import ./fractions { Fraction }
import ./integers { Integer }
import ./sharing { Pixels, Weight }

// How a child is configured. It starts at `basis`, and grows or shrinks from there by its weights.
pub data Sizing {
  min: Pixels = 0,
  basis: Pixels = 0,
  max: Pixels = sharing.max_number,
  grow: Weight = 1,
  shrink: Weight = 1,
} where min <= basis <= max

pub fn Sizing.fixed(width: Pixels) -> Sizing { Sizing { min: width, basis: width, max: width } }

pub fn Sizing.smallest(self) -> Pixels {
  if @shrink == 0 { @basis } else { @min }
}

pub fn Sizing.largest(self) -> Pixels {
  if @grow == 0 { @basis } else { @max }
}

// `rate` is how far the children were stretched from their bases, and is negative if they shrank.
pub data Line {
  children: List<Sizing>,
  widths: List<Pixels>,
  spare: Int,
  overflow: Int,
  rate: ProofOnly<Fraction>,
}

pub spec fn accounts_for(line: Line, gap: Int, width: Int) -> Bool {
  line.widths.sum() + gap * max(line.widths.size - 1, 0) + line.spare - line.overflow == width
    and min(line.spare, line.overflow) == 0
}

pub spec fn is_within_limits(line: Line) -> Bool {
  line.widths.size == line.children.size
    and every i, child in line.children { child.smallest() <= line.widths[i] <= child.largest() }
}

pub spec fn twins_match(a: Line, b: Line) -> Bool {
  a.widths.size == a.children.size
    and b.widths.size == b.children.size
    and every i, child in a.children {
      every j, other in b.children {
        if child == other { -1 <= a.widths[i] - b.widths[j] <= 1 }
      }
    }
}

// Whether `width` is the child's basis plus its weight times the rate, rounded up or down, or else
// the limit that this would pass.
pub spec fn follows_rate(child: Sizing, width: Int, rate: Fraction) -> Bool {
  due = rate.top.value() * if rate.top.value() >= 0 { child.grow } else { child.shrink }
  gained = width - child.basis
  (width == child.smallest() or (gained - 1) * rate.bottom.value() < due)
    and (width == child.largest() or due < (gained + 1) * rate.bottom.value())
}

// The width of the narrowest line that holds these children.
pub spec fn needed_width(children: [Sizing], gap: Int) -> Int {
  children.sum(child => child.smallest()) + gap * max(children.size - 1, 0)
}

// Rounds each right edge to the nearest pixel, so that errors don't build up along the line. If the
// line has spare room, it rounds each width down instead.
pub fn round(exact: ExactLine) -> Line {
  is_full = exact.is_full()
  has_shrunk = exact.room < exact.children.sum(child => child.basis)

  // Starting just short of half a pixel sends a half to the left.
  half = exact.scale.sub(Integer(if has_shrunk { 1 } else { 0 })).div_rem(Integer(2)).0
  var widths = List<Pixels>(), carry = if is_full { half } else { Integer(0) }
  for width in exact.widths {
    (pixels, rest) = width.add(carry).div_rem(exact.scale)
    widths.push(pixels.to_int())
    if is_full { carry = rest }
  }

  left_over = exact.room - widths.sum()
  Line {
    children: exact.children,
    widths,
    spare: max(left_over, 0),
    overflow: max(-left_over, 0),
    rate: proof_only(exact.rate()),
  }
}

pub fn fit(children: [Sizing], gap: Pixels, width: Pixels) -> Line {
  claim result.children == children
  claim accounts_for(result, gap, width) and is_within_limits(result)
  claim twins_match(result, result)
  claim every i, child in children { follows_rate(child, result.widths[i], result.rate) }
  claim if result.spare > 0 {
    every i, child in children { result.widths[i] == child.largest() }
  }

  claim result.overflow == max(needed_width(children, gap) - width, 0)

  round(exact_lines.stretch_all(children, gap, width))
}
