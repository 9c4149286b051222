// Fits children side by side on one line, in whole pixels.
import ./exact_lines { ExactLine }
import ./fractions { Fraction }
import ./integers { Integer }
import ./rates { weight_at, width_top_at }
import ./sizings { Sizing }
import ./units { Pixels }

// `exact` is what the widths were rounded from. Its fractions can be long, so only proofs keep it.
pub data Line {
  children: List<Sizing>,
  widths: List<Pixels>,
  spare: Int,
  overflow: Int,
  exact: ProofOnly<ExactLine>,
}

pub spec fn accounts_for(line: Line, gap: Int, width: Int) -> Bool {
  line.widths.sum() + gap * max(line.widths.size - 1, 0) + line.spare - line.overflow == width
    and min(line.spare, line.overflow) == 0
}

pub spec fn is_within_limits(line: Line) -> Bool {
  line.widths.size == line.children.size
    and every i, child in line.children { child.smallest() <= line.widths[i] <= child.largest() }
}

pub spec fn twins_match(a: Line, b: Line) -> Bool {
  a.widths.size == a.children.size
    and b.widths.size == b.children.size
    and every i, child in a.children {
      every j, other in b.children {
        if child == other { -1 <= a.widths[i] - b.widths[j] <= 1 }
      }
    }
}

// Whether `width` is the child's basis plus its weight times the rate, rounded up or down, or else
// the limit that this would pass.
pub spec fn follows_rate(child: Sizing, width: Int, rate: Fraction) -> Bool {
  due = rate.top.value() * weight_at(child, rate)
  gained = width - child.basis
  (width == child.smallest() or (gained - 1) * rate.bottom.value() < due)
    and (width == child.largest() or due < (gained + 1) * rate.bottom.value())
}

// The width of the narrowest line that holds these children.
pub spec fn needed_width(children: [Sizing], gap: Int) -> Int {
  children.sum(child => child.smallest()) + gap * max(children.size - 1, 0)
}

// Whether a right edge is at the pixel nearest its exact place. A half goes right, unless the
// line's children are narrower in total than their bases.
spec fn is_nearest(edge: Int, place: Int, exact: ExactLine) -> Bool {
  bottom = exact.rate.bottom.value()
  twice_error = 2 * (bottom * edge - place)
  if exact.room < exact.children.sum(child => child.basis) {
    -bottom <= twice_error < bottom
  } else {
    -bottom < twice_error <= bottom
  }
}

pub spec fn is_within_a_pixel(width: Int, exact: Fraction) -> Bool {
  (width - 1) * exact.bottom.value() < exact.top.value() < (width + 1) * exact.bottom.value()
}

// Whether each width is less than a pixel from its exact one. If the exact widths fill the line, it
// has no spare room and each right edge is at the nearest pixel. Otherwise each is rounded down.
pub spec fn is_rounded(line: Line) -> Bool {
  exact = line.exact
  line.children == exact.children
    and line.widths.size == exact.tops.size
    and line.widths.sum() + line.spare - line.overflow == exact.room
    and (line.spare == 0) == (not exact.has_spare())
    and every i, width in line.widths {
      is_within_a_pixel(width, exact.width(i))
        and if not exact.has_spare() {
          is_nearest(line.widths[..i + 1].sum(), exact.tops[..i + 1].sum(t => t.value()), exact)
        } else {
          exact.rate.bottom.value() * width <= exact.tops[i].value()
        }
    }
}

// What's true of every line, whether or not any of its children is held.
pub spec fn is_sound(line: Line, gap: Int, width: Int) -> Bool {
  is_rounded(line)
    and is_within_limits(line)
    and accounts_for(line, gap, width)
    and line.overflow == max(needed_width(line.children, gap) - width, 0)
}

pub proof fn rounding_follows_rate(child: Sizing, width: Int, exact: Fraction, rate: Fraction) {
  require is_within_a_pixel(width, exact), exact.bottom == rate.bottom
  require exact.top.value() == width_top_at(child, rate)
  claim follows_rate(child, width, rate)
}

pub proof fn rounding_keeps_close(a: Int, exact_a: Fraction, b: Int, exact_b: Fraction) {
  require is_within_a_pixel(a, exact_a), is_within_a_pixel(b, exact_b), exact_a.equals(exact_b)
  claim -1 <= a - b <= 1
}

// Rounds each right edge to the nearest pixel, so that errors don't build up along the line. If the
// line has spare room, it rounds each width down instead.
pub fn round(exact: ExactLine) -> Line {
  spec bottom = exact.rate.bottom.value()
  claim result.exact == exact and is_rounded(result) and is_within_limits(result)
  claim min(result.spare, result.overflow) == 0
  claim if exact.fits_if_it_can() {
    result.overflow == max(exact.children.sum(child => child.smallest()) - exact.room, 0)
  }

  is_full = exact.is_full()
  has_shrunk = exact.room < exact.children.sum(child => child.basis)

  // Starting just short of half a pixel sends a half to the left.
  half = exact.rate.bottom.sub(Integer(if has_shrunk { 1 } else { 0 })).div_rem(Integer(2)).0
  var widths = List<Pixels>(), carry = if is_full { half } else { Integer(0) }
  for at, top in exact.tops {
    invariant widths.size == at and 0 <= carry.value() < bottom
    invariant if is_full {
      bottom * widths.sum() + carry.value() == exact.tops[..at].sum(t => t.value()) + half.value()
    } else {
      carry.value() == 0 and bottom * widths.sum() <= exact.tops[..at].sum(t => t.value())
    }

    invariant every i in 0..at { is_within_a_pixel(widths[i], exact.width(i)) }
    invariant every i in 0..at {
      if is_full {
        is_nearest(widths[..i + 1].sum(), exact.tops[..i + 1].sum(t => t.value()), exact)
      } else {
        bottom * widths[i] <= exact.tops[i].value()
      }
    }

    (pixels, rest) = top.add(carry).div_rem(exact.rate.bottom)
    widths.push(pixels.to_int())
    if is_full { carry = rest }
  }

  prove every i, child in exact.children { child.smallest() <= widths[i] <= child.largest() }
  prove if not exact.overflows() { widths.sum() <= exact.room }
  prove if exact.overflows() and exact.fits_if_it_can() {
    every i, child in exact.children { widths[i] == child.smallest() }
  }

  left_over = exact.room - widths.sum()
  Line {
    children: exact.children,
    widths,
    spare: max(left_over, 0),
    overflow: max(-left_over, 0),
    exact: proof_only(exact),
  }
}

pub proof fn unheld_children_have_shares(line: Line) {
  require is_rounded(line), is_within_limits(line), every held in line.exact.held { held is none }
  claim twins_match(line, line)
  claim every i, child in line.children {
    follows_rate(child, line.widths[i], line.exact.rate)
      and (line.spare == 0 or line.widths[i] == child.largest())
  } by {
    exact_lines.limits_apply(line.exact, i)
    rounding_follows_rate(child, line.widths[i], line.exact.width(i), line.exact.rate)
  }
}

pub fn fit(children: [Sizing], gap: Pixels, width: Pixels) -> Line {
  claim result.children == children and is_rounded(result)
  claim result.exact == exact_lines.stretch_all(children, gap, width)
  claim accounts_for(result, gap, width) and is_within_limits(result)
  claim twins_match(result, result)
  claim every i, child in children { follows_rate(child, result.widths[i], result.exact.rate) }
  claim if result.spare > 0 {
    every i, child in children { result.widths[i] == child.largest() }
  }

  claim result.overflow == max(needed_width(children, gap) - width, 0)

  line = round(exact_lines.stretch_all(children, gap, width))
  proof unheld_children_have_shares(line)
  line
}
