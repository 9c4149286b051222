// Moves a line's odd pixels to one child. A child has an odd pixel if its share of the extra or the
// missing room was rounded up.
import ./fractions { Fraction }
import ./lines { Line, follows_rate, is_within_limits, twins_match }
import ./rates { direction_of, grows, weight_at }
import ./sizings { Sizing }
import ./units { Pixels }

// The child's width at this rate, if the fraction of a pixel is dropped from its share.
pub spec fn whole_width(child: Sizing, rate: Fraction) -> Int {
  opaque
  if grows(rate) {
    min(child.basis + child.grow * rate.top.value() / rate.bottom.value(), child.max)
  } else {
    max(child.basis - child.shrink * -rate.top.value() / rate.bottom.value(), child.min)
  }
}

// Whether the named child is at its limit, or is as far from its own share as a twin lets it go.
spec fn is_stopped(line: Line, named: Int) -> Bool {
  child = line.children.get(named) else return false
  width = line.widths.get(named) else return false
  width == (if grows(line.exact.rate) { child.largest() } else { child.smallest() })
    or (line.children.count(other => other == child) > 1
      and (width - whole_width(child, line.exact.rate)).abs() == 1)
}

// Whether each child but the named one has its share to within a pixel, and keeps an odd pixel only
// if the named child can take no more.
pub spec fn is_gathered(line: Line, named: Int) -> Bool {
  line.widths.size == line.children.size and every i, child in line.children {
    if i != named {
      follows_rate(child, line.widths[i], line.exact.rate)
        and (line.widths[i] == whole_width(child, line.exact.rate) or is_stopped(line, named))
    }
  }
}

// Whether the line keeps its children, spare room and overflow, and no width but the named child's
// changes by more than a pixel.
pub spec fn changes_little(before: Line, after: Line, named: Int) -> Bool {
  (after.children, after.spare, after.overflow) == (before.children, before.spare, before.overflow)
    and after.widths.size == before.widths.size
    and every i, width in before.widths { i == named or -1 <= after.widths[i] - width <= 1 }
}

proof fn at_most_one_odd_pixel(child: Sizing, width: Int, rate: Fraction) {
  require child.smallest() <= width <= child.largest(), follows_rate(child, width, rate)

  spec whole = whole_width(child, rate)
  claim width == whole or width == whole + if grows(rate) { 1 } else { -1 }
  claim child.smallest() <= whole <= child.largest() and follows_rate(child, whole, rate)
}

fn has_odd_pixel(child: Sizing, width: Pixels, rate: Fraction) -> Bool {
  spec whole = whole_width(child, rate)
  claim if child.smallest() <= width <= child.largest() and follows_rate(child, width, rate) {
    width == whole + (if not result { 0 } else if grows(rate) { 1 } else { -1 })
      and child.smallest() <= whole <= child.largest()
      and follows_rate(child, whole, rate)
  }

  direction = direction_of(rate)
  due = rate.top.mul_int(direction.weight(child))
  gained = rate.bottom.mul_int(width - child.basis)
  match direction {
    :grow => due.is_below(gained)
    :shrink => gained.is_below(due)
  }
}

// How many more odd pixels a child can take. That's none if its weight is 0. Its limits, and
// staying within a pixel of its twins, come before `odd_pixels`.
fn capacity(line: Line, rate: Fraction, named: Size) -> Int {
  child = line.children[named]
  width = line.widths[named]
  to_limit = direction_of(rate).slack(child, width)
  if line.children.count(other => other == child) == 1 { return to_limit }
  if has_odd_pixel(child, width, rate) { 0 } else { min(to_limit, 1) }
}

// Gives the child at `named` as many of the others' odd pixels as it can take, from left to right.
pub fn gather(line: Line, rate: Fraction, named: Size) -> Line {
  proved require rate == line.exact.rate and is_within_limits(line) and twins_match(line, line)
  proved require every i, child in line.children { follows_rate(child, line.widths[i], rate) }
  claim is_gathered(result, named) and changes_little(line, result, named)
  claim result.exact == line.exact and result.widths.sum() == line.widths.sum()
  claim is_within_limits(result) and twins_match(result, result)
  claim if is_stopped(line, named) { result == line }
  claim if line.children.get(named) is some(child) and weight_at(child, rate) == 0 {
    result == line
  }

  claim if every i, child in line.children { line.widths[i] == child.largest() } { result == line }

  step = direction_of(rate).sign
  prove every i, child in line.children {
    whole = whole_width(child, rate)
    (line.widths[i] == whole or line.widths[i] == whole + step)
      and child.smallest() <= whole <= child.largest()
      and follows_rate(child, whole, rate)
  } by {
    at_most_one_odd_pixel(child, line.widths[i], rate)
  }

  var widths = copy line.widths, wanted = capacity(line, rate, named)
  for at, child in line.children {
    invariant widths.size == line.widths.size and widths.sum() == line.widths.sum()
    invariant 0 <= wanted <= capacity(line, rate, named)
    invariant widths[named] == line.widths[named] + step * (capacity(line, rate, named) - wanted)
    invariant if wanted == capacity(line, rate, named) { widths == line.widths }
    invariant every i in at..widths.size { i == named or widths[i] == line.widths[i] }
    invariant every i in 0..at {
      i == named
        or widths[i] == whole_width(line.children[i], rate)
        or (wanted == 0 and widths[i] == line.widths[i])
    }

    if wanted > 0 and at != named and has_odd_pixel(child, line.widths[at], rate) {
      widths[at] -= step
      widths[named] += step
      wanted -= 1
    }
  }

  // A child with a twin ends up with one odd pixel or none.
  prove every i, child in line.children {
    if i != named or line.children.count(other => other == child) > 1 {
      widths[i] == whole_width(child, rate) or widths[i] == whole_width(child, rate) + step
    }
  }

  Line { ..line, widths }
}
