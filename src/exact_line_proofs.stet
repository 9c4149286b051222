// Lemmas on how exact widths change with the rate, and with holding some of them.
part of exact_lines

proof fn still_allowed(child: Sizing, width: Fraction, top: Int, bottom: Int) {
  require allows(child, width), bottom > 0, top * width.bottom.value() == width.top.value() * bottom
  claim bottom * child.smallest() <= top <= bottom * child.largest()
}

proof fn scaling_keeps_value(width: Fraction, top: Int, bottom: Int, factor: Int) {
  require top * width.bottom.value() == width.top.value() * bottom
  claim (top * factor) * width.bottom.value() == width.top.value() * (factor * bottom)
}

// `shared` is the rate that `share_out` found, which has no sign.
proof fn width_is_basis_and_share(
  child: Sizing,
  direction: Direction,
  shared: Fraction,
  rate: Fraction,
) {
  require shared.top.value() >= 0, rate.top.value() == shared.top.value() * direction.sign

  spec taking = taker(child, direction)
  spec share = min(shared.top.value() * taking.weight, rate.bottom.value() * taking.capacity)
  claim width_top_at(child, rate) == rate.bottom.value() * child.basis + share * direction.sign
}

proof fn extreme_rates_reach_limits(child: Sizing, rate: Fraction) {
  spec bottom = rate.bottom.value()
  spec top = width_top_at(child, rate)
  claim if rate.top.value() == bottom * max_number { top == bottom * child.largest() }
  claim if rate.top.value() == -bottom * max_number { top == bottom * child.smallest() }
}

// `width_top_at`, for a rate that only a proof has worked out, and so isn't a Fraction.
spec fn top_at(child: Sizing, top: Int, bottom: Int) -> Int {
  stretched = bottom * child.basis + max(top, 0) * child.grow + min(top, 0) * child.shrink
  max(min(stretched, bottom * child.max), bottom * child.min)
}

proof fn width_scales(child: Sizing, rate: Fraction, factor: Int) {
  require factor > 0
  claim width_top_at(child, rate) * factor
    == top_at(child, rate.top.value() * factor, rate.bottom.value() * factor)
}

proof fn top_rises(child: Sizing, low: Int, high: Int, bottom: Int) {
  require low <= high, bottom > 0
  claim top_at(child, low, bottom) <= top_at(child, high, bottom)
}

proof fn width_rises(child: Sizing, low: Fraction, high: Fraction) {
  require low.is_at_most(high)
  claim width_top_at(child, low) * high.bottom.value()
    <= width_top_at(child, high) * low.bottom.value()

  // This puts both over one bottom.
  width_scales(child, low, high.bottom.value())
  width_scales(child, high, low.bottom.value())
  top_rises(
    child,
    low.top.value() * high.bottom.value(),
    high.top.value() * low.bottom.value(),
    low.bottom.value() * high.bottom.value(),
  )
}

// Of two twins that aren't held, the one on the tighter line is no wider.
pub proof fn tighter_is_narrower(a: ExactLine, i: Int, b: ExactLine, j: Int) {
  require 0 <= i < a.children.size, 0 <= j < b.children.size, a.children[i] == b.children[j]
  require a.held[i] is none, b.held[j] is none, a.rate.is_at_most(b.rate)
  claim a.width(i).is_at_most(b.width(j))

  width_rises(a.children[i], a.rate, b.rate)
}

// A child is within its limits, and at one of them if its line can't fit exactly and it isn't held.
pub proof fn limits_apply(line: ExactLine, i: Int) {
  require 0 <= i < line.children.size

  spec smallest = Fraction.whole(line.children[i].smallest())
  spec largest = Fraction.whole(line.children[i].largest())
  claim smallest.is_at_most(line.width(i)) and line.width(i).is_at_most(largest)
  claim if line.held[i] is none and line.has_spare() { largest.is_at_most(line.width(i)) }
  claim if line.held[i] is none and line.overflows() { line.width(i).is_at_most(smallest) }

  extreme_rates_reach_limits(line.children[i], line.rate)
}

// Compares `pixels` with a fraction whose bottom is `factor` times its own.
proof fn compare_tops(pixels: Fraction, top: Int, bottom: Int, factor: Int) {
  require bottom == factor * pixels.bottom.value()
  claim (pixels.top.value() * bottom - top * pixels.bottom.value()).sign()
    == (pixels.top.value() * factor - top).sign()
}

proof fn sums_combine(whole: [Integer], a: [Integer], a_times: Int, b: [Integer], b_times: Int) {
  require a.size == whole.size, b.size == whole.size
  require every i, item in whole {
    item.value() == a[i].value() * a_times + b[i].value() * b_times
  }

  claim whole.sum(w => w.value())
    == a.sum(w => w.value()) * a_times + b.sum(w => w.value()) * b_times

  if a.size > 0 { sums_combine(whole[1..], a[1..], a_times, b[1..], b_times) }
}

proof fn sums_compare(a: [Integer], a_bottom: Int, b: [Integer], b_bottom: Int) {
  require a.size == b.size,
    every i in 0..a.size { a[i].value() * b_bottom <= b[i].value() * a_bottom }
  claim a.sum(w => w.value()) * b_bottom <= b.sum(w => w.value()) * a_bottom
  claim if a.sum(w => w.value()) * b_bottom == b.sum(w => w.value()) * a_bottom {
    every i in 0..a.size { a[i].value() * b_bottom == b[i].value() * a_bottom }
  }

  if a.size > 0 {
    sums_compare(a[..a.size - 1], a_bottom, b[..a.size - 1], b_bottom)
  }
}

// Narrowing a line's children can't make it overflow, and leaves room unless nothing has changed.
proof fn narrowing_frees_room(before: ExactLine, after: ExactLine) {
  require after.children == before.children, after.room == before.room
  require every i in 0..after.children.size { after.width(i).is_at_most(before.width(i)) }
  claim if after.overflows() { before.overflows() }
  claim if not after.has_spare() and not before.overflows() {
    every i in 0..after.children.size { before.width(i).is_at_most(after.width(i)) }
  }

  sums_compare(after.tops, after.rate.bottom.value(), before.tops, before.rate.bottom.value())
}

// Whether `after` is the same line with more children held, none to more than it had.
pub spec fn is_refitted(before: ExactLine, after: ExactLine) -> Bool {
  after.children == before.children and after.room == before.room and every i, held in after.held {
    if held is none { before.held[i] is none } else { after.width(i).is_at_most(before.width(i)) }
  }
}

pub proof fn refitting_adds_no_overflow(before: ExactLine, after: ExactLine) {
  require before.fits_if_it_can(), is_refitted(before, after)
  claim after.fits_if_it_can()

  if after.overflows() {
    prove every i in 0..after.children.size { after.width(i).is_at_most(before.width(i)) } by {
      limits_apply(before, i)
      limits_apply(after, i)
    }

    narrowing_frees_room(before, after)
  }
}

pub proof fn refitting_widens_the_rest(before: ExactLine, after: ExactLine, at: Int) {
  require before.fits_if_it_can(), is_refitted(before, after)
  require 0 <= at < after.children.size, after.held[at] is none
  claim before.width(at).is_at_most(after.width(at))

  limits_apply(before, at)
  limits_apply(after, at)
  if before.rate.is_at_most(after.rate) {
    // The child isn't held, so it follows the rate up.
    tighter_is_narrower(before, at, after, at)
  } else {
    // At a lower rate no child is wider, so the line is only still full if none is narrower.
    prove every i in 0..after.children.size { after.width(i).is_at_most(before.width(i)) } by {
      if after.held[i] is none { tighter_is_narrower(after, i, before, i) }
    }

    narrowing_frees_room(before, after)
  }
}
