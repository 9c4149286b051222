// Works out the widths on one line exactly, before they're rounded to whole pixels.
part exact_line_proofs

import ./fractions { Fraction }
import ./integers { Integer }
import ./sharing { Taker }
import ./sizings { Sizing }
import ./units { Pixels, max_number }

// `widths` and `gain` are in parts of a pixel, and `scale` parts make one.
pub type ExactLine {
  pub readonly children: List<Sizing>,
  pub readonly held: List<Fraction?>,  // the width that each child had to have, if any
  pub readonly room: Int,              // in pixels, once the gaps are taken out
  pub readonly scale: Integer,
  pub readonly widths: List<Integer>,
  pub readonly gain: Integer,  // for each unit of weight, and negative if they shrank
}
  claim @scale.value() > 0 and @held.size == @children.size and @widths.size == @children.size
  claim every i, child in @children {
    @scale.value() * child.smallest() <= @widths[i].value() <= @scale.value() * child.largest()
  }

  claim every i, child in @children {
    if @held[i] is some(width) {
      @widths[i].value() * width.bottom.value() == width.top.value() * @scale.value()
    } else {
      @widths[i].value() == width_at(child, @gain.value(), @scale.value())
    }
  }

  // The widths add up to the room, unless the line is stretched or squeezed as far as it goes.
  claim if @widths.sum(width => width.value()) < @scale.value() * @room {
    @gain.value() == @scale.value() * max_number
  }

  claim if @widths.sum(width => width.value()) > @scale.value() * @room {
    @gain.value() == -@scale.value() * max_number
  }

pub spec fn ExactLine.total(self) -> Int { @widths.sum(width => width.value()) }

// How far the children that aren't held were stretched from their bases, in pixels for each unit of
// weight.
pub fn ExactLine.rate(self) -> Fraction { Fraction(@gain, @scale) }
pub fn ExactLine.width(self, at: Int) -> Fraction { Fraction(@widths[at], @scale) }

pub fn ExactLine.is_full(self) -> Bool {
  claim result == not @has_spare()

  not integers.total(@widths).is_below(@scale.mul_int(@room))
}

pub spec fn ExactLine.has_spare(self) -> Bool { @total() < @scale.value() * @room }
pub spec fn ExactLine.overflows(self) -> Bool { @total() > @scale.value() * @room }

pub spec fn ExactLine.fits_if_it_can(self) -> Bool {
  not @overflows()
    or every i, child in @children { @width(i).is_at_most(Fraction.whole(child.smallest())) }
}

// The child's basis plus its weight times the rate, or else the limit that this would pass.
pub spec fn width_at(child: Sizing, rate: Int, scale: Int) -> Int {
  claim if scale > 0 {
    scale * child.smallest() <= result <= scale * child.largest()
  }

  if rate >= 0 {
    min(scale * child.basis + rate * child.grow, scale * child.max)
  } else {
    max(scale * child.basis + rate * child.shrink, scale * child.min)
  }
}

pub spec fn allows(child: Sizing, width: Fraction) -> Bool {
  Fraction.whole(child.smallest()).is_at_most(width)
    and width.is_at_most(Fraction.whole(child.largest()))
}

pub spec fn room_for(children: [Sizing], gap: Int, width: Int) -> Int {
  width - gap * max(children.size - 1, 0)
}

table Direction | sign: Int {
  grow          | 1
  shrink        | -1
}

fn taker(child: Sizing, direction: Direction) -> Taker {
  match direction {
    :grow => Taker { weight: child.grow, capacity: child.max - child.basis }
    :shrink => Taker { weight: child.shrink, capacity: child.basis - child.min }
  }
}

// Gives each child its width in `held`, if it has one. The others share the rest of the line.
pub fn stretch(
  children: [Sizing],
  take held: List<Fraction?>,
  gap: Pixels,
  width: Pixels,
) -> ExactLine {
  proved require held.size == children.size
  proved require every i, child in children {
    if held[i] is some(given) { allows(child, given) }
  }

  claim result.children == children and result.held == old held
  claim result.room == room_for(children, gap, width)

  room = width - gap * max(children.size - 1, 0)
  (starts, scale) = fractions.over_common_bottom(
    List.filled_by(children.size, i => held[i] else Fraction.whole(children[i].basis))
  )

  free = scale.mul_int(room).sub(integers.total(starts))
  direction: Direction = if free.is_negative() { :shrink } else { :grow }
  takers = List.filled_by(children.size, i => {
    if held[i] is none { taker(children[i], direction) } else { Taker { weight: 0, capacity: 0 } }
  })

  shares = sharing.share_out(Fraction(free.mul_int(direction.sign), scale), takers)
  widths = List.filled_by(children.size, i => {
    starts[i].mul_int(shares.cuts).add(shares.amounts[i].mul_int(direction.sign))
  })

  gain = shares.rate.mul_int(direction.sign)
  spec pixel = scale.value() * shares.cuts
  prove every i in 0..children.size {
    widths[i].value()
      == starts[i].value() * shares.cuts + shares.amounts[i].value() * direction.sign
  }

  prove every i, child in children {
    if held[i] is none { widths[i].value() == width_at(child, gain.value(), pixel) }
  } by {
    prove starts[i].value() == scale.value() * child.basis
    width_is_basis_and_share(child, direction, shares.rate.value(), pixel)
  }

  prove every i, entry in held {
    if entry is some(given) {
      widths[i].value() * given.bottom.value() == given.top.value() * pixel
    }
  } by {
    prove shares.amounts[i].value() == 0
  }

  prove every i, child in children {
    pixel * child.smallest() <= widths[i].value() <= pixel * child.largest()
  } by {
    if held[i] is some(given) { still_allowed(child, given, widths[i].value(), pixel) }
  }

  proof sums_combine(widths, starts, shares.cuts, shares.amounts, direction.sign)
  ExactLine { children, held, room, scale: scale.mul_int(shares.cuts), widths, gain }
}

// The same, for a line on which no child is held.
pub fn stretch_all(children: [Sizing], gap: Pixels, width: Pixels) -> ExactLine {
  claim result.children == children and result.room == room_for(children, gap, width)
  claim result.fits_if_it_can() and every held in result.held { held is none }

  line = stretch(children, List.filled(children.size, none), gap, width)
  prove every i, child in children {
    if line.overflows() { line.width(i).is_at_most(Fraction.whole(child.smallest())) }
  } by {
    limits_apply(line, i)
  }

  line
}
