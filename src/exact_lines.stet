// Works out the widths on one line exactly, before they're rounded to whole pixels.
part exact_line_proofs

import ./fractions { Fraction }
import ./integers { Integer }
import ./rates { Direction, direction_of, width_top_at }
import ./sharing { Taker }
import ./sizings { Sizing }
import ./units { Pixels, max_number }

pub type ExactLine {
  pub readonly children: List<Sizing>,
  pub readonly held: List<Fraction?>,  // the width that each child had to have, if any
  pub readonly room: Int,              // in pixels, once the gaps are taken out
  pub readonly rate: Fraction,         // of the children that aren't held
  pub readonly tops: List<Integer>,    // of the widths, which all have the rate's bottom
}
  claim @held.size == @children.size and @tops.size == @children.size
  claim every i, child in @children {
    bottom = @rate.bottom.value()
    bottom * child.smallest() <= @tops[i].value() <= bottom * child.largest()
  }

  claim every i, child in @children {
    if @held[i] is some(width) {
      @tops[i].value() * width.bottom.value() == width.top.value() * @rate.bottom.value()
    } else {
      @tops[i].value() == width_top_at(child, @rate)
    }
  }

  // The widths add up to the room, unless the line is stretched or squeezed as far as it goes.
  claim if @tops.sum(top => top.value()) < @rate.bottom.value() * @room {
    @rate.top.value() == @rate.bottom.value() * max_number
  }

  claim if @tops.sum(top => top.value()) > @rate.bottom.value() * @room {
    @rate.top.value() == -@rate.bottom.value() * max_number
  }

pub fn ExactLine.width(self, at: Int) -> Fraction { Fraction(@tops[at], @rate.bottom) }

pub fn ExactLine.is_full(self) -> Bool {
  claim result == not @has_spare()

  not integers.total(@tops).is_below(@rate.bottom.mul_int(@room))
}

spec fn ExactLine.total(self) -> Int { @tops.sum(top => top.value()) }
pub spec fn ExactLine.has_spare(self) -> Bool { @total() < @rate.bottom.value() * @room }
pub spec fn ExactLine.overflows(self) -> Bool { @total() > @rate.bottom.value() * @room }

pub spec fn ExactLine.fits_if_it_can(self) -> Bool {
  not @overflows()
    or every i, child in @children { @width(i).is_at_most(Fraction.whole(child.smallest())) }
}

pub spec fn allows(child: Sizing, width: Fraction) -> Bool {
  Fraction.whole(child.smallest()).is_at_most(width)
    and width.is_at_most(Fraction.whole(child.largest()))
}

pub spec fn room_for(children: [Sizing], gap: Int, width: Int) -> Int {
  width - gap * max(children.size - 1, 0)
}

fn taker(child: Sizing, direction: Direction) -> Taker {
  Taker { weight: direction.weight(child), capacity: direction.slack(child, child.basis) }
}

// Gives each child its width in `held`, if it has one. The others share the rest of the line.
pub fn stretch(
  children: [Sizing],
  take held: List<Fraction?>,
  gap: Pixels,
  width: Pixels,
) -> ExactLine {
  proved require held.size == children.size
  proved require every i, child in children {
    if held[i] is some(given) { allows(child, given) }
  }

  claim result.children == children and result.held == old held
  claim result.room == room_for(children, gap, width)

  // Each child starts at its held width or its basis, and what's free is shared out from there.
  room = width - gap * max(children.size - 1, 0)
  (starts, bottom) = fractions.over_common_bottom(
    List.filled_by(children.size, i => held[i] else Fraction.whole(children[i].basis))
  )

  free = Fraction(bottom.mul_int(room).sub(integers.total(starts)), bottom)
  direction = direction_of(free)
  takers = List.filled_by(children.size, i => {
    if held[i] is none { taker(children[i], direction) } else { Taker { weight: 0, capacity: 0 } }
  })

  shares = sharing.share_out(free.times(direction.sign), takers)
  rate = shares.rate.times(direction.sign)

  // The starts have to be put over the rate's bottom before the shares can be added to them.
  factor = rate.bottom.div_exact(bottom)
  tops = List.filled_by(children.size, i => {
    starts[i].mul(factor).add(shares.tops[i].mul_int(direction.sign))
  })

  prove every i in 0..children.size {
    tops[i].value() == starts[i].value() * factor.value() + shares.tops[i].value() * direction.sign
  }

  prove every i, child in children {
    if held[i] is none { tops[i].value() == width_top_at(child, rate) }
  } by {
    prove starts[i].value() == bottom.value() * child.basis
    width_is_basis_and_share(child, direction, shares.rate, rate)
  }

  prove every i, entry in held {
    if entry is some(given) {
      tops[i].value() * given.bottom.value() == given.top.value() * rate.bottom.value()
    }
  } by {
    if entry is some(given) {
      prove shares.tops[i].value() == 0
      scaling_keeps_value(given, starts[i].value(), bottom.value(), factor.value())
    }
  }

  prove every i, child in children { allows(child, Fraction(tops[i], rate.bottom)) } by {
    if held[i] is some(given) {
      still_allowed(child, given, tops[i].value(), rate.bottom.value())
    }
  }

  spec shared = shares.tops.sum(top => top.value())
  proof compare_tops(free.times(direction.sign), shared, rate.bottom.value(), factor.value())
  proof sums_combine(tops, starts, factor.value(), shares.tops, direction.sign)
  prove rate.bottom.value() * room - tops.sum(top => top.value())
    == direction.sign * (free.top.value() * direction.sign * factor.value() - shared)
  ExactLine { children, held, room, rate, tops }
}

// The same, for a line on which no child is held.
pub fn stretch_all(children: [Sizing], gap: Pixels, width: Pixels) -> ExactLine {
  claim result.children == children and result.room == room_for(children, gap, width)
  claim result.fits_if_it_can() and every held in result.held { held is none }

  stretch(children, List.filled(children.size, none), gap, width)
}
