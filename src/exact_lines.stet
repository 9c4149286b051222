// Works out the widths on one line exactly, before they're rounded to whole pixels.
import ./fractions { Fraction }
import ./integers { Integer }
import ./lines { Sizing }
import ./sharing { Pixels, Taker, max_number }

// `widths` and `gain` are in parts of a pixel, and `scale` parts make one.
pub type ExactLine {
  pub readonly children: List<Sizing>,
  pub readonly held: List<Fraction?>,  // the width that each child had to have, if any
  pub readonly room: Int,              // in pixels, once the gaps are taken out
  pub readonly scale: Integer,
  pub readonly widths: List<Integer>,
  pub readonly gain: Integer,  // for each unit of weight, and negative if they shrank
}
  claim @scale.value() > 0 and @held.size == @children.size and @widths.size == @children.size
  claim every i, child in @children {
    @scale.value() * child.smallest() <= @widths[i].value() <= @scale.value() * child.largest()
  }

  claim every i, child in @children {
    if @held[i] is some(width) {
      @widths[i].value() * width.bottom.value() == width.top.value() * @scale.value()
    } else {
      @widths[i].value() == width_at(child, @gain.value(), @scale.value())
    }
  }

  // The widths add up to the room, unless the line is stretched or squeezed as far as it goes.
  claim if @widths.sum(width => width.value()) < @scale.value() * @room {
    @gain.value() == @scale.value() * max_number
  }

  claim if @widths.sum(width => width.value()) > @scale.value() * @room {
    @gain.value() == -@scale.value() * max_number
  }

pub fn ExactLine.rate(self) -> Fraction { Fraction(@gain, @scale) }
pub fn ExactLine.width(self, at: Int) -> Fraction { Fraction(@widths[at], @scale) }

pub fn ExactLine.is_full(self) -> Bool {
  not integers.total(@widths).is_below(@scale.mul_int(@room))
}

// The child's basis plus its weight times the rate, or else the limit that this would pass.
pub spec fn width_at(child: Sizing, rate: Int, scale: Int) -> Int {
  if rate >= 0 {
    min(scale * child.basis + rate * child.grow, scale * child.max)
  } else {
    max(scale * child.basis + rate * child.shrink, scale * child.min)
  }
}

pub spec fn allows(child: Sizing, width: Fraction) -> Bool {
  width.bottom.value() * child.smallest()
    <= width.top.value()
    <= width.bottom.value() * child.largest()
}

table Direction | sign: Int {
  grow          | 1
  shrink        | -1
}

fn taker(child: Sizing, direction: Direction) -> Taker {
  match direction {
    :grow => Taker { weight: child.grow, capacity: child.max - child.basis }
    :shrink => Taker { weight: child.shrink, capacity: child.basis - child.min }
  }
}

// Gives each child its width in `held`, if it has one. The others share the rest of the line.
pub fn stretch(
  children: [Sizing],
  take held: List<Fraction?>,
  gap: Pixels,
  width: Pixels,
) -> ExactLine {
  proved require held.size == children.size
  proved require every i, child in children {
    if held[i] is some(given) { allows(child, given) }
  }

  claim result.children == children and result.held == old held
  claim result.room == width - gap * max(children.size - 1, 0)

  room = width - gap * max(children.size - 1, 0)
  (starts, scale) = fractions.over_common_bottom(
    List.filled_by(children.size, i => held[i] else Fraction.whole(children[i].basis))
  )

  free = scale.mul_int(room).sub(integers.total(starts))
  direction: Direction = if free.is_negative() { :shrink } else { :grow }
  takers = List.filled_by(children.size, i => {
    if held[i] is none { taker(children[i], direction) } else { Taker { weight: 0, capacity: 0 } }
  })

  shares = sharing.share_out(Fraction(free.mul_int(direction.sign), scale), takers)
  widths = List.filled_by(children.size, i => {
    starts[i].mul_int(shares.cuts).add(shares.amounts[i].mul_int(direction.sign))
  })

  gain = shares.rate.mul_int(direction.sign)
  ExactLine { children, held, room, scale: scale.mul_int(shares.cuts), widths, gain }
}

// The same, for a line on which no child is held.
pub fn stretch_all(children: [Sizing], gap: Pixels, width: Pixels) -> ExactLine {
  stretch(children, List.filled(children.size, none), gap, width)
}
