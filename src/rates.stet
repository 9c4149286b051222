// A line's rate is how far its children are stretched from their bases, in pixels for each unit of
// weight. It's a Fraction, and is negative if they shrink.
import ./fractions { Fraction }
import ./sizings { Sizing }
import ./units { Pixels, Weight }

pub table Direction | sign: Int {
  grow              | 1
  shrink            | -1
}

// Claims use these three, so that they don't share a slip with the code below.
pub spec fn grows(rate: Fraction) -> Bool { rate.top.value() >= 0 }

pub spec fn weight_at(child: Sizing, rate: Fraction) -> Int {
  if grows(rate) { child.grow } else { child.shrink }
}

// The child's basis plus its weight times the rate, or else the limit that this would pass. It's
// the top of a fraction that has the rate's bottom.
pub spec fn width_top_at(child: Sizing, rate: Fraction) -> Int {
  claim rate.bottom.value() * child.smallest() <= result <= rate.bottom.value() * child.largest()

  bottom = rate.bottom.value()
  if grows(rate) {
    min(bottom * child.basis + rate.top.value() * child.grow, bottom * child.max)
  } else {
    max(bottom * child.basis + rate.top.value() * child.shrink, bottom * child.min)
  }
}

// The way that a line stretches, given its rate or the room that it has to share out.
pub fn direction_of(amount: Fraction) -> Direction {
  claim (result == :grow) == grows(amount)

  if amount.top.is_negative() { :shrink } else { :grow }
}

pub fn Direction.weight(self, child: Sizing) -> Weight {
  match self {
    :grow => child.grow
    :shrink => child.shrink
  }
}

// How many pixels the child can stretch this way from `width`. That's none if its weight is 0.
pub fn Direction.slack(self, child: Sizing, width: Pixels) -> Int {
  match self {
    :grow => child.largest() - width
    :shrink => width - child.smallest()
  }
}
