// Fits children side by side on one line.
import ./sharing { Pixels, Rate, Taker, Weight }

// How a child is configured. It starts at `basis`, and grows or shrinks from there by its weights.
pub data Sizing {
  min: Pixels = 0,
  basis: Pixels = 0,
  max: Pixels = sharing.max_number,
  grow: Weight = 1,
  shrink: Weight = 1,
} where min <= basis <= max

pub fn Sizing.fixed(width: Pixels) -> Sizing { Sizing { min: width, basis: width, max: width } }

pub fn Sizing.smallest(self) -> Pixels {
  if @shrink == 0 { @basis } else { @min }
}

pub fn Sizing.largest(self) -> Pixels {
  if @grow == 0 { @basis } else { @max }
}

// `rate` is how far the children were stretched from their bases, and is negative if they shrank.
pub data Line {
  children: List<Sizing>,
  widths: List<Pixels>,
  spare: Int,
  overflow: Int,
  rate: Rate,
}

pub spec fn accounts_for(line: Line, gap: Int, width: Int) -> Bool {
  line.widths.sum() + gap * max(line.widths.size - 1, 0) + line.spare - line.overflow == width
    and min(line.spare, line.overflow) == 0
}

pub spec fn is_within_limits(line: Line) -> Bool {
  line.widths.size == line.children.size
    and every i, child in line.children { child.smallest() <= line.widths[i] <= child.largest() }
}

pub spec fn twins_match(a: Line, b: Line) -> Bool {
  a.widths.size == a.children.size
    and b.widths.size == b.children.size
    and every i, child in a.children {
      every j, other in b.children {
        if child == other { -1 <= a.widths[i] - b.widths[j] <= 1 }
      }
    }
}

// Whether `width` is the child's basis plus its weight times the rate, rounded up or down, or else
// the limit that this would pass.
pub spec fn follows_rate(child: Sizing, width: Int, rate: Rate) -> Bool {
  due = rate.pixels * if rate.pixels >= 0 { child.grow } else { child.shrink }
  gained = width - child.basis
  (width == child.smallest() or (gained - 1) * rate.weight < due)
    and (width == child.largest() or due < (gained + 1) * rate.weight)
}

// The width of the narrowest line that holds these children.
pub spec fn needed_width(children: [Sizing], gap: Int) -> Int {
  children.sum(child => child.smallest()) + gap * max(children.size - 1, 0)
}

type Direction = grow | shrink

fn Sizing.taker(self, direction: Direction) -> Taker {
  match direction {
    :grow => Taker { weight: @grow, capacity: @max - @basis }
    :shrink => Taker { weight: @shrink, capacity: @basis - @min }
  }
}

// Returns widths that add up to `room`, or come as close to it as the children's limits allow.
fn stretch(children: [Sizing], room: Int) -> (List<Pixels>, Rate) {
  claim result.0.size == children.size
  claim every i, child in children { child.smallest() <= result.0[i] <= child.largest() }
  claim every i, child in children { follows_rate(child, result.0[i], result.1) }
  claim if result.0.sum() < room {
    every i, child in children { result.0[i] == child.largest() }
  }

  claim if result.0.sum() > room {
    every i, child in children { result.0[i] == child.smallest() }
  }

  claim every i, a in children {
    every j, b in children {
      if a == b { result.0[i] <= result.0[j] + 1 }
    }
  }

  free = room - children.sum(child => child.basis)
  direction: Direction = if free >= 0 { :grow } else { :shrink }
  (shares, rate) = sharing.share_out(free.abs(), children.map(child => child.taker(direction)))

  var widths = List<Pixels>()
  for at, child in children {
    invariant every i in 0..at {
      widths[i] == children[i].basis + if free >= 0 { shares[i] } else { -shares[i] }
    }

    widths.push(match direction {
      :grow => child.basis + shares[at]
      :shrink => child.basis - shares[at]
    })
  }

  (widths, if free >= 0 { rate } else { Rate { ..rate, pixels: -rate.pixels } })
}

pub fn fit(children: [Sizing], gap: Pixels, width: Pixels) -> Line {
  claim result.children == children
  claim accounts_for(result, gap, width) and is_within_limits(result)
  claim twins_match(result, result)
  claim every i, child in children { follows_rate(child, result.widths[i], result.rate) }
  claim if result.spare > 0 {
    every i, child in children { result.widths[i] == child.largest() }
  }

  claim result.overflow == max(needed_width(children, gap) - width, 0)

  room = width - gap * max(children.size - 1, 0)
  (widths, rate) = stretch(children, room)
  left_over = room - widths.sum()
  Line { children, widths, spare: max(left_over, 0), overflow: max(-left_over, 0), rate }
}
