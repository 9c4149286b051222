// Twins are identically configured siblings. When wrapping puts them on different lines, this
// holds them all to the exact width that the tightest line gives them, and gives the room that it
// frees to their neighbors.
import ./exact_lines { ExactLine, stretch }
import ./fractions { Fraction }
import ./lines { Line, Sizing, accounts_for, fit, follows_rate, is_within_limits, needed_width }
import ./sharing { Pixels }

spec fn is_split(groups: [List<Sizing>], child: Sizing) -> Bool {
  groups.count(group => group.has(child)) > 1
}

// Whether each child on the line that's configured like this one has the width that the line's rate
// gives it, and leaves no room that it could take.
pub spec fn has_own_share(line: Line, like: Sizing) -> Bool {
  line.widths.size == line.children.size and every i, child in line.children {
    if child == like {
      child.smallest() <= line.widths[i] <= child.largest()
        and follows_rate(child, line.widths[i], line.rate)
        and (line.spare == 0 or line.widths[i] == child.largest())
    }
  }
}

// Whether `line` is full, and has given this twin its share.
pub spec fn sets_width(line: Line, twin: Sizing) -> Bool {
  line.spare == 0 and line.children.has(twin) and has_own_share(line, twin)
}

// A line whose widths may still change, and its position in the row.
data Pending { at: Size, line: ExactLine }

fn is_tighter(a: Pending, b: Pending) -> Bool {
  Fraction(a.line.rate, a.line.scale).is_below(Fraction(b.line.rate, b.line.scale))
}

// Holds the twins of each child on the line to that child's width, if they aren't held already.
// Only a full line can keep a twin from growing.
fn hold(line: ExactLine, edit held: Map<Sizing, Fraction>) {
  if not line.is_full() { return }
  for i, child in line.children {
    if not held.has(child) {
      held[child] = Fraction(line.widths[i], line.scale).simplified()
    }
  }
}

// Fits each group of children on a line of its own.
pub fn fit_together(groups: [List<Sizing>], gap: Pixels, width: Pixels) -> List<Line> {
  claim terminates
  claim result.map(line => line.children) == groups
  claim every line in result { accounts_for(line, gap, width) and is_within_limits(line) }
  claim every a in result {
    every b in result { lines.twins_match(a, b) }
  }

  claim every line in result {
    line.overflow == max(needed_width(line.children, gap) - width, 0)
  }

  claim every line in result {
    every child in line.children {
      has_own_share(line, child)
        or (is_split(groups, child) and any other in result { sets_width(other, child) })
    }
  }

  if groups is [group] { return [fit(group, gap, width)] }

  var pending = Heap<Pending>(), held = Map<Sizing, Fraction>()
  for at, group in groups {
    line = stretch(group, List.filled(group.size, none), gap, width)
    pending.push(Pending { at, line }, is_tighter)
  }

  // Holding a twin can only loosen its other lines. So a line needn't be fitted again until it
  // comes first, and if it's up to date by then, it really is the tightest.
  var fitted = List<Line?>.filled(groups.size, none)
  while pending.pop(is_tighter) is some(Pending { at, line }) {
    held_now = line.children.map(child => held.get(child))
    if held_now == line.held {
      hold(line, edit held)
      fitted[at] = lines.round(line)
    } else {
      pending.push(Pending { at, line: stretch(line.children, held_now, gap, width) }, is_tighter)
    }
  }

  fitted.map(line => line else panic("a line was never fitted"))
}
