// Twins are identically configured siblings. When wrapping puts them on different lines, this
// holds them all to the width of the narrowest, and gives the room that it frees to their
// neighbors.
import ./lines { Line, Sizing, accounts_for, fit, is_within_limits, needed_width }
import ./sharing { Pixels }

spec fn is_split(groups: [List<Sizing>], child: Sizing) -> Bool {
  groups.count(group => group.has(child)) > 1
}

proof fn two_lines_split(groups: [List<Sizing>], child: Sizing, a: Int, b: Int) {
  require 0 <= a < groups.size, 0 <= b < groups.size
  claim if a != b and groups[a].has(child) and groups[b].has(child) { is_split(groups, child) }
}

fn find_split(groups: [List<Sizing>]) -> Set<Sizing> {
  claim every child: Sizing { result.has(child) == is_split(groups, child) }

  var seen = Set<Sizing>(), split = Set<Sizing>()
  for at, group in groups {
    invariant every child: Sizing {
      seen.has(child) == (groups[..at].count(g => g.has(child)) > 0)
    }

    invariant every child: Sizing { split.has(child) == is_split(groups[..at], child) }

    split.extend(group.filter(child => seen.has(child)))
    seen.extend(group)
  }

  split
}

fn narrowest_width(fitted: [Line], twin: Sizing) -> Pixels {
  proved require every line in fitted { is_within_limits(line) }
  claim twin.smallest() <= result
  claim every line in fitted {
    every i, child in line.children {
      if child == twin { result <= line.widths[i] }
    }
  }

  var narrowest = twin.largest()
  for at, line in fitted {
    invariant every done in fitted[..at] {
      every i, child in done.children {
        if child == twin { narrowest <= done.widths[i] }
      }
    }

    for i, child in line.children {
      if child == twin { narrowest = min(narrowest, line.widths[i]) }
    }
  }

  narrowest
}

// The pixels that a child has gained for each unit of its weight, which is negative if it shrank.
fn stretch_rate(child: Sizing, width: Pixels) -> F64 {
  if width == child.basis { return 0.0 }
  F64(width - child.basis) / F64(if width > child.basis { child.grow } else { child.shrink })
}

// The twin on the tightest line has to be held first, since that can free room for the others.
fn least_stretched(fitted: [Line], candidates: Set<Sizing>) -> Sizing {
  claim candidates.has(result)

  var least: Sizing? = none, least_rate = F64.infinity()
  for line in fitted {
    for i, child in line.children {
      rate = stretch_rate(child, line.widths[i])
      if rate < least_rate and candidates.has(child) { (least, least_rate) = (child, rate) }
    }
  }

  least else panic("every candidate is on a line")
}

// What's true of each line once the twins in `held` have been given their widths.
spec fn is_settled(line: Line, held: Map<Sizing, Pixels>, gap: Int, width: Int) -> Bool {
  is_within_limits(line)
    and accounts_for(line, gap, width)
    and line.overflow == max(needed_width(line.children, gap) - width, 0)
    and lines.twins_match(line, line)
    and every i, child in line.children {
      if held.get(child) is some(narrowest) {
        child.smallest() <= narrowest <= line.widths[i] <= narrowest + 1
      } else {
        line.spare == 0 or line.widths[i] == child.largest()
      }
    }
}

// A twin that rounding gave an odd pixel keeps it, so that a full line stays full.
fn held_sizing(child: Sizing, width: Pixels, held: Map<Sizing, Pixels>) -> Sizing {
  narrowest = held.get(child) else return child
  Sizing.fixed(if width <= narrowest + 1 { width } else { narrowest })
}

proof fn sum_at_most(lower: [Pixels], higher: [Pixels]) {
  require lower.size == higher.size, every i in 0..lower.size { lower[i] <= higher[i] }
  claim lower.sum() <= higher.sum()

  if lower.size > 0 { sum_at_most(lower[1..], higher[1..]) }
}

fn refit(line: Line, held: Map<Sizing, Pixels>, gap: Pixels, width: Pixels) -> Line {
  proved require is_within_limits(line) and accounts_for(line, gap, width)
  proved require line.overflow == max(needed_width(line.children, gap) - width, 0)
  proved require every i, child in line.children {
    if held.get(child) is some(narrowest) { child.smallest() <= narrowest <= line.widths[i] }
  }

  claim result.children == line.children and is_settled(result, held, gap, width)

  sizings =
    List.filled_by(line.children.size, i => held_sizing(line.children[i], line.widths[i], held))
  spec smallest = sizings.map(child => child.smallest())
  proof sum_at_most(line.children.map(child => child.smallest()), smallest)
  proof sum_at_most(smallest, line.widths)
  Line { ..fit(sizings, gap, width), children: line.children }
}

// Holds one set of twins to the width of the narrowest, and fits their lines again.
fn hold(
  fitted: [Line],
  twin: Sizing,
  edit held: Map<Sizing, Pixels>,
  gap: Pixels,
  width: Pixels,
) -> List<Line> {
  proved require every line in fitted { is_settled(line, held, gap, width) }
  claim every child: Sizing { held.has(child) == (child == twin or (old held).has(child)) }
  claim result.size == fitted.size
    and every i, line in result { line.children == fitted[i].children }
  claim every line in result { is_settled(line, held, gap, width) }

  held[twin] = narrowest_width(fitted, twin)
  var next = List<Line>()
  for at, line in fitted {
    invariant next.size == at and every i, done in next { done.children == fitted[i].children }
    invariant every done in next { is_settled(done, held, gap, width) }

    settled = if line.children.has(twin) { refit(line, held, gap, width) } else { line }
    prove is_settled(settled, held, gap, width) by { cases line.children.has(twin) }
    next.push(settled)
  }

  next
}

// Fits each group of children on a line of its own.
pub fn fit_together(groups: [List<Sizing>], gap: Pixels, width: Pixels) -> List<Line> {
  claim terminates
  claim result.map(line => line.children) == groups
  claim every line in result { accounts_for(line, gap, width) and is_within_limits(line) }
  claim every a in result {
    every b in result { lines.twins_match(a, b) }
  }

  claim every line in result {
    line.overflow == max(needed_width(line.children, gap) - width, 0)
  }

  claim every line in result {
    every i, child in line.children {
      line.spare == 0 or line.widths[i] == child.largest() or is_split(groups, child)
    }
  }

  var fitted = groups.map(group => fit(group, gap, width))
  var waiting = find_split(groups), held = Map<Sizing, Pixels>()
  while not waiting.is_empty() {
    decreases waiting.size
    invariant fitted.size == groups.size and every i, line in fitted { line.children == groups[i] }
    invariant every line in fitted { is_settled(line, held, gap, width) }
    invariant every child: Sizing {
      is_split(groups, child) == (waiting.has(child) or held.has(child))
    }

    twin = least_stretched(fitted, waiting)
    _ = waiting.swap_remove(twin)
    fitted = hold(fitted, twin, edit held, gap, width)
  }

  prove every a in 0..groups.size {
    every b in 0..groups.size {
      every child in groups[a] {
        if a != b and groups[b].has(child) { held.has(child) }
      }
    }
  } by {
    two_lines_split(groups, child, a, b)
  }

  fitted
}
