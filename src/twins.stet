// Twins are identically configured siblings. When wrapping puts them on different lines, this
// holds them all to the width of the narrowest, and gives the room that it frees to their
// neighbors.
import ./lines { Line, Sizing, accounts_for, fit, follows_rate, is_within_limits, needed_width }
import ./sharing { Pixels }

spec fn is_split(groups: [List<Sizing>], child: Sizing) -> Bool {
  groups.count(group => group.has(child)) > 1
}

proof fn two_lines_split(groups: [List<Sizing>], child: Sizing, a: Int, b: Int) {
  require 0 <= a < groups.size, 0 <= b < groups.size
  claim if a != b and groups[a].has(child) and groups[b].has(child) { is_split(groups, child) }
}

fn find_split(groups: [List<Sizing>]) -> Set<Sizing> {
  claim every child: Sizing { result.has(child) == is_split(groups, child) }

  var seen = Set<Sizing>(), split = Set<Sizing>()
  for at, group in groups {
    invariant every child: Sizing {
      seen.has(child) == (groups[..at].count(g => g.has(child)) > 0)
    }

    invariant every child: Sizing { split.has(child) == is_split(groups[..at], child) }

    split.extend(group.filter(child => seen.has(child)))
    seen.extend(group)
  }

  split
}

spec fn is_narrowest(width: Int, twin: Sizing, fitted: [Line]) -> Bool {
  twin.smallest() <= width
    and every line in fitted {
      is_within_limits(line) and every i, child in line.children {
        if child == twin { width <= line.widths[i] }
      }
    }
    and (width == twin.largest() or any line in fitted {
      any i, child in line.children {
        child == twin and line.widths.get(i) is some(w) and w == width
      }
    })
}

fn narrowest_width(fitted: [Line], twin: Sizing) -> Pixels {
  proved require every line in fitted { is_within_limits(line) }
  claim is_narrowest(result, twin, fitted)

  var narrowest = twin.largest()
  for line in fitted {
    for i, child in line.children {
      if child == twin { narrowest = min(narrowest, line.widths[i]) }
    }
  }

  narrowest
}

// Only a full line can keep a twin from growing.
fn holds_back(line: Line, waiting: Set<Sizing>) -> Bool {
  line.spare == 0 and line.children.any(child => waiting.has(child))
}

spec fn is_tightest(tightest: Line, fitted: [Line], waiting: Set<Sizing>) -> Bool {
  holds_back(tightest, waiting) and every line in fitted {
    if holds_back(line, waiting) { not line.rate.is_below(tightest.rate) }
  }
}

// The twins on the tightest line have to be held first, since that can free room for the others.
// Rounded widths can't tell which line that is, if its children have very different weights.
fn find_tightest(fitted: [Line], waiting: Set<Sizing>) -> Size? {
  claim (result is not none) == fitted.any(line => holds_back(line, waiting))
  claim if result is some(at) {
    at < fitted.size and is_tightest(fitted[at], fitted, waiting)
  }

  var tightest: Size? = none
  for at, line in fitted {
    invariant (tightest is not none) == fitted[..at].any(done => holds_back(done, waiting))

    if tightest is some(best) and not line.rate.is_below(fitted[best].rate) { continue }
    if holds_back(line, waiting) { tightest = at }
  }

  tightest
}

// Whether each child on the line that's configured like this one has the width that the line's rate
// gives it, and leaves no room that it could take.
pub spec fn has_own_share(line: Line, like: Sizing) -> Bool {
  line.widths.size == line.children.size and every i, child in line.children {
    if child == like {
      child.smallest() <= line.widths[i] <= child.largest()
        and follows_rate(child, line.widths[i], line.rate)
        and (line.spare == 0 or line.widths[i] == child.largest())
    }
  }
}

// What's true of each line, even before its twins in `held` have been given their widths.
spec fn is_sound(line: Line, held: Map<Sizing, Pixels>, gap: Int, width: Int) -> Bool {
  is_within_limits(line)
    and accounts_for(line, gap, width)
    and line.overflow == max(needed_width(line.children, gap) - width, 0)
    and lines.twins_match(line, line)
    and every i, child in line.children {
      if held.get(child) is some(narrowest) {
        child.smallest() <= narrowest <= line.widths[i]
      } else {
        follows_rate(child, line.widths[i], line.rate)
          and (line.spare == 0 or line.widths[i] == child.largest())
      }
    }
}

// Whether none of the twins in `held` is too wide on this line.
fn is_settled(line: Line, held: Map<Sizing, Pixels>) -> Bool {
  proved require line.widths.size == line.children.size
  claim result == every i, child in line.children {
    if held.get(child) is some(narrowest) { line.widths[i] <= narrowest + 1 }
  }

  for i, child in line.children {
    if held.get(child) is some(narrowest) and line.widths[i] > narrowest + 1 { return false }
  }

  true
}

// A twin that rounding gave an odd pixel keeps it, so that a full line stays full.
fn held_sizing(child: Sizing, width: Pixels, held: Map<Sizing, Pixels>) -> Sizing {
  narrowest = held.get(child) else return child
  Sizing.fixed(if width <= narrowest + 1 { width } else { narrowest })
}

proof fn sum_at_most(lower: [Pixels], higher: [Pixels]) {
  require lower.size == higher.size, every i in 0..lower.size { lower[i] <= higher[i] }
  claim lower.sum() <= higher.sum()

  if lower.size > 0 { sum_at_most(lower[1..], higher[1..]) }
}

fn refit(take line: Line, held: Map<Sizing, Pixels>, gap: Pixels, width: Pixels) -> Line {
  proved require is_sound(line, held, gap, width)
  claim result.children == line.children
  claim is_sound(result, held, gap, width) and is_settled(result, held)

  sizings =
    List.filled_by(line.children.size, i => held_sizing(line.children[i], line.widths[i], held))
  spec smallest = sizings.map(child => child.smallest())
  proof sum_at_most(line.children.map(child => child.smallest()), smallest)
  proof sum_at_most(smallest, line.widths)
  Line { ..fit(sizings, gap, width), children: line.children }
}

// Whether this twin is at most a pixel wider on `line` than on any other.
spec fn is_narrowest_on(line: Line, twin: Sizing, fitted: [Line]) -> Bool {
  is_within_limits(line) and every other in fitted {
    is_within_limits(other) and every i, child in line.children {
      every j, sibling in other.children {
        if child == twin and sibling == twin { line.widths[i] <= other.widths[j] + 1 }
      }
    }
  }
}

// A lower rate can only give a greater width by rounding.
proof fn tightest_is_narrowest(tightest: Line, fitted: [Line], waiting: Set<Sizing>, twin: Sizing) {
  require is_tightest(tightest, fitted, waiting), waiting.has(twin)
  require is_within_limits(tightest), every line in fitted { is_within_limits(line) }
  require has_own_share(tightest, twin), every line in fitted { has_own_share(line, twin) }
  claim is_narrowest_on(tightest, twin, fitted)
}

// Holds every waiting twin on the tightest line to the width of its narrowest sibling. They're
// held together, since fitting the line again between them could round it differently.
fn hold(fitted: [Line], tightest: Line, edit waiting: Set<Sizing>, edit held: Map<Sizing, Pixels>) {
  proved require every line in fitted { is_within_limits(line) }
  claim every child: Sizing {
    if tightest.children.has(child) and (old waiting).has(child) {
      not waiting.has(child)
        and held.get(child) is some(width)
        and is_narrowest(width, child, fitted)
    } else {
      waiting.has(child) == (old waiting).has(child) and held.get(child) == (old held).get(child)
    }
  }

  claim if holds_back(tightest, old waiting) { waiting.size < (old waiting).size }

  for at, twin in tightest.children {
    invariant every child: Sizing {
      if tightest.children[..at].has(child) and (old waiting).has(child) {
        not waiting.has(child)
          and held.get(child) is some(width)
          and is_narrowest(width, child, fitted)
      } else {
        waiting.has(child) == (old waiting).has(child) and held.get(child) == (old held).get(child)
      }
    }

    invariant waiting.size <= (old waiting).size

    if waiting.swap_remove(twin) { held[twin] = narrowest_width(fitted, twin) }
  }
}

// Fits again each line on which a held twin is too wide.
fn settle(edit fitted: List<Line>, held: Map<Sizing, Pixels>, gap: Pixels, width: Pixels) {
  proved require every line in fitted { is_sound(line, held, gap, width) }
  claim fitted.size == (old fitted).size
  claim every line in fitted { is_sound(line, held, gap, width) and is_settled(line, held) }
  claim every i, before in old fitted {
    fitted[i].children == before.children and if is_settled(before, held) { fitted[i] == before }
  }

  for edit line in fitted {
    if not is_settled(line, held) { line = refit(line, held, gap, width) }
  }
}

// Whether `line` is full, and has given this twin its share.
pub spec fn sets_width(line: Line, twin: Sizing) -> Bool {
  line.spare == 0 and line.children.has(twin) and has_own_share(line, twin)
}

// Fits each group of children on a line of its own.
pub fn fit_together(groups: [List<Sizing>], gap: Pixels, width: Pixels) -> List<Line> {
  claim terminates
  claim result.map(line => line.children) == groups
  claim every line in result { accounts_for(line, gap, width) and is_within_limits(line) }
  claim every a in result {
    every b in result { lines.twins_match(a, b) }
  }

  claim every line in result {
    line.overflow == max(needed_width(line.children, gap) - width, 0)
  }

  claim every line in result {
    every child in line.children {
      has_own_share(line, child)
        or (is_split(groups, child) and any other in result { sets_width(other, child) })
    }
  }

  var fitted = groups.map(group => fit(group, gap, width))
  var waiting = find_split(groups), held = Map<Sizing, Pixels>()
  while find_tightest(fitted, waiting) is some(at) {
    decreases waiting.size
    invariant fitted.size == groups.size and every i, line in fitted { line.children == groups[i] }
    invariant every line in fitted { is_sound(line, held, gap, width) and is_settled(line, held) }
    invariant every child: Sizing {
      is_split(groups, child) == (waiting.has(child) or held.has(child))
        and not (waiting.has(child) and held.has(child))
    }

    // A line that has set a twin's width has no more twins to hold, so it stays as it is.
    invariant every twin: Sizing {
      if held.has(twin) {
        any line in fitted { sets_width(line, twin) and not holds_back(line, waiting) }
      }
    }

    spec was_waiting = waiting
    spec was_held = held
    prove every twin: Sizing {
      if waiting.has(twin) { is_narrowest_on(fitted[at], twin, fitted) }
    } by {
      tightest_is_narrowest(fitted[at], fitted, waiting, twin)
    }

    hold(fitted, fitted[at], edit waiting, edit held)
    prove every line in fitted { is_sound(line, held, gap, width) }

    // Neither the tightest line nor one that was tightest before has to be fitted again.
    prove is_settled(fitted[at], held)
    prove every line in fitted {
      if line.spare == 0 and not holds_back(line, was_waiting) {
        is_settled(line, held) and not holds_back(line, waiting)
      }
    }

    prove not holds_back(fitted[at], waiting)
    prove every twin: Sizing {
      if held.has(twin) and not was_held.has(twin) { sets_width(fitted[at], twin) }
    }

    prove every twin: Sizing {
      if held.has(twin) {
        any line in fitted {
          sets_width(line, twin) and not holds_back(line, waiting) and is_settled(line, held)
        }
      }
    }

    settle(edit fitted, held, gap, width)
  }

  prove every a in 0..groups.size {
    every b in 0..groups.size {
      every child in groups[a] {
        if a != b and groups[b].has(child) { is_split(groups, child) }
      }
    }
  } by {
    two_lines_split(groups, child, a, b)
  }

  fitted
}
