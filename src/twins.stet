// Twins are identically configured siblings. When wrapping puts them on different lines, this
// holds them all to the exact width that the tightest line gives them, and gives the room that it
// frees to their neighbors.
import ./exact_lines { ExactLine, stretch, stretch_all }
import ./fractions { Fraction }
import ./lines { Line, Sizing, accounts_for, fit, follows_rate, is_within_limits, needed_width }
import ./sharing { Pixels }

spec fn is_split(groups: [List<Sizing>], child: Sizing) -> Bool {
  groups.count(group => group.has(child)) > 1
}

// Whether each child on the line that's configured like this one has the width that the line's rate
// gives it, and leaves no room that it could take.
pub spec fn has_own_share(line: Line, like: Sizing) -> Bool {
  line.widths.size == line.children.size and every i, child in line.children {
    if child == like {
      child.smallest() <= line.widths[i] <= child.largest()
        and follows_rate(child, line.widths[i], line.rate)
        and (line.spare == 0 or line.widths[i] == child.largest())
    }
  }
}

// Whether `line` is full, and has given this twin its share.
pub spec fn sets_width(line: Line, twin: Sizing) -> Bool {
  line.spare == 0 and line.children.has(twin) and has_own_share(line, twin)
}

// A line whose widths may still change, and its position in the row.
data Pending { at: Size, line: ExactLine }

fn is_tighter(a: Pending, b: Pending) -> Bool { a.line.rate().is_below(b.line.rate()) }

// The children that are configured one way: how many are on pending lines, and the width that
// they're held to.
data Twins { pending: Int = 0, held: Fraction? = none }

fn find_twins(groups: [List<Sizing>]) -> Map<Sizing, Twins> {
  var twins = Map<Sizing, Twins>()
  for group in groups {
    for child in group { twins.get_or_insert(child, Twins {}).pending += 1 }
  }

  twins
}

// Whether each held twin on the line has the width that it's held to.
fn is_settled(line: ExactLine, twins: Map<Sizing, Twins>) -> Bool {
  for i, child in line.children {
    if line.held[i] is none and twins[child].held is some(held) and held.is_below(line.width(i)) {
      return false
    }
  }

  true
}

// Holds the twins of each child on the tightest line to that child's width, if the line is full. A
// width is dropped once no line needs it, since a long chain of them could fill gigabytes.
fn hold(tightest: ExactLine, edit twins: Map<Sizing, Twins>) {
  is_full = tightest.is_full()
  for i, child in tightest.children {
    edit others = twins[child]
    others.pending -= 1
    if others.pending == 0 {
      _ = twins.swap_remove(child)
    } else if is_full and others.held is none {
      others.held = tightest.width(i).simplified()
    }
  }
}

// Fits each group of children on a line of its own.
pub fn fit_together(groups: [List<Sizing>], gap: Pixels, width: Pixels) -> List<Line> {
  claim terminates
  claim result.map(line => line.children) == groups
  claim every line in result { accounts_for(line, gap, width) and is_within_limits(line) }
  claim every a in result {
    every b in result { lines.twins_match(a, b) }
  }

  claim every line in result {
    line.overflow == max(needed_width(line.children, gap) - width, 0)
  }

  claim every line in result {
    every child in line.children {
      has_own_share(line, child)
        or (is_split(groups, child) and any other in result { sets_width(other, child) })
    }
  }

  claim if groups is [group] { result == [fit(group, gap, width)] }

  if groups is [group] { return [fit(group, gap, width)] }

  var pending = Heap<Pending>(), twins = find_twins(groups)
  for at, group in groups {
    pending.push(Pending { at, line: stretch_all(group, gap, width) }, is_tighter)
  }

  // Holding a twin can only loosen its other lines. So a line needn't be fitted again until it
  // comes first, and if it's up to date by then, it really is the tightest.
  var fitted = List<Line?>.filled(groups.size, none)
  while pending.pop(is_tighter) is some(Pending { at, line }) {
    if is_settled(line, twins) {
      hold(line, edit twins)
      fitted[at] = lines.round(line)
    } else {
      held = line.children.map(child => twins[child].held)
      pending.push(Pending { at, line: stretch(line.children, held, gap, width) }, is_tighter)
    }
  }

  fitted.map(line => line else panic("a line was never fitted"))
}
