// Lays out a row, on as many lines as it needs.
import ./exact_lines
import ./lines { Line, accounts_for, is_within_limits, needed_width, twins_match }
import ./odd_pixels { changes_little, is_gathered }
import ./rates { weight_at }
import ./sizings { Sizing }
import ./twins { has_own_share, sets_width }
import ./units { Pixels }

pub data Row {
  children: List<Sizing>,
  gap: Pixels = 0,
  wraps: Bool = true,
  odd_pixels: Size? = none,  // the position of the child that takes them
}

// Whether the line `group` can't also hold the first child of the next line.
spec fn is_filled(group: [Sizing], next: [Sizing], gap: Int, width: Int) -> Bool {
  group.size > 0 and next.size > 0 and needed_width(group, gap) + gap + next[0].smallest() > width
}

// Puts as many children on each line as can shrink to fit there, and at least one.
fn break_lines(children: [Sizing], gap: Pixels, wraps: Bool, width: Pixels) -> List<List<Sizing>> {
  claim result.size > 0 and result.flat_map(group => group) == children
  claim every group in result {
    not wraps or group.size == 1 or needed_width(group, gap) <= width
  }

  claim if not wraps or needed_width(children, gap) <= width { result.size == 1 }
  claim every i in 1..result.size { is_filled(result[i - 1], result[i], gap, width) }

  var groups = List<List<Sizing>>(), group = List<Sizing>(), next_x = 0
  for at, child in children {
    invariant groups.flat_map(g => g) + group == children[..at]
    invariant next_x == group.sum(c => c.smallest()) + gap * group.size
    invariant if groups.size > 0 { wraps and needed_width(children[..at], gap) > width }

    if wraps and not group.is_empty() and next_x + child.smallest() > width {
      groups.push(replace(edit group, []))
      next_x = 0
    }

    group.push(child)
    next_x += child.smallest() + gap
  }

  groups.push(group)
  groups
}

// Returns the row's lines from the top down. Twins are identically configured siblings.
pub fn Row.lay_out(self, width: Pixels) -> List<Line> {
  // On each line, the children, the gaps and the spare room or overflow account for the width.
  claim every line in result { accounts_for(line, @gap, width) }

  // No child is below its minimum or above its maximum.
  claim every line in result {
    line.widths.size == line.children.size
      and every i, child in line.children { child.min <= line.widths[i] <= child.max }
  }

  // Twins differ by at most a pixel, even on different lines.
  claim every a in result {
    every b in result { twins_match(a, b) }
  }

  // A child only leaves room that it could take if it has a twin on a full line.
  claim every line in result {
    every i, child in line.children {
      if line.spare > 0 and line.widths[i] < if child.grow > 0 { child.max } else { child.basis } {
        any other in result { other.spare == 0 and other.children.has(child) }
      }
    }
  }

  // A line overflows by just what can't be shrunk away, and only if it can't wrap instead.
  claim every line in result {
    line.overflow == max(needed_width(line.children, @gap) - width, 0)
      and if line.overflow > 0 and @wraps { line.children.size == 1 }
  }

  // On a line that overflows, each child that can shrink is at its minimum.
  claim every line in result {
    every i, child in line.children {
      if line.overflow > 0 and child.shrink > 0 { line.widths[i] == child.min }
    }
  }

  // A row stays on one line if it may not wrap, or if it can shrink to fit.
  claim if not @wraps or needed_width(@children, @gap) <= width { result.size == 1 }

  // Each line holds as many children as fit.
  claim every i in 1..result.size {
    is_filled(result[i - 1].children, result[i].children, @gap, width)
  }

  // Wrapping never loses, repeats or reorders a child.
  claim result.map(line => line.children).flat_map(group => group) == @children

  // Each child has its share by weight, to within a pixel, unless it matches a twin on another line
  // or is configured like the child that takes the odd pixels.
  claim every line in result {
    every child in line.children {
      has_own_share(line, child)
        or (result.count(other => other.children.has(child)) > 1
          and any other in result { sets_width(other, child) })
        or (result.size == 1 and @odd_pixels is some(named) and @children.get(named) == child)
    }
  }

  // On one line, the named child takes as many odd pixels as it can, and the others have their
  // shares.
  claim if @odd_pixels is some(named) and result.size == 1 { is_gathered(result[0], named) }

  // Naming a child never changes the line breaks, and changes nothing in a row that has wrapped.
  spec broken = break_lines(@children, @gap, @wraps, width)
  claim result.map(line => line.children) == broken
  claim if @odd_pixels is none or result.size > 1 {
    result == twins.fit_together(broken, @gap, width)
  }

  // On one line, it keeps the spare room and overflow, and changes no other child by more than a
  // pixel. It changes nothing if the named child has no weight in the line's direction.
  claim if result is [line] {
    spread = lines.round(exact_lines.stretch_all(line.children, @gap, width))
    if @odd_pixels is some(named) {
      changes_little(spread, line, named)
        and if @children.get(named) is some(child) and weight_at(child, line.exact.rate) == 0 {
          line == spread
        }
    } else {
      line == spread
    }
  }

  // A wrapped row's widths are rounded once from exact ones, in which twins are equal.
  claim if result.size > 1 {
    every line in result {
      lines.is_rounded(line)
        and every other in result { twins.twins_are_equal(line.exact, other.exact) }
    }
  }

  // The rate that the claims above use for a row on one line is its exact one.
  claim if result is [line] {
    line.exact == exact_lines.stretch_all(line.children, @gap, width)
  }

  // Sharing out room again and again always comes to an end.
  claim terminates

  groups = break_lines(@children, @gap, @wraps, width)
  if @odd_pixels is some(named) and groups is [group] {
    // Gathering needs the line's rate, which a rounded line doesn't keep.
    exact = exact_lines.stretch_all(group, @gap, width)
    rounded = lines.round(exact)
    proof lines.unheld_children_have_shares(rounded)
    return [odd_pixels.gather(rounded, exact.rate, named)]
  }

  twins.fit_together(groups, @gap, width)
}
