// Lays out a row, on as many lines as it needs.
import ./lines { Line, Sizing, accounts_for, is_within_limits, needed_width }
import ./sharing { Pixels }

pub data Row { children: List<Sizing>, gap: Pixels = 0, wraps: Bool = true }

// Puts as many children on each line as can shrink to fit there, and at least one.
fn Row.break_lines(self, width: Pixels) -> List<List<Sizing>> {
  claim result.size > 0 and result.flat_map(group => group) == @children
  claim every group in result {
    not @wraps or group.size == 1 or needed_width(group, @gap) <= width
  }

  claim if not @wraps or needed_width(@children, @gap) <= width { result.size == 1 }

  var groups = List<List<Sizing>>(), group = List<Sizing>(), next_x = 0
  for at, child in @children {
    invariant groups.flat_map(g => g) + group == @children[..at]
    invariant next_x == group.sum(c => c.smallest()) + @gap * group.size
    invariant not @wraps or group.size == 1 or needed_width(group, @gap) <= width
    invariant every g in groups { g.size == 1 or needed_width(g, @gap) <= width }
    invariant if groups.size > 0 { @wraps and needed_width(@children[..at], @gap) > width }

    if @wraps and not group.is_empty() and next_x + child.smallest() > width {
      groups.push(replace(edit group, []))
      next_x = 0
    }

    group.push(child)
    next_x += child.smallest() + @gap
  }

  groups.push(group)
  groups
}

pub fn Row.lay_out(self, width: Pixels) -> List<Line> {
  claim result.size > 0 and result.map(line => line.children).flat_map(group => group) == @children
  claim every line in result { accounts_for(line, @gap, width) and is_within_limits(line) }

  groups = @break_lines(width)
  fitted = groups.map(group => lines.fit(group, @gap, width))
  prove fitted.map(line => line.children) == groups
  fitted
}
