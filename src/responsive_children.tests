type Small = Int where 0 <= it <= 20

data Drawn { from: Small?, length: Small?, min: Small?, basis: Small?, max: Small? }

fn pixels(drawn: Small?, above: Small = 0) -> Pixels? { above + try drawn }

fn Drawn.breakpoint(self) -> ChildBreakpoint {
  from = @from else 0
  ChildBreakpoint {
    from,
    to: pixels(@length, above: from) else max_number,
    min: pixels(@min),
    basis: pixels(@basis, above: 10),
    max: pixels(@max, above: 15),
  }
}

fn contradiction(breakpoints: [ChildBreakpoint]) -> Contradiction? {
  _ = ResponsiveChild(ChildValues {}, breakpoints) catch e { return e }
  none
}

// Nothing that's drawn changes above 41 px.
fn by_trying_each_width(breakpoints: [ChildBreakpoint]) -> Contradiction? {
  for width in 0..=41 {
    covering = breakpoints.filter(b => b.from <= width <= b.to)
    low = covering.filter_map(b => b.min).last() else 0
    basis = covering.filter_map(b => b.basis).last() else low
    high = covering.filter_map(b => b.max).last() else 1_000_000_000
    if low > high { return Contradiction { fault: :min_above_max, width } }
    if basis < low or basis > high { return Contradiction { fault: :basis_outside, width } }
  }

  none
}

test "the narrowest contradiction is found, however breakpoints overlap" (slots: [Drawn?; 8]) {
  breakpoints = slots.filter_map(slot => slot?.breakpoint())
  expect contradiction(breakpoints) == by_trying_each_width(breakpoints)
}

test "a contradiction is found even if it's at only the first or the last width" {
  width: Pixels = each(0, 1, 999_999_999, 1_000_000_000)
  expect contradiction([ChildBreakpoint { from: width, to: width, min: 2, max: 1 }])
    == Contradiction { fault: :min_above_max, width }
}
