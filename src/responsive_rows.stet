// Works out the values that are in force for a row at one width.
import ./responsive_children { ResponsiveChild }
import ./rows { Row }
import ./sizings { Sizing }
import ./units { Pixels, max_number }

// Whose width the breakpoints of a row, and of its own children, go by.
pub type GoesBy = screen | row

pub data RowBreakpoint { from: Pixels, to: Pixels, gap: Pixels?, wraps: Bool? }

// A row as a kit has it, for all widths.
pub data ResponsiveRow {
  children: List<ResponsiveChild>,
  gap: Pixels = 0,
  wraps: Bool = true,
  goes_by: GoesBy = :screen,
  breakpoints: List<RowBreakpoint> = [],
  odd_pixels: Size? = none,  // the position of the child that takes them
}

pub fn ResponsiveRow.deciding_width(self, screen_width: Pixels, row_width: Pixels) -> Pixels {
  match @goes_by {
    :screen => screen_width
    :row => row_width
  }
}

// A child that's hidden is none.
pub data RowInForce { children: List<Sizing?>, gap: Pixels, wraps: Bool, odd_pixels: Size? }

// Where a child would be in a row that was written without the hidden ones.
pub spec fn position_among_shown(child: Size?, children: [Sizing?]) -> Size? {
  at = try child
  if children.get(at) is not some(some(_)) { return none }
  Size.of(children[..at].filter_map(sibling => sibling).size)
}

pub fn RowInForce.without_hidden(self) -> Row {
  claim result.odd_pixels == position_among_shown(@odd_pixels, @children)

  odd_pixels: Size? = if @odd_pixels is some(named) and @children[named] is not none {
    @children[..named].count(child => child is not none)
  } else {
    none
  }

  Row { children: @children.filter_map(child => child), gap: @gap, wraps: @wraps, odd_pixels }
}

pub fn ResponsiveRow.at(self, width: Pixels) -> RowInForce {
  spec covering = @breakpoints.filter(breakpoint => breakpoint.from <= width <= breakpoint.to)
  claim result.gap == (covering.filter_map(breakpoint => breakpoint.gap).last() else @gap)
  claim result.wraps == (covering.filter_map(breakpoint => breakpoint.wraps).last() else @wraps)
  claim result.children.size == @children.size and result.odd_pixels == @odd_pixels
  claim every i, child in @children { child.is_sized_at(width, result.children[i]) }

  var gap = @gap, wraps = @wraps
  for breakpoint in @breakpoints {
    if breakpoint.from <= width <= breakpoint.to {
      (gap, wraps) = (breakpoint.gap else gap, breakpoint.wraps else wraps)
    }
  }

  RowInForce {
    children: @children.map(child => child.at(width)),
    gap,
    wraps,
    odd_pixels: @odd_pixels,
  }
}
