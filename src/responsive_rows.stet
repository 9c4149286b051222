// Works out the values that are in force for a row at one width.
import ./responsive_children { ResponsiveChild }
import ./rows { Row }
import ./sharing { Pixels, max_number }

// Whose width the breakpoints of a row, and of its own children, go by.
pub type GoesBy = screen | row

pub data RowBreakpoint { from: Pixels, to: Pixels, gap: Pixels?, wraps: Bool? }

// A row as a kit has it, for all widths.
pub data ResponsiveRow {
  children: List<ResponsiveChild>,
  gap: Pixels = 0,
  wraps: Bool = true,
  goes_by: GoesBy = :screen,
  breakpoints: List<RowBreakpoint> = [],
}

pub fn ResponsiveRow.deciding_width(self, screen_width: Pixels, row_width: Pixels) -> Pixels {
  match @goes_by {
    :screen => screen_width
    :row => row_width
  }
}

// The row as if it had been written with the values in force.
pub fn ResponsiveRow.at(self, width: Pixels) -> Row {
  var gap = @gap, wraps = @wraps
  for breakpoint in @breakpoints {
    if breakpoint.from <= width <= breakpoint.to {
      (gap, wraps) = (breakpoint.gap else gap, breakpoint.wraps else wraps)
    }
  }

  Row { children: @children.map(child => child.at(width)), gap, wraps }
}
