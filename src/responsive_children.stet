// Works out the values that are in force for a child, and checks them at every width.
import json { Json }
import ./lines { Sizing }
import ./sharing { Pixels, Weight, max_number }

// Unlike a Sizing's, these may contradict each other.
pub data ChildValues {
  min: Pixels = 0,
  basis: Pixels? = none,
  max: Pixels = max_number,
  grow: Weight = 1,
  shrink: Weight = 1,
  is_hidden: Bool = false,
}

pub table Fault | message: Str {
  min_above_max | "min is above max"
  basis_outside | "basis isn't between min and max"
}

fn ChildValues.fault(self) -> Fault? {
  claim (result is none) == (@min <= (@basis else @min) <= @max)

  if @min > @max { return :min_above_max }
  if @min <= (@basis else @min) <= @max { none } else { :basis_outside }
}

pub data ChildBreakpoint {
  from: Pixels = 0,
  to: Pixels = max_number,
  min: Pixels? = none,
  basis: Pixels? = none,
  max: Pixels? = none,
  grow: Weight? = none,
  shrink: Weight? = none,
  hidden: Bool? = none,
} where from <= to, "from is above to"

pub ChildBreakpoint is Json { null_is_none = false }

fn ChildBreakpoint.covers(self, width: Pixels) -> Bool { @from <= width <= @to }

fn ChildValues.overridden_by(self, breakpoint: ChildBreakpoint) -> ChildValues {
  ChildValues {
    min: breakpoint.min else @min,
    basis: breakpoint.basis else @basis,
    max: breakpoint.max else @max,
    grow: breakpoint.grow else @grow,
    shrink: breakpoint.shrink else @shrink,
    is_hidden: breakpoint.hidden else @is_hidden,
  }
}

fn values_at(own: ChildValues, breakpoints: [ChildBreakpoint], width: Pixels) -> ChildValues {
  var values = own
  for breakpoint in breakpoints {
    if breakpoint.covers(width) { values = values.overridden_by(breakpoint) }
  }

  values
}

// Returns breakpoints that give the same values from `first` to `last`. Neighbors that cover all of
// those widths are joined, so there are at most about two for each that starts or ends among them.
fn condense(breakpoints: [ChildBreakpoint], first: Pixels, last: Pixels) -> List<ChildBreakpoint> {
  var kept = List<ChildBreakpoint>()
  for later in breakpoints {
    if later.to < first or later.from > last { continue }
    if edit kept.last() is some(earlier)
        and earlier.spans(first, last)
        and later.spans(first, last) {
      earlier = earlier.overridden_by(later)
    } else {
      kept.push(later)
    }
  }

  kept
}

fn ChildBreakpoint.spans(self, first: Pixels, last: Pixels) -> Bool {
  @covers(first) and @covers(last)
}

fn ChildBreakpoint.overridden_by(self, later: ChildBreakpoint) -> ChildBreakpoint {
  ChildBreakpoint {
    ..self,
    min: later.min else @min,
    basis: later.basis else @basis,
    max: later.max else @max,
    grow: later.grow else @grow,
    shrink: later.shrink else @shrink,
    hidden: later.hidden else @hidden,
  }
}

// `width` is the narrowest that has the fault, or none if it's in the child's own fields.
pub data Contradiction { fault: Fault, width: Pixels? }

// Halves the range until nothing changes inside it. Trying each breakpoint's ends in turn would
// take time in proportion to the square of their number.
fn check_widths(own: ChildValues, breakpoints: [ChildBreakpoint], first: Pixels, last: Pixels) {
  kept = condense(breakpoints, first, last)
  if kept.all(breakpoint => breakpoint.spans(first, last)) {
    if values_at(own, kept, first).fault() is some(fault) {
      fail Contradiction { fault, width: first }
    }
  } else {
    middle = (first + last) / 2
    check_widths(own, kept, first, middle)
    check_widths(own, kept, middle + 1, last)
  }
}

// A child as a kit has it, for all widths.
pub type ResponsiveChild {
  pub readonly own: ChildValues,
  pub readonly breakpoints: List<ChildBreakpoint>,
}

pub fn ResponsiveChild.new(
  own: ChildValues,
  breakpoints: [ChildBreakpoint] = [],
) -> ResponsiveChild {
  if own.fault() is some(fault) { fail Contradiction { fault, width: none } }
  check_widths(own, breakpoints, 0, max_number)
  ResponsiveChild { own, breakpoints }
}

// Returns none if the child is hidden.
pub fn ResponsiveChild.at(self, width: Pixels) -> Sizing? {
  ChildValues { min, basis, max, grow, shrink, is_hidden } = values_at(@own, @breakpoints, width)
  if is_hidden { return none }
  Sizing { min, basis: basis else min, max, grow, shrink }
}
