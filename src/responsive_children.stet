// Works out the values that are in force for a child, and checks them at every width.
import json { Json }
import ./sizings { Sizing }
import ./units { Pixels, Weight, max_number }

// Unlike a Sizing's, these may contradict each other.
pub data ChildValues {
  min: Pixels = 0,
  basis: Pixels? = none,
  max: Pixels = max_number,
  grow: Weight = 1,
  shrink: Weight = 1,
  is_hidden: Bool = false,
}

pub table Fault | message: Str {
  min_above_max | "min is above max"
  basis_outside | "basis isn't between min and max"
}

pub spec fn ChildValues.is_consistent(self) -> Bool { @min <= (@basis else @min) <= @max }

fn ChildValues.fault(self) -> Fault? {
  claim (result is none) == @is_consistent()

  if @min > @max { return :min_above_max }
  if @min <= (@basis else @min) <= @max { none } else { :basis_outside }
}

pub data ChildBreakpoint {
  from: Pixels = 0,
  to: Pixels = max_number,
  min: Pixels? = none,
  basis: Pixels? = none,
  max: Pixels? = none,
  grow: Weight? = none,
  shrink: Weight? = none,
  hidden: Bool? = none,
} where from <= to, "from is above to"

pub ChildBreakpoint is Json { null_is_none = false }

fn ChildBreakpoint.covers(self, width: Pixels) -> Bool { @from <= width <= @to }

fn ChildValues.overridden_by(self, breakpoint: ChildBreakpoint) -> ChildValues {
  ChildValues {
    min: breakpoint.min else @min,
    basis: breakpoint.basis else @basis,
    max: breakpoint.max else @max,
    grow: breakpoint.grow else @grow,
    shrink: breakpoint.shrink else @shrink,
    is_hidden: breakpoint.hidden else @is_hidden,
  }
}

// Each field comes from the last breakpoint that covers the width and sets it, or else from `own`.
pub spec fn in_force(own: ChildValues, breakpoints: [ChildBreakpoint], width: Int) -> ChildValues {
  last = breakpoints.last() else return own
  earlier = in_force(own, breakpoints[..breakpoints.size - 1], width)
  if width < last.from or width > last.to { return earlier }
  ChildValues {
    min: last.min else earlier.min,
    basis: last.basis else earlier.basis,
    max: last.max else earlier.max,
    grow: last.grow else earlier.grow,
    shrink: last.shrink else earlier.shrink,
    is_hidden: last.hidden else earlier.is_hidden,
  }
}

fn values_at(own: ChildValues, breakpoints: [ChildBreakpoint], width: Pixels) -> ChildValues {
  claim result == in_force(own, breakpoints, width)

  var values = own
  for breakpoint in breakpoints {
    if breakpoint.covers(width) { values = values.overridden_by(breakpoint) }
  }

  values
}

spec fn agree(a: [ChildBreakpoint], b: [ChildBreakpoint], first: Int, last: Int) -> Bool {
  every own: ChildValues {
    every width in first..=last { in_force(own, a, width) == in_force(own, b, width) }
  }
}

// Returns breakpoints that give the same values from `first` to `last`. Neighbors that cover all of
// those widths are joined, so there are at most about two for each that starts or ends among them.
fn condense(breakpoints: [ChildBreakpoint], first: Pixels, last: Pixels) -> List<ChildBreakpoint> {
  claim agree(result, breakpoints, first, last)

  var kept = List<ChildBreakpoint>()
  for at, later in breakpoints {
    invariant agree(kept, breakpoints[..at], first, last)

    if later.to < first or later.from > last { continue }
    if edit kept.last() is some(earlier)
        and earlier.spans(first, last)
        and later.spans(first, last) {
      earlier = earlier.overridden_by(later)
    } else {
      kept.push(later)
    }
  }

  kept
}

fn ChildBreakpoint.spans(self, first: Pixels, last: Pixels) -> Bool {
  @covers(first) and @covers(last)
}

fn ChildBreakpoint.overridden_by(self, later: ChildBreakpoint) -> ChildBreakpoint {
  ChildBreakpoint {
    ..self,
    min: later.min else @min,
    basis: later.basis else @basis,
    max: later.max else @max,
    grow: later.grow else @grow,
    shrink: later.shrink else @shrink,
    hidden: later.hidden else @hidden,
  }
}

// `width` is the narrowest that has the fault, or none if it's in the child's own fields.
pub data Contradiction { fault: Fault, width: Pixels? }

pub spec fn is_consistent_in(
  own: ChildValues,
  breakpoints: [ChildBreakpoint],
  first: Int,
  last: Int,
) -> Bool {
  every width in first..=last { in_force(own, breakpoints, width).is_consistent() }
}

spec fn is_narrowest_fault(
  own: ChildValues,
  breakpoints: [ChildBreakpoint],
  first: Int,
  width: Int,
) -> Bool {
  first <= width
    and is_consistent_in(own, breakpoints, first, width - 1)
    and not in_force(own, breakpoints, width).is_consistent()
}

proof fn nothing_changes(own: ChildValues, breakpoints: [ChildBreakpoint], first: Int, last: Int) {
  require every breakpoint in breakpoints { breakpoint.from <= first and last <= breakpoint.to }
  claim every width in first..=last {
    in_force(own, breakpoints, width) == in_force(own, breakpoints, first)
  }

  if breakpoints.size > 0 {
    nothing_changes(own, breakpoints[..breakpoints.size - 1], first, last)
  }
}

// Halves the range until nothing changes inside it. Trying each breakpoint's ends in turn would
// take time in proportion to the square of their number.
fn check_widths(own: ChildValues, breakpoints: [ChildBreakpoint], first: Pixels, last: Pixels) {
  proved require first <= last
  decreases last - first
  claim if succeeds { is_consistent_in(own, breakpoints, first, last) }
  claim if fails Contradiction(found) {
    found.width is some(width)
      and width <= last
      and is_narrowest_fault(own, breakpoints, first, width)
  }

  kept = condense(breakpoints, first, last)
  if kept.all(breakpoint => breakpoint.spans(first, last)) {
    proof nothing_changes(own, kept, first, last)
    if values_at(own, kept, first).fault() is some(fault) {
      fail Contradiction { fault, width: first }
    }
  } else {
    middle = (first + last) / 2
    check_widths(own, kept, first, middle)
    check_widths(own, kept, middle + 1, last)
  }
}

// A child as a kit has it, for all widths.
pub type ResponsiveChild {
  pub readonly own: ChildValues,
  pub readonly breakpoints: List<ChildBreakpoint>,
}
  // The limits in force never contradict each other, at any width.
  claim every width: Pixels { in_force(@own, @breakpoints, width).is_consistent() }

pub fn ResponsiveChild.new(
  own: ChildValues,
  breakpoints: [ChildBreakpoint] = [],
) -> ResponsiveChild {
  claim if succeeds {
    result.own == own and result.breakpoints == breakpoints and own.is_consistent()
  }

  claim if fails Contradiction(found) {
    match found.width {
      some(width) => is_narrowest_fault(own, breakpoints, 0, width)
      none => not own.is_consistent()
    }
  }

  if own.fault() is some(fault) { fail Contradiction { fault, width: none } }
  check_widths(own, breakpoints, 0, max_number)
  ResponsiveChild { own, breakpoints }
}

pub spec fn ResponsiveChild.is_hidden_at(self, width: Int) -> Bool {
  in_force(@own, @breakpoints, width).is_hidden
}

pub spec fn ResponsiveChild.is_sized_at(self, width: Int, entry: Sizing?) -> Bool {
  values = in_force(@own, @breakpoints, width)
  sizing = entry else return values.is_hidden
  not values.is_hidden
    and (sizing.min, sizing.basis, sizing.max)
      == (values.min, values.basis else values.min, values.max)
    and (sizing.grow, sizing.shrink) == (values.grow, values.shrink)
}

// Returns none if the child is hidden.
pub fn ResponsiveChild.at(self, width: Pixels) -> Sizing? {
  claim @is_sized_at(width, result)

  ChildValues { min, basis, max, grow, shrink, is_hidden } = values_at(@own, @breakpoints, width)
  if is_hidden { return none }
  Sizing { min, basis: basis else min, max, grow, shrink }
}
