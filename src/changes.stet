// Compares a layout's old and new measurements at one screen width.
part change_proofs

import ./layouts { MeasuredRow, NestedRow, Parent, Place }
import ./legacy { OldBox, OldRow }
import ./units { Pixels }

// How a row differs from the old module's. A child is given by its position there. Being hidden and
// wrapping are always shifts, so only a length is tested against the tolerance.
pub type Change = hidden(child: Size) | wrapped(child: Size, line: Size) | length(LengthChange)

// A length that's measured in a row.
pub type Quantity = width(child: Size) | x(child: Size) | screen_x(child: Size) | spare | overflow

// The old module rounds its lengths to two places.
pub type Hundredths = Decimal(2)

// A position on the screen is a sum, which floats could take just past the tolerance.
pub type OldLength = reported(F64) | summed(Hundredths)

pub data LengthChange { quantity: Quantity, before: OldLength, after: Int }

fn LengthChange.difference(self) -> F64 {
  match @before {
    :reported(length) => F64(@after) - length
    :summed(length) => F64(Hundredths(@after) - length)
  }
}

pub fn LengthChange.is_increase(self) -> Bool { @difference() > 0.0 }
pub fn LengthChange.size(self) -> F64 { @difference().abs() }

fn LengthChange.is_shift(self, tolerance: Pixels) -> Bool {
  match @before {
    :reported(_) => @size() > F64(tolerance)
    :summed(length) => (Hundredths(@after) - length).abs() > Hundredths(tolerance)
  }
}

// Where a child is on the screen. `is_noted` is whether it, or any child that holds it, is noted as
// wrapping or moving.
data ScreenPlace { before: Hundredths, after: Int, is_noted: Bool }

const screen_edge = ScreenPlace { before: 0, after: 0, is_noted: false }

data ComparedChild { shifts: List<Change>, on_screen: ScreenPlace }

fn compare_child(
  child: Size,
  box: OldBox,
  place: Place,
  holder: ScreenPlace,
  tolerance: Pixels,
) -> ComparedChild {
  claim is_compared(child, box, place, holder, tolerance, result.shifts, result.on_screen)
  claim every change in result.shifts {
    if change is :length(length) and length.quantity is :screen_x(_) {
      is_screen_shift(length, result.on_screen, tolerance)
    }
  }

  claim every change in result.shifts { child_of(change) == child and is_about(change, box, place) }

  old_x = Hundredths.from_float(box.x, :half_even) else panic("a row's total is far inside an Int")
  (before, after) = (holder.before + old_x, holder.after + place.x)
  width = LengthChange { quantity: :width(child), before: :reported(box.width), after: place.width }
  in_row = LengthChange { quantity: :x(child), before: :reported(box.x), after: place.x }
  on_screen = LengthChange { quantity: :screen_x(child), before: :summed(before), after }

  var shifts = List<Change>(), is_noted = holder.is_noted
  if width.is_shift(tolerance) { shifts.push(:length(width)) }
  if place.line > 0 {
    shifts.push(:wrapped(child, place.line))
    is_noted = true
  } else if in_row.is_shift(tolerance) {
    shifts.push(:length(in_row))
    is_noted = true
  }

  // What moves as a whole is noted once.
  if not is_noted and on_screen.is_shift(tolerance) {
    shifts.push(:length(on_screen))
    is_noted = true
  }

  ComparedChild { shifts, on_screen: ScreenPlace { before, after, is_noted } }
}

// Pairs a row's old spare room and overflow with the new ones.
fn room_changes(before: OldRow, after: MeasuredRow) -> [LengthChange; 2] {
  var spare = 0, overflow = 0
  for line in after.lines {
    (spare, overflow) = (max(spare, line.spare), max(overflow, line.overflow))
  }

  (old_spare, old_overflow) = (positive_part(before.left_over), positive_part(-before.left_over))
  [
    LengthChange { quantity: :spare, before: :reported(old_spare), after: spare },
    LengthChange { quantity: :overflow, before: :reported(old_overflow), after: overflow },
  ]
}

// This is never -0.0, which would be printed with its sign.
fn positive_part(length: F64) -> F64 {
  if length > 0.0 { length } else { 0.0 }
}

// A child has no place on the screen if it's hidden, or inside one that is.
data ComparedRow { shifts: List<Change>, on_screen: List<ScreenPlace?> }

fn compare_row(
  before: OldRow,
  after: MeasuredRow,
  holder: ScreenPlace,
  tolerance: Pixels,
) -> ComparedRow {
  require before.boxes.size == after.places.size
  claim result.on_screen.size == after.places.size == before.boxes.size
  claim every child, place in after.places {
    is_compared(
      child,
      before.boxes[child],
      place,
      holder,
      tolerance,
      result.shifts,
      result.on_screen[child],
    )
  }

  claim are_screen_shifts(result.shifts, result.on_screen, tolerance)
  claim are_about_own(result.shifts, before, after)
  claim every child, place in after.places {
    if place is none { hides(result.shifts, child) }
  }

  var shifts = List<Change>(), on_screen = List<ScreenPlace?>()
  for child, entry in after.places {
    invariant on_screen.size == child
    invariant every c in 0..child {
      is_compared(c, before.boxes[c], after.places[c], holder, tolerance, shifts, on_screen[c])
    }

    invariant every change in shifts {
      if child_of(change) is some(c) { c < child }
    }

    if entry is some(place) {
      compared = compare_child(child, before.boxes[child], place, holder, tolerance)
      shifts.extend(compared.shifts)
      on_screen.push(compared.on_screen)
    } else {
      shifts.push(:hidden(child))
      on_screen.push(none)
    }
  }

  for change in room_changes(before, after) {
    if change.is_shift(tolerance) { shifts.push(:length(change)) }
  }

  ComparedRow { shifts, on_screen }
}

// A layout's rows at one screen width, with the old and the new measurements of each.
pub data Snapshot { rows: [NestedRow], before: [OldRow], after: [MeasuredRow?] }

// Returns the changes that are shifts, for each row.
pub fn Snapshot.shifts(self, tolerance: Pixels) -> List<List<Change>> {
  require @before.size == @rows.size and @after.size == @rows.size
  claim result.size == @rows.size

  // Nobody is told that a layout doesn't shift when a child in it does, however deep that is.
  claim if result.all(found => found.is_empty()) { @is_all_steady(tolerance) }

  // What moves as a whole is noted once.
  claim @repeats_no_move(result)

  // A move on the screen has the child's two positions, which are more than the tolerance apart.
  claim every row, found in result { @has_screen_positions(row, found, tolerance) }

  // A child is compared with its own old measurements. One that's hidden is noted for just that.
  claim every row, found in result { @is_matched(row, found) }

  // Each row comes after the one that holds it, so its holder's place is already in `on_screen`.
  var found = List<List<Change>>(), on_screen = List<List<ScreenPlace?>>()
  for row, nested in @rows {
    invariant found.size == row and on_screen.size == row and @are_positions_summed(on_screen)

    // These carry the four claims above, in order, through the rows so far.
    invariant if found.all(shifts => shifts.is_empty()) { @are_steady(on_screen, tolerance) }
    invariant @are_moves_noted_once(found, on_screen)
    invariant every r, shifts in found { are_screen_shifts(shifts, on_screen[r], tolerance) }
    invariant every r, shifts in found { @is_matched(r, shifts) }

    holder: ScreenPlace? = match nested.parent {
      some(parent) => on_screen[parent.row][parent.child]
      none => screen_edge
    }

    compared = match (holder, @after[row]) {
      (some(place), some(after)) => compare_row(@before[row], after, place, tolerance)
      (none, none) => ComparedRow {
        shifts: [],
        on_screen: List.filled(@before[row].boxes.size, none),
      }
      else => panic("a row is measured exactly if the child that holds it is")
    }

    found.push(compared.shifts)
    on_screen.push(compared.on_screen)
  }

  found
}
