// Compares a layout's old and new measurements at one screen width.
import ./layouts { MeasuredRow, NestedRow, Parent, Place }
import ./legacy { OldBox, OldRow }
import ./units { Pixels }

// Something that's measured in a row. A child is given by its position there.
pub type Quantity =
  | hidden(child: Size)
  | line(child: Size)
  | width(child: Size)
  | x(child: Size)
  | screen_x(child: Size)
  | spare
  | overflow

// The old module rounds its lengths to two places.
pub type Hundredths = Decimal(2)

// A position on the screen is a sum, which floats could take just past the tolerance.
pub type OldLength = reported(F64) | summed(Hundredths)

pub data Change { quantity: Quantity, before: OldLength, after: Int }

fn Change.difference(self) -> F64 {
  match @before {
    :reported(length) => F64(@after) - length
    :summed(length) => F64(Hundredths(@after) - length)
  }
}

pub fn Change.is_increase(self) -> Bool { @difference() > 0.0 }
pub fn Change.size(self) -> F64 { @difference().abs() }

// Wrapping is a shift whatever the tolerance.
fn Change.is_shift(self, tolerance: Pixels) -> Bool {
  @quantity is :line(_) or match @before {
    :reported(_) => @size() > F64(tolerance)
    :summed(length) => (Hundredths(@after) - length).abs() > Hundredths(tolerance)
  }
}

// Where a child is on the screen. `is_noted` is whether it, or any child that holds it, is noted as
// wrapping or moving.
data ScreenPlace { before: Hundredths, after: Int, is_noted: Bool }

const screen_edge = ScreenPlace { before: 0, after: 0, is_noted: false }

data ComparedChild { shifts: List<Change>, on_screen: ScreenPlace }

fn compare_child(
  child: Size,
  box: OldBox,
  place: Place,
  holder: ScreenPlace,
  tolerance: Pixels,
) -> ComparedChild {
  claim is_compared(child, box, place, holder, tolerance, result.shifts, result.on_screen)
  claim every change in result.shifts {
    (if change.quantity is :line(c) | :x(c) | :screen_x(c) { c == child })
      and if change.quantity is :screen_x(_) {
        is_screen_shift(change, result.on_screen, tolerance)
      }
  }

  claim every change in result.shifts { child_of(change) == child and is_about(change, box, place) }

  width = Change { quantity: :width(child), before: :reported(box.width), after: place.width }
  in_row = if place.line == 0 {
    Change { quantity: :x(child), before: :reported(box.x), after: place.x }
  } else {
    Change { quantity: :line(child), before: :reported(0.0), after: place.line }
  }

  old_x = Hundredths.from_float(box.x, :half_even) else panic("a row's total is far inside an Int")
  (before, after) = (holder.before + old_x, holder.after + place.x)
  on_screen = Change { quantity: :screen_x(child), before: :summed(before), after }

  var shifts = List<Change>(), is_noted = holder.is_noted
  if width.is_shift(tolerance) { shifts.push(width) }
  if in_row.is_shift(tolerance) {
    shifts.push(in_row)
    is_noted = true
  }

  // What moves as a whole is noted once.
  if not is_noted and on_screen.is_shift(tolerance) {
    shifts.push(on_screen)
    is_noted = true
  }

  ComparedChild { shifts, on_screen: ScreenPlace { before, after, is_noted } }
}

// Being hidden is a shift whatever the tolerance.
fn hiding(child: Size) -> Change {
  Change { quantity: :hidden(child), before: :reported(0.0), after: 1 }
}

// Pairs a row's old spare room and overflow with the new ones.
fn room_changes(before: OldRow, after: MeasuredRow) -> [Change; 2] {
  var spare = 0, overflow = 0
  for line in after.lines {
    (spare, overflow) = (max(spare, line.spare), max(overflow, line.overflow))
  }

  (old_spare, old_overflow) = (positive_part(before.left_over), positive_part(-before.left_over))
  [
    Change { quantity: :spare, before: :reported(old_spare), after: spare },
    Change { quantity: :overflow, before: :reported(old_overflow), after: overflow },
  ]
}

// This is never -0.0, which would be printed with its sign.
fn positive_part(length: F64) -> F64 {
  if length > 0.0 { length } else { 0.0 }
}

// A child has no place on the screen if it's hidden, or inside one that is.
data ComparedRow { shifts: List<Change>, on_screen: List<ScreenPlace?> }

fn compare_row(
  before: OldRow,
  after: MeasuredRow,
  holder: ScreenPlace,
  tolerance: Pixels,
) -> ComparedRow {
  require before.boxes.size == after.places.size
  claim result.on_screen.size == after.places.size == before.boxes.size
  claim every child, place in after.places {
    is_compared(
      child,
      before.boxes[child],
      place,
      holder,
      tolerance,
      result.shifts,
      result.on_screen[child],
    )
  }

  claim every change in result.shifts {
    if change.quantity is :screen_x(child) {
      child < after.places.size and is_screen_shift(change, result.on_screen[child], tolerance)
    }
  }

  claim are_about_own(result.shifts, before, after)
  claim every child, place in after.places {
    if place is none { hides(result.shifts, child) }
  }

  var shifts = List<Change>(), on_screen = List<ScreenPlace?>()
  for child, entry in after.places {
    invariant on_screen.size == child
    invariant every c in 0..child {
      is_compared(c, before.boxes[c], after.places[c], holder, tolerance, shifts, on_screen[c])
    }

    invariant every change in shifts {
      if change.quantity is :line(c) | :x(c) | :screen_x(c) { c < child }
    }

    invariant every change in shifts {
      if change.quantity is :screen_x(c) { is_screen_shift(change, on_screen[c], tolerance) }
    }

    invariant are_about_own(shifts, before, after)

    if entry is some(place) {
      compared = compare_child(child, before.boxes[child], place, holder, tolerance)
      shifts.extend(compared.shifts)
      on_screen.push(compared.on_screen)
    } else {
      shifts.push(hiding(child))
      on_screen.push(none)
    }
  }

  shifts.append(room_changes(before, after).filter(change => change.is_shift(tolerance)))
  ComparedRow { shifts, on_screen }
}

// A layout's rows at one screen width, with the old and the new measurements of each.
pub data Snapshot { rows: [NestedRow], before: [OldRow], after: [MeasuredRow?] }

// Returns the changes that are shifts, for each row.
pub fn Snapshot.shifts(self, tolerance: Pixels) -> List<List<Change>> {
  require @before.size == @rows.size and @after.size == @rows.size
  claim result.size == @rows.size

  // Nobody is told that a layout doesn't shift when a child in it does, however deep that is.
  claim if result.all(found => found.is_empty()) { @is_all_steady(tolerance) }

  // What moves as a whole is noted once.
  claim every row, found in result {
    every child in 0..@before[row].boxes.size {
      if moves_on_screen(found, child) {
        not moves_in_row(found, child) and every outer: Parent {
          if @is_inside(row, outer) {
            outer.row < row and not has_move(result[outer.row], outer.child)
          }
        }
      }
    }
  }

  // A move on the screen has the child's two positions, which are more than the tolerance apart.
  claim every row, found in result {
    every change in found {
      if change.quantity is :screen_x(child) {
        change.before is :summed(before)
          and before.units == @old_screen_x(row, child)
          and change.after == @new_screen_x(row, child)
          and (100 * change.after - before.units).abs() > 100 * tolerance
      }
    }
  }

  // A child is compared with its own old measurements. One that's hidden is noted for just that.
  claim every row, found in result { @is_matched(row, found) }

  var found = List<List<Change>>(), on_screen = List<List<ScreenPlace?>>()
  for row, nested in @rows {
    invariant found.size == row and on_screen.size == row
    invariant every r, places in on_screen { places.size == @before[r].boxes.size }
    invariant every r, places in on_screen {
      every c, entry in places {
        if entry is some(place) {
          place.before.units == @old_screen_x(r, c) and place.after == @new_screen_x(r, c)
        }
      }
    }

    invariant if found.all(shifts => shifts.is_empty()) {
      every r, places in on_screen {
        @after[r]?.places.size == places.size
          and every c, place in places { is_unnoted(place) and @is_steady(r, c, tolerance) }
      }
    }

    invariant every r, places in on_screen {
      every c, place in places {
        (if has_move(found[r], c) { not is_unnoted(place) })
          and (if moves_on_screen(found[r], c) { not moves_in_row(found[r], c) })
          and if is_unnoted(place) or moves_on_screen(found[r], c) {
            every outer: Parent {
              if @is_inside(r, outer) {
                outer.row < r and not has_move(found[outer.row], outer.child)
              }
            }
          }
      }
    }

    invariant every r, shifts in found {
      every change in shifts {
        if change.quantity is :screen_x(c) {
          c < on_screen[r].size and is_screen_shift(change, on_screen[r][c], tolerance)
        }
      }
    }

    invariant every r, shifts in found { @is_matched(r, shifts) }

    holder: ScreenPlace? = match nested.parent {
      some(parent) => on_screen[parent.row][parent.child]
      none => screen_edge
    }

    compared = match (holder, @after[row]) {
      (some(place), some(after)) => compare_row(@before[row], after, place, tolerance)
      (none, none) => ComparedRow {
        shifts: [],
        on_screen: List.filled(@before[row].boxes.size, none),
      }
      else => panic("a row is measured exactly if the child that holds it is")
    }

    found.push(compared.shifts)
    on_screen.push(compared.on_screen)
  }

  found
}

pub spec fn Snapshot.is_all_steady(self, tolerance: Int) -> Bool {
  every row, entry in @after {
    entry is some(measured)
      and every child in 0..measured.places.size { @is_steady(row, child, tolerance) }
  }
}

// This is none for a child that's hidden, or inside one that is.
spec fn Snapshot.place(self, row: Int, child: Int) -> Place? {
  measured = try try @after.get(row)
  try measured.places.get(child)
}

// Whether a child is shown and keeps its line, and its width and its position on the screen are
// within the tolerance.
spec fn Snapshot.is_steady(self, row: Int, child: Int, tolerance: Int) -> Bool {
  box = @before.get(row)?.boxes.get(child) else return false
  place = @place(row, child) else return false
  place.line == 0
    and not (F64(place.width) - box.width).abs() > F64(tolerance)
    and (100 * @new_screen_x(row, child) - @old_screen_x(row, child)).abs() <= 100 * tolerance
}

// A row that isn't measured is inside a hidden child, and has no shifts.
spec fn Snapshot.is_matched(self, row: Int, found: [Change]) -> Bool {
  before = @before.get(row) else return false
  entry = @after.get(row) else return false
  after = entry else return found.size == 0
  are_about_own(found, before, after) and every child, place in after.places {
    if place is none { hides(found, child) }
  }
}

spec fn are_about_own(found: [Change], before: OldRow, after: MeasuredRow) -> Bool {
  every change in found {
    if child_of(change) is some(child) {
      child < before.boxes.size == after.places.size
        and is_about(change, before.boxes[child], after.places[child])
    }
  }
}

spec fn child_of(change: Change) -> Size? {
  match change.quantity {
    :hidden(child) | :line(child) | :width(child) | :x(child) | :screen_x(child) => child
    :spare | :overflow => none
  }
}

spec fn is_about(change: Change, box: OldBox, entry: Place?) -> Bool {
  place = entry else return change.quantity is :hidden(_)
  match change.quantity {
    :line(_) => change.after == place.line
    :width(_) => identical(change.before, :reported(box.width)) and change.after == place.width
    :x(_) => identical(change.before, :reported(box.x)) and change.after == place.x
    :screen_x(_) => true  // Its positions have a claim of their own.
    :hidden(_) | :spare | :overflow => false
  }
}

spec fn hides(found: [Change], child: Int) -> Bool {
  any change in found { change.quantity is :hidden(noted) and noted == child }
}

// A child's own `x` plus that of every child that holds it, in hundredths of a pixel.
spec fn Snapshot.old_screen_x(self, row: Int, child: Int) -> Int {
  decreases max(row, 0)

  box = @before.get(row)?.boxes.get(child) else return 0
  x = hundredths(box.x)
  if @holder(row) is some(holder) { x + @old_screen_x(holder.row, holder.child) } else { x }
}

// The same for the new measurements, in pixels.
spec fn Snapshot.new_screen_x(self, row: Int, child: Int) -> Int {
  decreases max(row, 0)

  x = @place(row, child)?.x else return 0
  if @holder(row) is some(holder) { x + @new_screen_x(holder.row, holder.child) } else { x }
}

// `Layout.measure` panics unless a holder comes before its row, so that test only ends recursions.
spec fn Snapshot.holder(self, row: Int) -> Parent? {
  parent = try (try @rows.get(row)).parent
  if parent.row < row { parent } else { none }
}

// Whether the child `outer` holds this row, at any depth.
spec fn Snapshot.is_inside(self, row: Int, outer: Parent) -> Bool {
  decreases max(row, 0)

  holder = @holder(row) else return false
  holder == outer or @is_inside(holder.row, outer)
}

spec fn moves_in_row(found: [Change], child: Int) -> Bool {
  any change in found {
    change.quantity is :line(moved) | :x(moved) and moved == child
  }
}

spec fn moves_on_screen(found: [Change], child: Int) -> Bool {
  any change in found { change.quantity is :screen_x(moved) and moved == child }
}

spec fn has_move(found: [Change], child: Int) -> Bool {
  moves_in_row(found, child) or moves_on_screen(found, child)
}

// An old length that doesn't convert makes the code panic, so the 0 never counts.
spec fn hundredths(length: F64) -> Int { Hundredths.from_float(length, :half_even)?.units else 0 }

spec fn is_unnoted(entry: ScreenPlace?) -> Bool { entry is some(place) and not place.is_noted }

spec fn is_screen_shift(change: Change, entry: ScreenPlace?, tolerance: Int) -> Bool {
  on_screen = entry else return false
  change.before == :summed(on_screen.before)
    and change.after == on_screen.after
    and (100 * on_screen.after - on_screen.before.units).abs() > 100 * tolerance
}

// What `compare_child` establishes, given the shifts that have been `found` in the child's row.
spec fn is_compared(
  child: Int,
  box: OldBox,
  in_row: Place?,
  holder: ScreenPlace,
  tolerance: Int,
  found: [Change],
  entry: ScreenPlace?,
) -> Bool {
  place = in_row else return entry is none and found.size > 0 and not has_move(found, child)
  on_screen = entry else return false
  on_screen.before.units == holder.before.units + hundredths(box.x)
    and on_screen.after == holder.after + place.x
    and on_screen.is_noted == (holder.is_noted or has_move(found, child))
    and (if moves_on_screen(found, child) {
      not holder.is_noted and not moves_in_row(found, child)
    })
    and (if not on_screen.is_noted {
      place.line == 0 and (100 * on_screen.after - on_screen.before.units).abs() <= 100 * tolerance
    })
    and (if found.size == 0 { not (F64(place.width) - box.width).abs() > F64(tolerance) })
}
