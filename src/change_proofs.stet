// The terms that the claims and invariants in changes.stet are written in.
part of changes

pub spec fn Snapshot.is_all_steady(self, tolerance: Int) -> Bool {
  every row, entry in @after {
    entry is some(measured)
      and every child in 0..measured.places.size { @is_steady(row, child, tolerance) }
  }
}

// This is none for a child that's hidden, or inside one that is.
spec fn Snapshot.place(self, row: Int, child: Int) -> Place? {
  measured = try try @after.get(row)
  try measured.places.get(child)
}

// Whether a child is shown and keeps its line, and its width and its position on the screen are
// within the tolerance.
spec fn Snapshot.is_steady(self, row: Int, child: Int, tolerance: Int) -> Bool {
  box = @before.get(row)?.boxes.get(child) else return false
  place = @place(row, child) else return false
  place.line == 0
    and not (F64(place.width) - box.width).abs() > F64(tolerance)
    and (100 * @new_screen_x(row, child) - @old_screen_x(row, child)).abs() <= 100 * tolerance
}

// A row that isn't measured is inside a hidden child, and has no shifts.
spec fn Snapshot.is_matched(self, row: Int, found: [Change]) -> Bool {
  before = @before.get(row) else return false
  entry = @after.get(row) else return false
  after = entry else return found.size == 0
  are_about_own(found, before, after) and every child, place in after.places {
    if place is none { hides(found, child) }
  }
}

spec fn are_about_own(found: [Change], before: OldRow, after: MeasuredRow) -> Bool {
  every change in found {
    if child_of(change) is some(child) {
      child < before.boxes.size == after.places.size
        and is_about(change, before.boxes[child], after.places[child])
    }
  }
}

spec fn child_of(change: Change) -> Size? {
  match change {
    :hidden(child) | :wrapped(child, _) => child
    :length(length) => match length.quantity {
      :width(child) | :x(child) | :screen_x(child) => child
      :spare | :overflow => none
    }
  }
}

spec fn is_about(change: Change, box: OldBox, entry: Place?) -> Bool {
  place = entry else return change is :hidden(_)
  match change {
    :hidden(_) => false
    :wrapped(_, line) => line == place.line
    :length(LengthChange { quantity, before, after }) => match quantity {
      :width(_) => identical(before, :reported(box.width)) and after == place.width
      :x(_) => identical(before, :reported(box.x)) and after == place.x
      :screen_x(_) => true  // Its positions have a claim of their own.
      :spare | :overflow => false
    }
  }
}

spec fn hides(found: [Change], child: Int) -> Bool {
  any change in found { change is :hidden(noted) and noted == child }
}

// A child's own `x` plus that of every child that holds it, in hundredths of a pixel.
spec fn Snapshot.old_screen_x(self, row: Int, child: Int) -> Int {
  decreases max(row, 0)

  box = @before.get(row)?.boxes.get(child) else return 0
  x = hundredths(box.x)
  if @holder(row) is some(holder) { x + @old_screen_x(holder.row, holder.child) } else { x }
}

// The same for the new measurements, in pixels.
spec fn Snapshot.new_screen_x(self, row: Int, child: Int) -> Int {
  decreases max(row, 0)

  x = @place(row, child)?.x else return 0
  if @holder(row) is some(holder) { x + @new_screen_x(holder.row, holder.child) } else { x }
}

// `Layout.measure` panics unless a holder comes before its row, so that test only ends recursions.
spec fn Snapshot.holder(self, row: Int) -> Parent? {
  parent = try (try @rows.get(row)).parent
  if parent.row < row { parent } else { none }
}

// Whether the child `outer` holds this row, at any depth.
spec fn Snapshot.is_inside(self, row: Int, outer: Parent) -> Bool {
  decreases max(row, 0)

  holder = @holder(row) else return false
  holder == outer or @is_inside(holder.row, outer)
}

spec fn moves_in_row(found: [Change], child: Int) -> Bool {
  any change in found {
    change is :wrapped(moved, _) | :length(LengthChange { quantity: :x(moved), .. })
      and moved == child
  }
}

spec fn moves_on_screen(found: [Change], child: Int) -> Bool {
  any change in found {
    change is :length(LengthChange { quantity: :screen_x(moved), .. }) and moved == child
  }
}

spec fn has_move(found: [Change], child: Int) -> Bool {
  moves_in_row(found, child) or moves_on_screen(found, child)
}

spec fn Snapshot.no_holder_moves(self, row: Int, found: [List<Change>]) -> Bool {
  every outer: Parent {
    if @is_inside(row, outer) {
      outer.row < row < found.size and not has_move(found[outer.row], outer.child)
    }
  }
}

// Whether a child only moves on the screen if neither it nor any that holds it has another move.
spec fn Snapshot.repeats_no_move(self, found: [List<Change>]) -> Bool {
  found.size == @before.size and every row, shifts in found {
    every child in 0..@before[row].boxes.size {
      if moves_on_screen(shifts, child) {
        not moves_in_row(shifts, child) and @no_holder_moves(row, found)
      }
    }
  }
}

spec fn Snapshot.has_screen_positions(self, row: Int, found: [Change], tolerance: Int) -> Bool {
  every change in found {
    if change is :length(length) and length.quantity is :screen_x(child) {
      length.before is :summed(before)
        and before.units == @old_screen_x(row, child)
        and length.after == @new_screen_x(row, child)
        and (100 * length.after - before.units).abs() > 100 * tolerance
    }
  }
}

// An old length that doesn't convert makes the code panic, so the 0 never counts.
spec fn hundredths(length: F64) -> Int { Hundredths.from_float(length, :half_even)?.units else 0 }

spec fn is_unnoted(entry: ScreenPlace?) -> Bool { entry is some(place) and not place.is_noted }

spec fn is_screen_shift(change: LengthChange, entry: ScreenPlace?, tolerance: Int) -> Bool {
  on_screen = entry else return false
  change.before == :summed(on_screen.before)
    and change.after == on_screen.after
    and (100 * on_screen.after - on_screen.before.units).abs() > 100 * tolerance
}

spec fn are_screen_shifts(found: [Change], places: [ScreenPlace?], tolerance: Int) -> Bool {
  every change in found {
    if change is :length(length) and length.quantity is :screen_x(child) {
      child < places.size and is_screen_shift(length, places[child], tolerance)
    }
  }
}

// What `compare_child` establishes, given the shifts that have been `found` in the child's row.
spec fn is_compared(
  child: Int,
  box: OldBox,
  in_row: Place?,
  holder: ScreenPlace,
  tolerance: Int,
  found: [Change],
  entry: ScreenPlace?,
) -> Bool {
  place = in_row else return entry is none and found.size > 0 and not has_move(found, child)
  on_screen = entry else return false
  on_screen.before.units == holder.before.units + hundredths(box.x)
    and on_screen.after == holder.after + place.x
    and on_screen.is_noted == (holder.is_noted or has_move(found, child))
    and (if moves_on_screen(found, child) {
      not holder.is_noted and not moves_in_row(found, child)
    })
    and (if not on_screen.is_noted {
      place.line == 0 and (100 * on_screen.after - on_screen.before.units).abs() <= 100 * tolerance
    })
    and (if found.size == 0 { not (F64(place.width) - box.width).abs() > F64(tolerance) })
}

// The rest are the invariants of `Snapshot.shifts`, about the rows that it has compared so far.

// Whether each child's place on the screen is its own `x` plus that of every child that holds it.
spec fn Snapshot.are_positions_summed(self, on_screen: [List<ScreenPlace?>]) -> Bool {
  every r, places in on_screen {
    @before.get(r)?.boxes.size == places.size and every c, entry in places {
      if entry is some(place) {
        place.before.units == @old_screen_x(r, c) and place.after == @new_screen_x(r, c)
      }
    }
  }
}

spec fn Snapshot.are_steady(self, on_screen: [List<ScreenPlace?>], tolerance: Int) -> Bool {
  every r, places in on_screen {
    @after.get(r) is some(some(measured))
      and measured.places.size == places.size
      and every c, place in places { is_unnoted(place) and @is_steady(r, c, tolerance) }
  }
}

// `is_noted` is set for a child that has a move and for all that's inside it, so none of those gets
// another on the screen.
spec fn Snapshot.are_moves_noted_once(
  self,
  found: [List<Change>],
  on_screen: [List<ScreenPlace?>],
) -> Bool {
  found.size == on_screen.size and every r, places in on_screen {
    every c, place in places {
      (if has_move(found[r], c) { not is_unnoted(place) })
        and (if moves_on_screen(found[r], c) { not moves_in_row(found[r], c) })
        and if is_unnoted(place) or moves_on_screen(found[r], c) { @no_holder_moves(r, found) }
    }
  }
}
