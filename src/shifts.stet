// Finds the screen widths at which the new measurements differ from the old module's.
import ./layouts { Layout, MeasuredRow, NestedRow, Parent }
import ./legacy { OldKit, OldRow }
import ./sharing { Pixels }
import ./width_sets { WidthSet }

// Something that's measured in a row. A child is given by its position there.
pub type Quantity = line(child: Size) | width(child: Size) | x(child: Size) | spare | overflow

// The old module rounds its lengths to two places.
type Hundredths = Decimal(2)

pub data Change { quantity: Quantity, before: F64, after: Int }

pub fn Change.is_increase(self) -> Bool { F64(@after) > @before }
fn Change.size(self) -> F64 { (F64(@after) - @before).abs() }

// Wrapping is a shift whatever the tolerance.
fn Change.is_shift(self, tolerance: Pixels) -> Bool {
  @quantity is :line(_) or @size() > F64(tolerance)
}

// One quantity's changes in one direction, over all the screen widths that were compared.
pub data Shift { screen_widths: WidthSet, largest: Change, largest_at: Pixels }

fn Shift.add(edit self, change: Change, screen_width: Pixels) {
  @screen_widths.add(screen_width)
  if change.size() > @largest.size() { (@largest, @largest_at) = (change, screen_width) }
}

pub data RowShifts { nested: NestedRow, shifts: List<Shift> }

// `rows` has only the rows that shift, and `screen_widths` is where any of them does.
pub data Comparison {
  name: Text,
  is_component: Bool,
  screen_widths: WidthSet,
  rows: List<RowShifts>,
}

pub data Sweep { from: Pixels, to: Pixels, tolerance: Pixels }

// Pairs each old measurement of a row with the new one.
fn changes(before: OldRow, after: MeasuredRow) -> List<Change> {
  require before.boxes.size == after.places.size

  var found = List<Change>()
  for child, place in after.places {
    box = before.boxes[child]
    found.push(Change { quantity: :width(child), before: box.width, after: place.width })
    found.push(
      if place.line == 0 {
        Change { quantity: :x(child), before: box.x, after: place.x }
      } else {
        Change { quantity: :line(child), before: 0.0, after: place.line }
      }
    )
  }

  var spare = 0, overflow = 0
  for line in after.lines {
    (spare, overflow) = (max(spare, line.spare), max(overflow, line.overflow))
  }

  found.push(Change { quantity: :spare, before: positive_part(before.left_over), after: spare })
  found.push(Change {
    quantity: :overflow,
    before: positive_part(-before.left_over),
    after: overflow,
  })

  found
}

// This is never -0.0, which would be printed with its sign.
fn positive_part(length: F64) -> F64 {
  if length > 0.0 { length } else { 0.0 }
}

// Whether a child keeps its line, and its width and its position on the screen are within the
// tolerance.
spec fn Snapshot.is_steady(self, row: Int, child: Int, tolerance: Int) -> Bool {
  box = @before.get(row)?.boxes.get(child) else return false
  place = @after.get(row)?.places.get(child) else return false
  place.line == 0
    and not (F64(place.width) - box.width).abs() > F64(tolerance)
    and (100 * @new_screen_x(row, child) - @old_screen_x(row, child)).abs() <= 100 * tolerance
}

// A child's own `x` plus that of every child that holds it, in hundredths of a pixel.
spec fn Snapshot.old_screen_x(self, row: Int, child: Int) -> Int {
  box = @before.get(row)?.boxes.get(child) else return 0
  x = Hundredths.from_float(box.x, :half_even)?.units else 0
  if @holder(row) is some(holder) { x + @old_screen_x(holder.row, holder.child) } else { x }
}

// The same for the new measurements, in pixels.
spec fn Snapshot.new_screen_x(self, row: Int, child: Int) -> Int {
  x = @after.get(row)?.places.get(child)?.x else return 0
  if @holder(row) is some(holder) { x + @new_screen_x(holder.row, holder.child) } else { x }
}

spec fn Snapshot.holder(self, row: Int) -> Parent? {
  parent = try (try @rows.get(row)).parent
  if parent.row < row { parent } else { none }
}

// A layout's rows at one screen width, with the old and the new measurements of each.
data Snapshot { rows: [NestedRow], before: [OldRow], after: [MeasuredRow] }

// Returns the changes that are shifts, for each row.
fn Snapshot.shifts(self, tolerance: Pixels) -> List<List<Change>> {
  require @before.size == @rows.size and @after.size == @rows.size
  claim result.size == @rows.size

  // Nobody is told that a layout doesn't shift when a child in it does, however deep that is.
  claim if result.all(found => found.is_empty()) {
    every row, measured in @after {
      every child in 0..measured.places.size { @is_steady(row, child, tolerance) }
    }
  }

  var found = List<List<Change>>()
  for row, measured in @after {
    found.push(changes(@before[row], measured).filter(change => change.is_shift(tolerance)))
  }

  found
}

pub fn compare(layout: Layout, old_kit: OldKit, sweep: Sweep) -> Comparison {
  var screen_widths = WidthSet()
  var by_row = layout.rows.map(_ => Map<(Quantity, Bool), Shift>())
  paths = layout.rows.map(nested => nested.path)

  for screen_width in sweep.from..=sweep.to {
    before = old_kit.measure(layout.name, screen_width)
    if before.map(row => row.path) != paths { panic("the old module found different rows") }

    after = layout.measure(screen_width)
    for index, found in Snapshot { rows: layout.rows, before, after }.shifts(sweep.tolerance) {
      for change in found {
        first = Shift { screen_widths: WidthSet(), largest: change, largest_at: screen_width }
        by_row[index].get_or_insert((change.quantity, change.is_increase()), first)
          .add(change, screen_width)
        screen_widths.add(screen_width)
      }
    }
  }

  var rows = List<RowShifts>()
  for index, nested in layout.rows {
    if by_row[index].is_empty() { continue }
    rows.push(RowShifts { nested, shifts: by_row[index].values() })
  }

  Comparison { name: layout.name, is_component: layout.is_component, screen_widths, rows }
}
