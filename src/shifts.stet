// Finds the screen widths at which the new measurements differ from the old module's.
import ./changes { Change, Quantity, Snapshot }
import ./layouts { Layout, NestedRow }
import ./legacy { OldKit }
import ./units { Pixels }
import ./width_sets { WidthSet }

// The changes in a row that have the same topic make one note.
type Topic = hidden(child: Size) | wrapped(child: Size) | length(Quantity, is_increase: Bool)

fn topic(change: Change) -> Topic {
  match change {
    :hidden(child) => :hidden(child)
    :wrapped(child, _) => :wrapped(child)
    :length(length) => :length(length.quantity, length.is_increase())
  }
}

// One topic's changes, over all the screen widths that were compared.
pub data Shift { screen_widths: WidthSet, largest: Change, largest_at: Pixels }

fn Shift.add(edit self, change: Change, screen_width: Pixels) {
  @screen_widths.add(screen_width)
  is_larger = match change {
    :hidden(_) => false
    :wrapped(_, line) => @largest is :wrapped(_, latest) and line > latest
    :length(length) => @largest is :length(most) and length.size() > most.size()
  }

  if is_larger { (@largest, @largest_at) = (change, screen_width) }
}

pub data RowShifts { nested: NestedRow, shifts: List<Shift> }

// `rows` has only the rows that shift, and `screen_widths` is where any of them does.
pub data Comparison {
  name: Text,
  is_component: Bool,
  screen_widths: WidthSet,
  rows: List<RowShifts>,
}

pub data Sweep { from: Pixels, to: Pixels, tolerance: Pixels }

pub fn compare(layout: Layout, old_kit: OldKit, sweep: Sweep) -> Comparison {
  // At a screen width that isn't listed, no child wraps, and each one's width and position on the
  // screen are within the tolerance of those that the old module returned.
  claim if succeeds {
    every width in sweep.from..=sweep.to {
      result.screen_widths.has(width)
        or any OldKit.measure(_, name, asked) returned before {
          name == layout.name
            and asked == width
            and Snapshot { rows: layout.rows, before, after: layout.measure(width) }.is_all_steady(
              sweep.tolerance
            )
        }
    }
  }

  // Nobody is told that a layout doesn't shift where the kit hides a child in it.
  claim if succeeds {
    every width in sweep.from..=sweep.to {
      result.screen_widths.has(width) or layout.hides_nothing(layout.measure(width), width)
    }
  }

  var screen_widths = WidthSet()
  var by_row = layout.rows.map(_ => Map<Topic, Shift>())
  paths = layout.rows.map(nested => nested.path)

  for screen_width in sweep.from..=sweep.to {
    before = old_kit.measure(layout.name, screen_width)
    if before.map(row => row.path) != paths { panic("the old module found different rows") }

    after = layout.measure(screen_width)
    found = Snapshot { rows: layout.rows, before, after }.shifts(sweep.tolerance)
    if not found.all(row => row.is_empty()) { screen_widths.add(screen_width) }
    for index, row in found {
      for change in row {
        first = Shift { screen_widths: WidthSet(), largest: change, largest_at: screen_width }
        by_row[index].get_or_insert(topic(change), first).add(change, screen_width)
      }
    }
  }

  var rows = List<RowShifts>()
  for index, nested in layout.rows {
    if by_row[index].is_empty() { continue }
    rows.push(RowShifts { nested, shifts: by_row[index].values() })
  }

  Comparison { name: layout.name, is_component: layout.is_component, screen_widths, rows }
}
