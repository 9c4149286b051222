// Writes the change notes, in Markdown.
import ./changes { Change, LengthChange, Quantity }
import ./shifts { Comparison, RowShifts, Shift, Sweep }

fn pixels_changed(change: LengthChange) -> Text {
  before = match change.before {
    :reported(length) => length.to_fixed(2)
    :summed(length) => length.text()
  }

  "{before.without_trailing_zeros()} → {change.after} px"
}

table what_happens(quantity: Quantity, is_increase: Bool) -> Str {
  :width(_)    | true  => "is wider"
  :width(_)    | false => "is narrower"
  :x(_)        | true  => "moves right"
  :x(_)        | false => "moves left"
  :screen_x(_) | true  => "moves right on the screen"
  :screen_x(_) | false => "moves left on the screen"
  :spare       | true  => "has more spare room"
  :spare       | false => "has less spare room"
  :overflow    | true  => "overflows more"
  :overflow    | false => "overflows less"
}

fn child_name(row: RowShifts, child: Size) -> Text { "`{row.nested.child_names[child]}`" }

fn subject(row: RowShifts, quantity: Quantity) -> Text {
  match quantity {
    :width(child) | :x(child) | :screen_x(child) => child_name(row, child)
    :spare | :overflow => "The row"
  }
}

fn shift_note(row: RowShifts, shift: Shift) -> Text {
  Shift { screen_widths, largest, largest_at } = shift
  match largest {
    :hidden(child) => "- {child_name(row, child)} is hidden at {screen_widths}."
    :wrapped(child, line) => {
      most = "most at {largest_at}: line {line + 1}"
      "- {child_name(row, child)} wraps to a later line at {screen_widths} ({most})."
    }
    :length(change) => {
      happens = what_happens(change.quantity, change.is_increase())
      most = "most at {largest_at}: {pixels_changed(change)}"
      "- {subject(row, change.quantity)} {happens} at {screen_widths} ({most})."
    }
  }
}

// Notes go child by child, and end with those on the row itself.
fn reading_order(change: Change) -> (Int, Int) {
  match change {
    :hidden(child) => (child, 0)
    :wrapped(child, _) => (child, 1)
    :length(length) => match length.quantity {
      :width(child) => (child, 2)
      :x(child) => (child, 3)
      :screen_x(child) => (child, 4)
      :spare => (Int.max_value(), 0)
      :overflow => (Int.max_value(), 1)
    }
  }
}

fn row_notes(row: RowShifts) -> Text {
  ordered = row.shifts.sorted_by(shift => reading_order(shift.largest))
  notes = ordered.map(shift => shift_note(row, shift)).join("\n")
  "### In `{row.nested.path}`\n\n{notes}"
}

fn title(comparison: Comparison) -> Text {
  kind = if comparison.is_component { "Component" } else { "Layout" }
  "{kind} `{comparison.name}`"
}

fn summary(comparison: Comparison) -> Text {
  if comparison.screen_widths.is_empty() { return "- {title(comparison)} doesn't shift." }
  "- {title(comparison)} shifts at {comparison.screen_widths}."
}

// Begins with where each layout shifts. Then each row's notes go under the component that defines
// it, wherever that's used.
pub fn write(comparisons: [Comparison], sweep: Sweep) -> Text {
  var by_owner = Map<Text, List<Text>>()
  for comparison in comparisons {
    for row in comparison.rows {
      by_owner.get_or_insert(row.nested.owner, []).push(row_notes(row))
    }
  }

  var blocks: List<Text> = [
    "# Width changes",
    "Screen widths {sweep.from} to {sweep.to} px, with a tolerance of {sweep.tolerance} px.",
  ]
  if not comparisons.is_empty() { blocks.push(comparisons.map(summary).join("\n")) }

  for comparison in comparisons {
    notes = by_owner.get(comparison.name) else continue
    blocks.push("## {title(comparison)}")
    blocks.extend(notes)
  }

  blocks.join("\n\n") + "\n"
}
