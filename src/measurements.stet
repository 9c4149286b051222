// Writes the new measurements as CSV.
import csv
import ./layouts { Layout, MeasuredRow, NestedRow }
import ./sharing { Pixels }

pub const header = "screen_width,row,row_width,gap,line,spare,overflow,child,x,width\n"

// The cells that are the same for every child on a line.
fn line_cells(
  screen_width: Pixels,
  nested: NestedRow,
  measured: MeasuredRow,
  index: Size,
) -> List<Text> {
  line = measured.lines[index]
  [
    "{screen_width}",
    nested.path,
    "{measured.width}",
    "{measured.gap}",
    "{index + 1}",
    "{line.spare}",
    "{line.overflow}",
  ]
}

// Returns a record for each child that's shown at this screen width. A row that shows none has one
// record, with no child.
pub fn records(layout: Layout, screen_width: Pixels) -> Text {
  var out = csv.Writer.for_programs(',', line_ending: :lf)
  for index, row in layout.measure(screen_width) {
    measured = row else continue
    nested = layout.rows[index]
    if measured.places.all(place => place is none) {
      out.write_row(line_cells(screen_width, nested, measured, 0) + ["", "", ""])
    }

    for child, entry in measured.places {
      place = entry else continue
      child_cells: List<Text> = [nested.child_names[child], "{place.x}", "{place.width}"]
      out.write_row(line_cells(screen_width, nested, measured, place.line) + child_cells)
    }
  }

  out.take_text()
}
