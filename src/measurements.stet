// Writes the new measurements as CSV.
import csv
import ./layouts { Layout, MeasuredRow, NestedRow }
import ./units { Pixels }

pub const header = "screen_width,row,row_width,gap,line,spare,overflow,child,x,width\n"

// The cells that are the same for every child on a line.
fn line_cells(
  screen_width: Pixels,
  nested: NestedRow,
  measured: MeasuredRow,
  index: Size,
) -> List<Text> {
  line = measured.lines[index]
  [
    "{screen_width}",
    nested.path,
    "{measured.width}",
    "{measured.gap}",
    "{index + 1}",
    "{line.spare}",
    "{line.overflow}",
  ]
}

// Returns a record for each child that's shown at this screen width. A row that shows none has one
// record, with no child.
pub fn records(layout: Layout, screen_width: Pixels) -> Text {
  var out = csv.Writer.for_programs(',', line_ending: :lf)
  for index, row in layout.measure(screen_width) {
    measured = row else continue
    nested = layout.rows[index]
    cells_by_line =
      List.filled_by(measured.lines.size, at => line_cells(screen_width, nested, measured, at))
    if measured.places.all(place => place is none) {
      out.write_row(cells_by_line[0] + ["", "", ""])
    }

    for child, entry in measured.places {
      place = entry else continue
      for cell in cells_by_line[place.line] { out.write_cell(cell) }
      out.write_cell(nested.child_names[child])
      out.write_cell("{place.x}")
      out.write_cell("{place.width}")
      out.end_row()
    }
  }

  out.take_text()
}
