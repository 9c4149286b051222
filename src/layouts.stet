// Measures nested rows at one screen width.
import ./lines { Line }
import ./rows { Row }
import ./sharing { Pixels }

// The child that holds a row, by positions in `Layout.rows` and in that row's children.
pub data Parent { row: Size, child: Size }

pub data NestedRow {
  path: Text,
  owner: Text,  // the component or the layout that defines it
  parent: Parent?,
  child_names: List<Text>,
  row: Row,
}

// A customer's layout, or a component that has the whole screen to itself. Each row comes before
// those inside it.
pub data Layout { name: Text, is_component: Bool, rows: List<NestedRow> }

// Where a child is. Lines count from 0, and `x` is from the left edge of the row.
pub data Place { line: Size, x: Int, width: Pixels }

pub data MeasuredRow { width: Pixels, lines: List<Line>, places: List<Place> }

fn place_children(fitted: [Line], gap: Pixels) -> List<Place> {
  var places = List<Place>()
  for index, line in fitted {
    var x = 0
    for width in line.widths {
      places.push(Place { line: index, x, width })
      x += width + gap
    }
  }

  places
}

// Returns the measurements of each of `rows`.
pub fn Layout.measure(self, screen_width: Pixels) -> List<MeasuredRow> {
  claim result.size == @rows.size
  claim every i, measured in result { measured.lines == @rows[i].row.lay_out(measured.width) }

  var measured = List<MeasuredRow>()
  for nested in @rows {
    width = match nested.parent {
      some(parent) => measured[parent.row].places[parent.child].width
      none => screen_width
    }

    fitted = nested.row.lay_out(width)
    measured.push(MeasuredRow {
      width,
      places: place_children(fitted, nested.row.gap),
      lines: fitted,
    })
  }

  measured
}
