// Measures nested rows at one screen width.
import ./lines { Line }
import ./responsive_rows { ResponsiveRow, RowInForce, position_among_shown }
import ./rows { Row }
import ./sizings { Sizing }
import ./units { Pixels }

// The child that holds a row, by positions in `Layout.rows` and in that row's children.
pub data Parent { row: Size, child: Size }

pub data NestedRow {
  path: Text,
  owner: Text,  // the component or the layout that defines it
  parent: Parent?,
  child_names: List<Text>,
  row: Frozen<ResponsiveRow>,
}

// A customer's layout, or a component that has the whole screen to itself. Each row comes before
// those inside it.
pub data Layout { name: Text, is_component: Bool, rows: List<NestedRow> }

// Where a child is. Lines count from 0, and `x` is from the left edge of the row.
pub data Place { line: Size, x: Int, width: Pixels }

// `places` has an entry for each child that the kit has, which is none if that child is hidden.
pub data MeasuredRow { width: Pixels, gap: Pixels, lines: List<Line>, places: List<Place?> }

// The places with each line's number have that line's widths, and follow one another a gap apart.
spec fn is_placed(places: [Place], fitted: [Line], gap: Int) -> Bool {
  places.map(place => place.width) == fitted.flat_map(line => line.widths)
    and every index, line in fitted {
      places.filter(place => place.line == index).map(place => place.width) == line.widths
    }
    and every i, place in places { place.line < fitted.size and follows(places, i, gap) }
}

spec fn follows(places: [Place], at: Int, gap: Int) -> Bool {
  place = places.get(at) else return false
  left = places.get(at - 1) else return place.x == 0
  left.line <= place.line
    and place.x == if left.line == place.line { left.x + left.width + gap } else { 0 }
}

fn place_children(fitted: [Line], gap: Pixels) -> List<Place> {
  claim is_placed(result, fitted, gap)

  var places = List<Place>()
  for index, line in fitted {
    invariant is_placed(places, fitted[..index], gap)

    var x = 0
    for at, width in line.widths {
      invariant places.map(p => p.width)
        == fitted[..index].flat_map(l => l.widths) + line.widths[..at]
      invariant every k in 0..index {
        places.filter(p => p.line == k).map(p => p.width) == fitted[k].widths
      }

      invariant places.filter(p => p.line == index).map(p => p.width) == line.widths[..at]
      invariant every i, place in places { place.line <= index and follows(places, i, gap) }
      invariant x
        == if places.last() is some(left) and left.line == index {
          left.x + left.width + gap
        } else {
          0
        }

      places.push(Place { line: index, x, width })
      x += width + gap
    }
  }

  places
}

// Whether each child is within its limits, and within a pixel of its identical siblings. This is
// about the places that the commands read, and not the lines that those come from.
spec fn keeps_limits_and_twins(places: [Place], children: [Sizing]) -> Bool {
  places.size == children.size and every i, child in children {
    child.min <= places[i].width <= child.max and every j, other in children {
      if child == other { places[i].width <= places[j].width + 1 }
    }
  }
}

spec fn is_on_a_line(fitted: [Line], child: Sizing, width: Int) -> Bool {
  any line in fitted {
    any i, other in line.children {
      other == child and i < line.widths.size and line.widths[i] == width
    }
  }
}

// Joining a row's lines end to end keeps each child beside its own width.
proof fn joined_lines_match(fitted: [Line]) {
  require every line in fitted { line.widths.size == line.children.size }

  spec children = fitted.map(line => line.children).flat_map(group => group)
  spec widths = fitted.flat_map(line => line.widths)
  claim children.size == widths.size
    and every i, child in children { is_on_a_line(fitted, child, widths[i]) }

  if fitted.size > 0 { joined_lines_match(fitted[..fitted.size - 1]) }
}

spec fn skips_hidden(places: [Place?], children: [Sizing?]) -> Bool {
  places.size == children.size
    and every i, child in children { (places[i] is none) == (child is none) }
}

// Gives each child that isn't hidden the next of `places`.
fn match_to_children(places: [Place], children: [Sizing?]) -> List<Place?> {
  proved require places.size == children.filter_map(child => child).size
  claim result.filter_map(place => place) == places
  claim skips_hidden(result, children)

  var matched = List<Place?>(), next = 0
  for at, child in children {
    invariant next == children[..at].filter_map(c => c).size and next <= places.size
    invariant matched.filter_map(place => place) == places[..next]

    if child is none {
      matched.push(none)
    } else {
      matched.push(places[next])
      next += 1
    }
  }

  matched
}

fn measure_row(in_force: RowInForce, width: Pixels) -> MeasuredRow {
  spec row = in_force.without_hidden()
  spec shown = result.places.filter_map(place => place)
  claim result.width == width and result.gap == row.gap and result.lines == row.lay_out(width)
  claim is_placed(shown, result.lines, row.gap)
  claim keeps_limits_and_twins(shown, row.children)
  claim skips_hidden(result.places, in_force.children)

  fitted = in_force.without_hidden().lay_out(width)
  proof joined_lines_match(fitted)
  places = match_to_children(place_children(fitted, in_force.gap), in_force.children)
  MeasuredRow { width, gap: in_force.gap, places, lines: fitted }
}

// Returns the measurements of each of `rows`, or none for one that's inside a hidden child.
pub fn Layout.measure(self, screen_width: Pixels) -> List<MeasuredRow?> {
  claim result.size == @rows.size

  // A row is measured exactly as if it had been written with the values in force and without its
  // hidden children.
  claim every i, entry in result {
    if entry is some(measured) {
      written = @rows[i].row
      in_force = written.at(if written.goes_by == :row { measured.width } else { screen_width })
      row = Row {
        children: in_force.children.filter_map(child => child),
        gap: in_force.gap,
        wraps: in_force.wraps,
        odd_pixels: position_among_shown(written.odd_pixels, in_force.children),
      }

      shown = measured.places.filter_map(place => place)
      measured.gap == row.gap
        and measured.lines == row.lay_out(measured.width)
        and skips_hidden(measured.places, in_force.children)
        and is_placed(shown, measured.lines, row.gap)
        and keeps_limits_and_twins(shown, row.children)
    }
  }

  claim every i, measured in result {
    has_parents_width(measured, @rows[i], result[..i], screen_width)
  }

  claim if every entry in result {
    entry is some(row) and every place in row.places { place is not none }
  } {
    @hides_nothing(result, screen_width)
  }

  claim terminates

  var measured = List<MeasuredRow?>()
  for nested in @rows {
    holder_width: Pixels? = match nested.parent {
      some(parent) => measured[parent.row]?.places[parent.child]?.width
      none => screen_width
    }

    measured.push(holder_width.map(width => {
      measure_row(nested.row.at(nested.row.deciding_width(screen_width, width)), width)
    }))
  }

  measured
}

// An inner row has the width of the child that holds it, and is measured exactly if that child is.
// An outer row has the screen's width.
spec fn has_parents_width(
  measured: MeasuredRow?,
  nested: NestedRow,
  earlier: [MeasuredRow?],
  screen_width: Pixels,
) -> Bool {
  parent = nested.parent else return measured?.width == screen_width
  if parent.row >= earlier.size { return false }
  outer = earlier[parent.row] else return measured is none
  parent.child < outer.places.size and measured?.width == outer.places[parent.child]?.width
}

// This asks the kit's own breakpoints, and takes only each row's width from `measured`.
pub spec fn Layout.hides_nothing(self, measured: [MeasuredRow?], screen_width: Int) -> Bool {
  every i, nested in @rows {
    measured.get(i) is some(some(row)) and every child in nested.row.children {
      not child.is_hidden_at(if nested.row.goes_by == :row { row.width } else { screen_width })
    }
  }
}
