import ./responsive_rows { ResponsiveRow }

// The shifts in rows that are one inside another, each with one child that has this old `x` and
// this new place.
fn shifts_in_chain(chain: [(F64, Place)], tolerance: Pixels) -> List<List<Change>> {
  var rows = List<NestedRow>()
  for index in 0..chain.size {
    parent: Parent? = if index > 0 { Parent { row: index - 1, child: 0 } } else { none }
    rows.push(NestedRow {
      path: "",
      owner: "",
      parent,
      child_names: [],
      row: Frozen.of(ResponsiveRow { children: [] }),
    })
  }

  before =
    chain.map(((x, _)) => OldRow { path: "", boxes: [OldBox { x, width: 0.0 }], left_over: 0.0 })
  after =
    chain.map(((_, place)) => some(MeasuredRow { width: 0, gap: 0, lines: [], places: [place] }))
  Snapshot { rows, before, after }.shifts(tolerance)
}

fn at(x: Int) -> Place { Place { line: 0, x, width: 0 } }

// As floats, the first three add up to just under 100.
test "old positions are added in exact hundredths" {
  expect shifts_in_chain([(50.01, at(51)), (20.22, at(21)), (29.77, at(30))], 2) == [[], [], []]
  expect shifts_in_chain([(50.01, at(51)), (20.22, at(21)), (29.76, at(30))], 2) == [
    [],
    [],
    [:length(LengthChange { quantity: :screen_x(0), before: :summed(99.99), after: 102 })],
  ]
}

test "nothing inside a child that wraps or moves is noted as moving on the screen" {
  holder = each(Place { ..at(10), line: 1 }, at(13), at(7))
  found = shifts_in_chain([(10.0, holder), (0.0, at(2)), (0.0, at(2)), (0.0, at(2))], 2)
  expect found.map(row => row.size) == [1, 0, 0, 0]
}
