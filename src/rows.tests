fn widths(row: Row, width: Pixels) -> List<List<Pixels>> {
  row.lay_out(width).map(line => line.widths)
}

test "a row wraps only once it can't shrink any further" {
  row = Row { children: [Sizing { min: 50, basis: 80 }, Sizing { min: 40, basis: 80 }], gap: 10 }
  expect widths(row, 100) == [[50, 40]]
  expect widths(row, 99) == [[99], [99]]
}

test "a row that may not wrap overflows" {
  row = Row { children: [Sizing.fixed(60), Sizing.fixed(60)], wraps: false }
  expect row.lay_out(100).map(line => line.overflow) == [20]
}

test "a child that's wider than its row overflows on a line of its own" {
  row = Row { children: [Sizing.fixed(10), Sizing.fixed(130), Sizing.fixed(0)] }
  expect row.lay_out(100).map(line => (line.spare, line.overflow)) == [(90, 0), (0, 30), (100, 0)]
}

test "an empty row is one line of spare room" {
  expect Row { children: [], gap: 8 }.lay_out(100).map(line => line.spare) == [100]
}
