test "odd pixels are spread out, and a half goes the way that the line stretches" {
  expect fit(List.filled(3, Sizing {}), 0, 100).widths == [33, 34, 33]
  expect fit(List.filled(4, Sizing {}), 0, 2).widths == [1, 0, 1, 0]
  expect fit(List.filled(4, Sizing { basis: 1 }), 0, 2).widths == [0, 1, 0, 1]
}

test "room that one child's maximum turns down goes to the others" {
  line = fit([Sizing { max: 50 }, Sizing {}, Sizing { grow: 3 }], 10, 470)
  expect (line.widths, line.spare, line.overflow) == ([50, 100, 300], 0, 0)
}

test "when one child reaches its minimum, the others shrink further" {
  line = fit([Sizing { min: 90, basis: 100 }, Sizing { basis: 100 }], 0, 100)
  expect (line.widths, line.spare, line.overflow) == ([90, 10], 0, 0)
}

test "room that no child can take is spare" {
  line = fit([Sizing { max: 50 }, Sizing { basis: 20, grow: 0 }], 5, 100)
  expect (line.widths, line.spare, line.overflow) == ([50, 20], 25, 0)
  expect fit([], 5, 100).spare == 100
}

test "children and gaps that can't shrink overflow" {
  line = fit([Sizing { min: 60, basis: 70 }, Sizing { basis: 50, shrink: 0 }], 5, 100)
  expect (line.widths, line.spare, line.overflow) == ([60, 50], 0, 15)
  expect fit([Sizing {}, Sizing {}], 8, 0).overflow == 8
}

test "many children of the largest size can shrink" {
  huge = Sizing { basis: units.max_number, shrink: units.max_number }
  expect fit(List.filled(20, huge), 0, 100).widths == List.filled(20, 5)
}
