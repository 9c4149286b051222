import ./responsive_children { ChildValues, ResponsiveChild }

fn between(min: Pixels, max: Pixels) -> ResponsiveChild {
  ResponsiveChild(ChildValues { min, max })
}

fn nested_in(parent: Parent?, row: ResponsiveRow) -> NestedRow {
  NestedRow { path: "", owner: "", parent, child_names: [], row }
}

test "an inner row gets the width of its child, whichever line that's on" {
  outer = ResponsiveRow { children: [between(80, 80), between(100, 150)], gap: 10 }
  inner = ResponsiveRow { children: List.filled(2, ResponsiveChild(ChildValues {})), gap: 4 }
  layout = Layout {
    name: "page",
    is_component: false,
    rows: [nested_in(none, outer), nested_in(Parent { row: 0, child: 1 }, inner)],
  }

  wide = layout.measure(195).flat_map(row => row.places.map(p => (p.line, p.x, p.width)))
  expect wide == [(0, 0, 80), (0, 90, 105), (0, 0, 51), (0, 55, 50)]

  narrow = layout.measure(170).flat_map(row => row.places.map(p => (p.line, p.x, p.width)))
  expect narrow == [(0, 0, 80), (1, 0, 150), (0, 0, 73), (0, 77, 73)]
}
