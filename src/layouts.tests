import ./responsive_children { ChildValues, ResponsiveChild }

fn between(min: Pixels, max: Pixels) -> ResponsiveChild {
  ResponsiveChild(ChildValues { min, max })
}

fn nested_in(parent: Parent?, row: ResponsiveRow) -> NestedRow {
  NestedRow { path: "", owner: "", parent, child_names: [], row: Frozen.of(row) }
}

fn places_at(layout: Layout, screen_width: Pixels) -> List<(Size, Int, Pixels)> {
  places = layout.measure(screen_width).filter_map(row => row).flat_map(row => row.places)
  places.filter_map(place => place).map(p => (p.line, p.x, p.width))
}

test "an inner row gets the width of its child, whichever line that's on" {
  outer = ResponsiveRow { children: [between(80, 80), between(100, 150)], gap: 10 }
  inner = ResponsiveRow { children: List.filled(2, ResponsiveChild(ChildValues {})), gap: 4 }
  layout = Layout {
    name: "page",
    is_component: false,
    rows: [nested_in(none, outer), nested_in(Parent { row: 0, child: 1 }, inner)],
  }

  wide = places_at(layout, 195)
  expect wide == [(0, 0, 80), (0, 90, 105), (0, 0, 51), (0, 55, 50)]

  narrow = places_at(layout, 170)
  expect narrow == [(0, 0, 80), (1, 0, 150), (0, 0, 73), (0, 77, 73)]
}
