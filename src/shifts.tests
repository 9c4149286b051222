import ./changes { LengthChange }
import ./kit_texts { page_of, row_of }
import ./kits
import ./layouts { MeasuredRow }

fn kit_with(children: [Text]) -> kits.Kit { kits.parse(page_of(row_of(children))) }

fn compared(children: [Text], from: Pixels, to: Pixels, tolerance: Pixels) -> Comparison {
  kit = kit_with(children)
  compare(kit.layouts[0], kit.old_kit, Sweep { from, to, tolerance })
}

test "a shift begins where the old gap is more than the tolerance" {
  children: List<Text> = [`"max": 50`, ""]
  expect "{compared(children, 0, 200, 1).screen_widths}" == "103–200"
  expect "{compared(children, 0, 200, 10).screen_widths}" == "121–200"

  shifts = compared(children, 0, 200, 1).rows[0].shifts
  expect shifts.map(shift => (shift.largest_at, shift.largest)) == [
    (200, :length(LengthChange { quantity: :width(1), before: :reported(100.0), after: 150 })),
    (200, :length(LengthChange { quantity: :spare, before: :reported(50.0), after: 0 })),
  ]
}

test "rounding is a shift only with no tolerance" {
  children: List<Text> = ["", ""]
  expect compared(children, 0, 50, 1).rows.is_empty()
  expect "{compared(children, 0, 5, 0).screen_widths}" == "1, 3, 5"
}

test "wrapping is a shift with any tolerance" {
  children: List<Text> = [`"min": 30`, `"min": 20`]
  expect "{compared(children, 10, 90, 1000).screen_widths}" == "10–49"
}

table Kind | fields: Str {
  plain    | `"grow": 2`
  capped   | `"max": 9`
  roomy    | `"min": 4, "basis": 15, "shrink": 3`
  rigid    | `"basis": 6, "grow": 0, "shrink": 0`
  nested   | `"row": {"gap": "2px", "children": [{"name": "a", "max": 5}, {"name": "b"}]}`
}

type SmallTolerance = Int where 0 <= it <= 2

fn x_of(row: MeasuredRow, child: Int) -> Int {
  row.places[child]?.x else panic("nothing is hidden")
}

// The model looks at one screen width, with none of the bookkeeping.
fn differs(kit: kits.Kit, screen_width: Pixels, tolerance: Pixels) -> Bool {
  before = kit.old_kit.measure("page", screen_width)
  measured = kit.layouts[0].measure(screen_width).map(row => row else panic("nothing is hidden"))
  var pairs = List<(F64, Int)>()
  for index, after in measured {
    [line] = after.lines else return true
    pairs.push((max(before[index].left_over, 0.0), line.spare))
    pairs.push((max(-before[index].left_over, 0.0), line.overflow))
    for child, box in before[index].boxes {
      pairs.push((box.x, x_of(after, child)))
      pairs.push((box.width, line.widths[child]))

      // These kits are only two rows deep.
      holder = kit.layouts[0].rows[index].parent else continue
      old_screen_x = ((before[0].boxes[holder.child].x + box.x) * 100.0).round() / 100.0
      pairs.push((old_screen_x, x_of(measured[0], holder.child) + x_of(after, child)))
    }
  }

  pairs.any(((was, now)) => (was - F64(now)).abs() > F64(tolerance))
}

test "a screen width is listed exactly if something differs there" (
  kinds: [Kind?; 5],
  tolerance: SmallTolerance,
) {
  kit = kit_with(kinds.filter_map(kind => Text(try kind?.fields)))
  found = compare(kit.layouts[0], kit.old_kit, Sweep { from: 5, to: 60, tolerance })
  shifts = found.rows.flat_map(row => row.shifts)
  for screen_width in 0..=65 {
    expected = 5 <= screen_width <= 60 and differs(kit, screen_width, tolerance)
    expect found.screen_widths.has(screen_width) == expected
    expect shifts.any(shift => shift.screen_widths.has(screen_width)) == expected
  }
}
