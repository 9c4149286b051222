// What `compare` prints, and its exit code.
import server/scenarios { CommandResult, run_command, write_file }
import ../drawn_kits { DrawnKit, SmallScreen }
import ../kit_texts { holding, named, page_of, row_of }
import ../main { with_tool }
import ../model_notes { expected_notes }
import ../units { Pixels }

test "compare groups its notes by component, wherever that's used" with scenarios {
  expected = """
    # Width changes

    Screen widths 100 to 150 px, with a tolerance of 1 px.

    - Component `bar` shifts at 123–150.
    - Layout `shop` shifts at 100–119, 143–150.

    ## Component `bar`

    ### In `bar`

    - `search` is wider at 123–150 (most at 150: 75 → 90 px).
    - The row has less spare room at 123–150 (most at 150: 15 → 0 px).

    ### In `shop/top`

    - `logo` is wider at 100–119 (most at 100: 40 → 50 px).
    - `search` wraps to a later line at 100–119 (most at 100: line 2).
    - `search` is wider at 100–119, 143–150 (most at 119: 50 → 99 px).
    - The row has more spare room at 100–119 (most at 119: 0 → 49 px).
    - The row has less spare room at 143–150 (most at 150: 5 → 0 px).
    - The row overflows less at 100–118 (most at 100: 20 → 0 px).

    """
  with_tool(() => {
    expect run_command("compare small --from 100 --to 150 --tolerance 1")
      == CommandResult { exit_code: 1, stdout: expected }
  })
}

test "a layout's own rows have their own heading" with scenarios {
  with_tool(() => {
    expect run_command("compare example").stdout.contains("## Layout `bakery`\n\n### In `bakery`\n")
  })
}

test "compare exits with 0 when nothing shifts" with scenarios {
  expected = """
    # Width changes

    Screen widths 120 to 150 px, with a tolerance of 15 px.

    - Component `bar` doesn't shift.
    - Layout `shop` doesn't shift.

    """
  with_tool(() => {
    expect run_command("compare small --from 120 --to 150 --tolerance 15")
      == CommandResult { stdout: expected }
  })
}

// The notes for one row, which has these children, at one screen width.
fn notes_at(children: Str, screen_width: Pixels) -> List<Text> {
  write_file("kit", `{"layouts": {"page": {"children": [` + children + "]}}}")
  printed = run_command("compare kit --from {screen_width} --to {screen_width}").stdout
  printed.lines().filter(line => line.contains("(most at")).map(line => "{line}")
}

test "a child moves right if the one before it is wider, and left if it's narrower" with scenarios {
  with_tool(() => {
    expect notes_at(`{"name": "a"}, {"name": "b", "max": 20}`, 100) == [
      "- `a` is wider at 100 (most at 100: 50 → 80 px).",
      "- `b` moves right at 100 (most at 100: 50 → 80 px).",
      "- The row has less spare room at 100 (most at 100: 30 → 0 px).",
    ]

    expect notes_at(`{"name": "a", "basis": 100}, {"name": "b", "min": 90, "basis": 100}`, 101) == [
      "- `a` is narrower at 101 (most at 101: 50.5 → 11 px).",
      "- `b` moves left at 101 (most at 101: 50.5 → 11 px).",
      "- The row overflows less at 101 (most at 101: 39.5 → 0 px).",
    ]
  })
}

test "a wrapped row's notes give its largest overflow and spare room, on any line" with scenarios {
  children = `
    {"name": "a", "min": 110}, {"name": "b", "min": 130}, {"name": "c", "min": 60, "max": 60},
    {"name": "d", "min": 120}, {"name": "e", "min": 90, "max": 90}
    `
  with_tool(() => {
    expect notes_at(children, 100).last_items(2) == [
      "- The row has more spare room at 100 (most at 100: 0 → 40 px).",
      "- The row overflows less at 100 (most at 100: 410 → 30 px).",
    ]
  })
}

test "with no tolerance, rounding half a pixel is a shift" with scenarios {
  kit = `
    {"layouts": {"page": {"children": [{"name": "a"}, {"name": "b"}]}}}
    `
  expected = """
    # Width changes

    Screen widths 400 to 403 px, with a tolerance of 0 px.

    - Layout `page` shifts at 401, 403.

    ## Layout `page`

    ### In `page`

    - `a` is wider at 401, 403 (most at 401: 200.5 → 201 px).
    - `b` is narrower at 401, 403 (most at 401: 200.5 → 200 px).
    - `b` moves right at 401, 403 (most at 401: 200.5 → 201 px).

    """
  with_tool(() => {
    write_file("kit", kit)
    expect run_command("compare kit --from 400 --to 403 --tolerance 0")
      == CommandResult { exit_code: 1, stdout: expected }
  })
}

// The old module gives the inner row 100.5 px, and rounding gives it 100.
test "rounding can make an inner row overflow more" with scenarios {
  inner = `{"children": [{"name": "c", "min": 120}]}`
  with_tool(() => {
    write_file(
      "kit",
      `{"layouts": {"page": {"children": [{"name": "a"}, {"name": "b", "row": ` + inner + "}]}}}",
    )
    expect run_command("compare kit --from 201 --to 201 --tolerance 0").stdout.lines().last()
      == "- The row overflows more at 201 (most at 201: 19.5 → 20 px)."
  })
}

test "rounding in a nested layout with no limits isn't a shift by default" with scenarios {
  kit = `
    {"layouts": {"page": {"children": [
      {"name": "side", "grow": 2},
      {"name": "main", "grow": 5, "row": {"children": [
        {"name": "photo"}, {"name": "text", "grow": 3}, {"name": "links"}]}},
      {"name": "ads", "grow": 2}]}}}
    `
  expected = """
    # Width changes

    Screen widths 320 to 1920 px, with a tolerance of 2 px.

    - Layout `page` doesn't shift.

    """
  with_tool(() => {
    write_file("kit", kit)
    expect run_command("compare kit") == CommandResult { stdout: expected }
  })
}

type Grow = Int where 1 <= it <= 9

fn grow_fields(weights: [Grow?]) -> List<Text> {
  weights.filter_map(weight => named("grow", "{try weight}"))
}

test "by default, rounding alone never shifts a layout that's two rows deep" (
  outer: [Grow?; 5],
  inner: [Grow?; 5],
) with scenarios {
  inside = holding(row_of(grow_fields(inner)))
  with_tool(() => {
    write_file("kit", page_of(row_of(grow_fields(outer).map(grow => "{grow}, {inside}"))))
    expect run_command("compare kit --to 420").stdout.lines()[4] == "- Layout `page` doesn't shift."
  })
}

type SmallTolerance = Int where 0 <= it <= 3

test "compare prints a model's notes for a generated kit" (
  drawn: DrawnKit,
  from: SmallScreen,
  tolerance: SmallTolerance,
) with scenarios {
  set_time_limit(120s)
  kit = each(drawn.plain(), drawn)
  expected = expected_notes(kit, from, from + 20, tolerance)
  exit_code: u8 = if expected.contains("shifts at") { 1 } else { 0 }
  with_tool(() => {
    write_file("kit", kit.json())
    expect run_command("compare kit --from {from} --to {from + 20} --tolerance {tolerance}")
      == CommandResult { exit_code, stdout: expected }
  })
}
