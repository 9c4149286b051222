import server/scenarios { CommandResult, run_command, write_file }
import ./drawn_kits { DrawnKit, ExpectedRow, printed_names }
import ./kit_texts { holding, kit_of, named, page_of, row_of, using }
import ./model_notes { expected_notes }

const example_kit: Str = embed "../example/kit.json"

const small_kit = `
  {"spacing": {"sm": "10px"},
   "components": {"bar": {"gap": "sm", "children": [
     {"name": "logo", "min": 40, "max": 50}, {"name": "search", "min": 50}]}},
   "layouts": {"shop": {"children": [
     {"name": "side", "min": 20, "grow": 0}, {"name": "top", "use": "bar"}]}}}
  `

fn with_tool(scene: fn()) {
  scenarios.run(
    main,
    autostart: false,
    files: [("small", small_kit), ("example", example_kit)],
    scene,
  )
}

test "measure prints every child of every component and layout" with scenarios {
  expected = """
    screen_width,row,row_width,gap,line,spare,overflow,child,x,width
    110,bar,110,10,1,0,0,logo,0,45
    110,bar,110,10,1,0,0,search,55,55
    110,shop,110,0,1,0,0,side,0,20
    110,shop,110,0,1,0,0,top,20,90
    110,shop/top,90,10,1,40,0,logo,0,50
    110,shop/top,90,10,2,0,0,search,0,90

    """
  with_tool(() => {
    expect run_command("measure small --from 110 --to 110") == CommandResult { stdout: expected }
  })
}

test "measure reports an empty row's spare room, and quotes a comma" with scenarios {
  with_tool(() => {
    write_file("empty", `{"components": {"a,b": {"children": []}}}`)
    expect run_command("measure empty --from 9 --to 9").stdout.lines()[1..]
      == [`9,"a,b",9,0,1,9,0,,,`]
  })
}

test "a child with no min can get 0 px from its twin, and a name is printed unchanged"
    with scenarios {
  kit = `
    {"layouts": {"page": {"children": [
      {"name": "a"}, {"name": "b", "min": 100}, {"name": "c", "min": 30, "max": 30},
      {"name": "=1+1"}]}}}
    `
  with_tool(() => {
    write_file("kit", kit)
    expect run_command("measure kit --from 100 --to 100").stdout.lines().last()
      == "100,page,100,0,2,70,0,=1+1,30,0"
  })
}

test "each printed line accounts for its row's width" with scenarios {
  with_tool(() => {
    printed = run_command("measure example --from 100 --to 800").stdout
    records =
      printed.lines()[1..].map(record => record.split(',').filter_map(cell => cell.to_int()))
    expect records.size == 701 * 17

    var next_x = 0
    for at, record in records {
      [_, row_width, gap, _, spare, overflow, x, width] = record else panic("a number is missing")
      expect x == next_x

      is_last_on_line = at + 1 == records.size or records[at + 1][6] == 0
      if is_last_on_line { expect x + width + spare - overflow == row_width }
      next_x = if is_last_on_line { 0 } else { x + width + gap }
    }
  })
}

test "printed widths follow a kit's weights" with scenarios {
  kit = `
    {"layouts": {"page": {"children": [
      {"name": "a", "basis": 100, "grow": 2, "shrink": 7},
      {"name": "b", "basis": 100, "grow": 5, "shrink": 2},
      {"name": "c", "basis": 100}]}}}
    `
  with_tool(() => {
    write_file("kit", kit)
    for (screen_width, widths) in [(380, [120, 150, 110]), (200, [30, 80, 90])] {
      printed = run_command("measure kit --from {screen_width} --to {screen_width}").stdout
      expect printed.lines()[1..].filter_map(record => record.cut_last(',').1?.to_int()) == widths
    }
  })
}

fn expected_records(row: ExpectedRow, screen_width: Pixels) -> Text {
  start = "{screen_width},{row.path},{row.width},{row.gap}"
  if row.children.is_empty() { return "{start},1,{row.width},0,,,\n" }

  var records = ""
  for child in row.children {
    line = row.lines[child.line - 1]
    records.add("{start},{child.line},{line.spare},{line.overflow},")
    records.add("{child.name},{child.x},{child.width}\n")
  }

  records
}

type SmallScreen = Int where 0 <= it <= 100

test "measure prints what a generated kit means" (drawn: DrawnKit, from: SmallScreen)
    with scenarios {
  kit = each(drawn.plain(), drawn)
  var expected = "screen_width,row,row_width,gap,line,spare,overflow,child,x,width\n"
  for name in printed_names {
    for screen_width in from..=from + 20 {
      for row in kit.expected_rows(name, screen_width) {
        expected.add(expected_records(row, screen_width))
      }
    }
  }

  with_tool(() => {
    write_file("kit", kit.json())
    expect run_command("measure kit --from {from} --to {from + 20}")
      == CommandResult { stdout: expected }
  })
}

test "compare groups its notes by component, wherever that's used" with scenarios {
  expected = """
    # Width changes

    Screen widths 100 to 150 px, with a tolerance of 1 px.

    - Component `bar` shifts at 123–150.
    - Layout `shop` shifts at 100–119, 143–150.

    ## Component `bar`

    ### In `bar`

    - `search` is wider at 123–150 (most at 150: 75 → 90 px).
    - The row has less spare room at 123–150 (most at 150: 15 → 0 px).

    ### In `shop/top`

    - `logo` is wider at 100–119 (most at 100: 40 → 50 px).
    - `search` wraps to a later line at 100–119 (most at 100: line 2).
    - `search` is wider at 100–119, 143–150 (most at 119: 50 → 99 px).
    - The row has more spare room at 100–119 (most at 119: 0 → 49 px).
    - The row has less spare room at 143–150 (most at 150: 5 → 0 px).
    - The row overflows less at 100–118 (most at 100: 20 → 0 px).

    """
  with_tool(() => {
    expect run_command("compare small --from 100 --to 150 --tolerance 1")
      == CommandResult { exit_code: 1, stdout: expected }
  })
}

// The notes for one row, which has these children, at one screen width.
fn notes_at(children: Str, screen_width: Pixels) -> List<Text> {
  write_file("kit", `{"layouts": {"page": {"children": [` + children + "]}}}")
  printed = run_command("compare kit --from {screen_width} --to {screen_width}").stdout
  printed.lines().filter(line => line.contains("(most at")).map(line => "{line}")
}

test "a child moves right if the one before it is wider, and left if it's narrower" with scenarios {
  with_tool(() => {
    expect notes_at(`{"name": "a"}, {"name": "b", "max": 20}`, 100) == [
      "- `a` is wider at 100 (most at 100: 50 → 80 px).",
      "- `b` moves right at 100 (most at 100: 50 → 80 px).",
      "- The row has less spare room at 100 (most at 100: 30 → 0 px).",
    ]

    expect notes_at(`{"name": "a", "basis": 100}, {"name": "b", "min": 90, "basis": 100}`, 101) == [
      "- `a` is narrower at 101 (most at 101: 50.5 → 11 px).",
      "- `b` moves left at 101 (most at 101: 50.5 → 11 px).",
      "- The row overflows less at 101 (most at 101: 39.5 → 0 px).",
    ]
  })
}

test "a wrapped row's notes give its largest overflow and spare room, on any line" with scenarios {
  children = `
    {"name": "a", "min": 110}, {"name": "b", "min": 130}, {"name": "c", "min": 60, "max": 60},
    {"name": "d", "min": 120}, {"name": "e", "min": 90, "max": 90}
    `
  with_tool(() => {
    expect notes_at(children, 100).last_items(2) == [
      "- The row has more spare room at 100 (most at 100: 0 → 40 px).",
      "- The row overflows less at 100 (most at 100: 410 → 30 px).",
    ]
  })
}

// The old module gives the inner row 100.5 px, and rounding gives it 100.
test "rounding can make an inner row overflow more" with scenarios {
  inner = `{"children": [{"name": "c", "min": 120}]}`
  with_tool(() => {
    write_file(
      "kit",
      `{"layouts": {"page": {"children": [{"name": "a"}, {"name": "b", "row": ` + inner + "}]}}}",
    )
    expect run_command("compare kit --from 201 --to 201 --tolerance 0").stdout.lines().last()
      == "- The row overflows more at 201 (most at 201: 19.5 → 20 px)."
  })
}

const panel_kit = `
  {"layouts": {"page": {"children": [
    {"name": "logo", "max": 96}, {"name": "search"},
    {"name": "panel", "basis": 200, "grow": 0, "shrink": 0, "row": {"children": [
      {"name": "icon", "max": 46}, {"name": "label"},
      {"name": "button", "basis": 100, "grow": 0, "shrink": 0}]}}]}}}
  `

fn compare_panel(tolerance: Pixels) -> CommandResult {
  write_file("kit", panel_kit)
  run_command("compare kit --from 400 --to 400 --tolerance {tolerance}")
}

test "small moves in nested rows add up to a move on the screen" with scenarios {
  expected = """
    # Width changes

    Screen widths 400 to 400 px, with a tolerance of 4 px.

    - Layout `page` shifts at 400.

    ## Layout `page`

    ### In `page/panel`

    - `button` moves right on the screen at 400 (most at 400: 292 → 300 px).

    """
  with_tool(() => {
    expect compare_panel(4) == CommandResult { exit_code: 1, stdout: expected }
  })
}

test "a move on the screen of exactly the tolerance isn't a shift" with scenarios {
  expected = """
    # Width changes

    Screen widths 400 to 400 px, with a tolerance of 8 px.

    - Layout `page` doesn't shift.

    """
  with_tool(() => {
    expect compare_panel(8) == CommandResult { stdout: expected }
  })
}

test "a child that's noted as moving in its row isn't noted again for the screen" with scenarios {
  expected = """
    # Width changes

    Screen widths 400 to 400 px, with a tolerance of 3 px.

    - Layout `page` shifts at 400.

    ## Layout `page`

    ### In `page`

    - `search` is wider at 400 (most at 400: 100 → 104 px).
    - `panel` moves right at 400 (most at 400: 196 → 200 px).
    - The row has less spare room at 400 (most at 400: 4 → 0 px).

    ### In `page/panel`

    - `label` is wider at 400 (most at 400: 50 → 54 px).
    - `button` moves right at 400 (most at 400: 96 → 100 px).
    - The row has less spare room at 400 (most at 400: 4 → 0 px).

    """
  with_tool(() => {
    expect compare_panel(3) == CommandResult { exit_code: 1, stdout: expected }
  })
}

test "what moves on the screen as a whole is noted once" with scenarios {
  kit = `
    {"components": {"buy": {"children": [
       {"name": "price", "min": 54}, {"name": "stock", "basis": 54},
       {"name": "button", "basis": 100, "grow": 0, "shrink": 0, "row": {"children": [
         {"name": "icon", "basis": 20, "grow": 0, "shrink": 0}, {"name": "text"}]}}]}},
     "layouts": {"shop": {"children": [
       {"name": "menu", "min": 100}, {"name": "title", "basis": 100},
       {"name": "panel", "basis": 200, "grow": 0, "shrink": 0, "use": "buy"}]}}}
    `
  expected = """
    # Width changes

    Screen widths 390 to 400 px, with a tolerance of 4 px.

    - Component `buy` doesn't shift.
    - Layout `shop` shifts at 390–399.

    ## Component `buy`

    ### In `shop/panel`

    - `button` moves left on the screen at 392–399 (most at 392: 300 → 292 px).

    ## Layout `shop`

    ### In `shop`

    - `title` is narrower at 390–391 (most at 390: 95 → 90 px).
    - `panel` moves left at 390–391 (most at 390: 195 → 190 px).
    - The row overflows less at 390–391 (most at 390: 5 → 0 px).

    """
  with_tool(() => {
    write_file("kit", kit)
    expect run_command("compare kit --from 390 --to 400 --tolerance 4")
      == CommandResult { exit_code: 1, stdout: expected }
  })
}

test "a child's moves on the screen are noted from the narrowest screen up" with scenarios {
  first_two = `{"name": "a", "min": 25, "max": 27}, {"name": "b", "basis": 25}`
  inner = `{"children": [` + first_two + `, {"name": "c", "basis": 100}]}`
  children = first_two + `, {"name": "c", "basis": 150, "row": ` + inner + "}"
  with_tool(() => {
    write_file("kit", `{"layouts": {"page": {"children": [` + children + "]}}}")
    expect run_command("compare kit --from 180 --to 225 --tolerance 4").stdout.lines().last_items(2)
      == [
        "- `c` moves left on the screen at 180–187, 189 (most at 181: 91.56 → 85 px).",
        "- `c` moves right on the screen at 220–225 (most at 225: 115.11 → 121 px).",
      ]
  })
}

// As floats, 19 - 17.81 is more than 9 - 7.81.
test "of equal moves on the screen, a note gives the one on the narrowest screen" with scenarios {
  kit = `
    {"layouts": {"page": {"children": [
      {"name": "a", "min": 30, "row": {"children": [
        {"name": "a"},
        {"name": "b", "min": 30, "row": {"children": [
          {"name": "a", "max": 10}, {"name": "b"}, {"name": "c", "grow": 2}]}}]}},
      {"name": "b"}]}}}
    `
  with_tool(() => {
    write_file("kit", kit)
    expect run_command("compare kit --from 31 --to 63 --tolerance 1").stdout
      .lines()
      .has("- `b` moves right on the screen at 31, 47, 63 (most at 31: 7.81 → 9 px).")
  })
}

type SmallTolerance = Int where 0 <= it <= 3

test "compare prints a model's notes for a generated kit" (
  drawn: DrawnKit,
  from: SmallScreen,
  tolerance: SmallTolerance,
) with scenarios {
  set_time_limit(120s)
  kit = each(drawn.plain(), drawn)
  expected = expected_notes(kit, from, from + 20, tolerance)
  exit_code: u8 = if expected.contains("shifts at") { 1 } else { 0 }
  with_tool(() => {
    write_file("kit", kit.json())
    expect run_command("compare kit --from {from} --to {from + 20} --tolerance {tolerance}")
      == CommandResult { exit_code, stdout: expected }
  })
}

test "compare exits with 0 when nothing shifts" with scenarios {
  expected = """
    # Width changes

    Screen widths 120 to 150 px, with a tolerance of 15 px.

    - Component `bar` doesn't shift.
    - Layout `shop` doesn't shift.

    """
  with_tool(() => {
    expect run_command("compare small --from 120 --to 150 --tolerance 15")
      == CommandResult { stdout: expected }
  })
}

test "both commands go from 320 to 1920 unless they're told otherwise" with scenarios {
  with_tool(() => {
    write_file("one", `{"layouts": {"page": {"children": [{"name": "a"}]}}}`)
    var expected: Text = measurements.header
    for width in 320..=1920 { expected.add("{width},page,{width},0,1,0,0,a,0,{width}\n") }
    expect run_command("measure one") == CommandResult { stdout: expected }
    expect run_command("compare one").stdout.lines()[2]
      == "Screen widths 320 to 1920 px, with a tolerance of 2 px."
  })
}

test "rounding in a nested layout with no limits isn't a shift by default" with scenarios {
  kit = `
    {"layouts": {"page": {"children": [
      {"name": "side", "grow": 2},
      {"name": "main", "grow": 5, "row": {"children": [
        {"name": "photo"}, {"name": "text", "grow": 3}, {"name": "links"}]}},
      {"name": "ads", "grow": 2}]}}}
    `
  expected = """
    # Width changes

    Screen widths 320 to 1920 px, with a tolerance of 2 px.

    - Layout `page` doesn't shift.

    """
  with_tool(() => {
    write_file("kit", kit)
    expect run_command("compare kit") == CommandResult { stdout: expected }
  })
}

type Grow = Int where 1 <= it <= 9

fn grow_fields(weights: [Grow?]) -> List<Text> {
  weights.filter_map(weight => named("grow", "{try weight}"))
}

test "by default, rounding alone never shifts a layout that's two rows deep" (
  outer: [Grow?; 5],
  inner: [Grow?; 5],
) with scenarios {
  inside = holding(row_of(grow_fields(inner)))
  with_tool(() => {
    write_file("kit", page_of(row_of(grow_fields(outer).map(grow => "{grow}, {inside}"))))
    expect run_command("compare kit --to 420").stdout.lines()[4] == "- Layout `page` doesn't shift."
  })
}

test "a layout's own rows have their own heading" with scenarios {
  with_tool(() => {
    expect run_command("compare example").stdout.contains("## Layout `bakery`\n\n### In `bakery`\n")
  })
}

test "a bad command line or kit exits with 2" with scenarios {
  with_tool(() => {
    expect run_command("measure absent")
      == CommandResult { exit_code: 2, stderr: "widths: \"absent\": no such file or folder\n" }

    write_file("bad", `{"layouts": {"a": {"children": [{"name": "b", "use": "c"}]}}}`)
    expect run_command("measure bad")
      == CommandResult { exit_code: 2, stderr: "widths: a/b: no component is named c\n" }

    backward = run_command("measure small --from 2 --to 1")
    expect backward.exit_code == 2 and backward.stderr.contains("--from is above --to")
    expect run_command("measure small --from=-1").exit_code == 2
  })
}

test "compare exits with 2, and prints no notes, if the old module fails" with scenarios {
  // Uses join shallow components into 1,000 levels, which is too deep for Python's recursion.
  var components: List<Text> = [named("27", row_of([]))]
  for index in 0..27 {
    var row = row_of([using("{index + 1}")])
    for _ in 0..36 { row = row_of([holding(row)]) }
    components.push(named("{index}", row))
  }

  with_tool(() => {
    write_file("deep", kit_of(components))
    result = run_command("compare deep --from 9 --to 9")
    expect (result.exit_code, result.stdout) == (2, "")
    expect result.stderr.starts_with("widths: the old module failed: RecursionError")
  })
}

// The components have 9, 100, 909 and 9,100 children, and the layouts 81,909 and 7,966 + `plain`.
fn large_kit(plain: Int) -> Text {
  components: List<Text> = [
    named("a", row_of(List<Text>.filled(9, ""))),
    named("b", row_of(List.filled(10, using("a")))),
    named("c", row_of(List.filled(9, using("b")))),
    named("d", row_of(List.filled(10, using("c")))),
  ]
  big = row_of(List.filled(9, using("d")))
  uses = List.filled(8, using("c")) + List.filled(6, using("b")) + List.filled(8, using("a"))
  rest = row_of(uses + List<Text>.filled(plain, ""))
  kit_of(components, [named("big", big), named("rest", rest)])
}

const too_large = CommandResult {
  exit_code: 2,
  stderr: "widths: the kit has more than 100000 children\n",
}

test "a kit may have 100,000 children" with scenarios {
  set_time_limit(120s)
  expected = """
    # Width changes

    Screen widths 0 to 0 px, with a tolerance of 2 px.

    - Component `a` doesn't shift.
    - Component `b` doesn't shift.
    - Component `c` doesn't shift.
    - Component `d` doesn't shift.
    - Layout `big` doesn't shift.
    - Layout `rest` doesn't shift.

    """
  with_tool(() => {
    write_file("kit", large_kit(plain: 7))
    expect run_command("compare kit --from 0 --to 0") == CommandResult { stdout: expected }
  })
}

test "both commands refuse a kit with 100,001 children" with scenarios {
  command = each("compare", "measure")
  with_tool(() => {
    write_file("kit", large_kit(plain: 8))
    expect run_command("{command} kit --from 0 --to 0") == too_large
  })
}

test "a row's breakpoints set its gap and its wrap, by the screen's width or its own"
    with scenarios {
  kit = `
    {"layouts": {"page": {
      "at": [{"gap": "10px", "wrap": false}, {"from": 101, "wrap": true}],
      "children": [
        {"name": "a", "min": 60},
        {"name": "b", "min": 60,
         "row": {"by": "row", "at": [{"to": 60, "gap": "0.25rem"}], "children": []}}]}}}
    `
  expected = """
    screen_width,row,row_width,gap,line,spare,overflow,child,x,width
    100,page,100,10,1,0,30,a,0,60
    100,page,100,10,1,0,30,b,70,60
    100,page/b,60,4,1,60,0,,,
    101,page,101,10,1,0,0,a,0,101
    101,page,101,10,2,0,0,b,0,101
    101,page/b,101,0,1,101,0,,,

    """
  with_tool(() => {
    write_file("kit", kit)
    expect run_command("measure kit --from 100 --to 101") == CommandResult { stdout: expected }
  })
}

test "both commands refuse a breakpoint whose from is above its to" with scenarios {
  kit = `
    {"layouts": {"page": {
      "at": [{"from": 600, "to": 599, "gap": "8px"}], "children": [{"name": "main"}]}}}
    `
  command = each("compare", "measure")
  with_tool(() => {
    write_file("kit", kit)
    expect run_command("{command} kit --from 400 --to 400") == CommandResult {
      exit_code: 2,
      stderr: "widths: \"layouts.page.at[0]\": from is above to\n",
    }
  })
}

test "siblings are identically configured if their values in force are" with scenarios {
  kit = `
    {"components": {"cards": {
      "gap": "10px", "at": [{"from": 401, "to": 401, "wrap": false}], "children": [
        {"name": "first", "min": 160}, {"name": "second", "min": 160},
        {"name": "offer", "min": 200, "at": [{"to": 400, "min": 160}]}]}}}
    `
  expected = """
    screen_width,row,row_width,gap,line,spare,overflow,child,x,width
    400,cards,400,10,1,0,0,first,0,195
    400,cards,400,10,1,0,0,second,205,195
    400,cards,400,10,2,205,0,offer,0,195
    401,cards,401,10,1,0,139,first,0,160
    401,cards,401,10,1,0,139,second,170,160
    401,cards,401,10,1,0,139,offer,340,200
    402,cards,402,10,1,0,0,first,0,196
    402,cards,402,10,1,0,0,second,206,196
    402,cards,402,10,2,0,0,offer,0,402

    """
  with_tool(() => {
    write_file("kit", kit)
    expect run_command("measure kit --from 400 --to 402") == CommandResult { stdout: expected }
  })
}

test "both commands refuse a contradiction that's outside their range" with scenarios {
  kit = `
    {"layouts": {"page": {"children": [{"name": "menu", "min": 100, "at": [
      {"from": 2000, "min": 300}, {"from": 2560, "to": 3000, "max": 280}]}]}}}
    `
  command = each("compare", "measure")
  with_tool(() => {
    write_file("kit", kit)
    expect run_command("{command} kit --from 400 --to 400") == CommandResult {
      exit_code: 2,
      stderr: "widths: page/menu: min is above max at width 2560\n",
    }
  })
}

const shop_kit = `
  {"spacing": {"sm": "0.5rem", "md": "1rem"},
   "layouts": {"shop": {"gap": "md", "at": [{"to": 599, "gap": "sm"}], "children": [
     {"name": "menu", "basis": 200, "grow": 0, "shrink": 0, "at": [{"to": 599, "hidden": true}],
      "row": {"children": [{"name": "icon", "max": 40}, {"name": "links"}]}},
     {"name": "goods"}, {"name": "cart", "basis": 100, "grow": 0, "shrink": 0}]}}}
  `

test "a hidden child takes no room and no gap, and nothing inside it is printed" with scenarios {
  expected = """
    screen_width,row,row_width,gap,line,spare,overflow,child,x,width
    599,shop,599,8,1,0,0,goods,0,491
    599,shop,599,8,1,0,0,cart,499,100
    600,shop,600,16,1,0,0,menu,0,200
    600,shop,600,16,1,0,0,goods,216,268
    600,shop,600,16,1,0,0,cart,500,100
    600,shop/menu,200,0,1,0,0,icon,0,40
    600,shop/menu,200,0,1,0,0,links,40,160

    """
  with_tool(() => {
    write_file("kit", shop_kit)
    expect run_command("measure kit --from 599 --to 600") == CommandResult { stdout: expected }
  })
}

test "a later breakpoint wins field by field, and the basis follows the min in force"
    with scenarios {
  kit = `
    {"layouts": {"page": {"gap": "10px", "children": [
      {"name": "side", "min": 100, "grow": 0, "at": [
        {"to": 403, "min": 60}, {"to": 401, "hidden": true}, {"from": 401, "to": 402, "basis": 80},
        {"from": 401, "to": 401, "hidden": false, "basis": 70}]},
      {"name": "main"}]}}}
    `
  expected = """
    screen_width,row,row_width,gap,line,spare,overflow,child,x,width
    400,page,400,10,1,0,0,main,0,400
    401,page,401,10,1,0,0,side,0,70
    401,page,401,10,1,0,0,main,80,321
    402,page,402,10,1,0,0,side,0,80
    402,page,402,10,1,0,0,main,90,312
    403,page,403,10,1,0,0,side,0,60
    403,page,403,10,1,0,0,main,70,333
    404,page,404,10,1,0,0,side,0,100
    404,page,404,10,1,0,0,main,110,294

    """
  with_tool(() => {
    write_file("kit", kit)
    expect run_command("measure kit --from 400 --to 404") == CommandResult { stdout: expected }
  })
}

test "a row's children can go by its width, and the rows inside it don't" with scenarios {
  kit = `
    {"components": {"buy": {
       "by": "row", "gap": "8px", "at": [{"to": 299, "gap": "4px"}], "children": [
         {"name": "photo", "basis": 80, "grow": 0, "shrink": 0,
          "at": [{"to": 299, "hidden": true}]},
         {"name": "title",
          "row": {"children": [{"name": "badge", "at": [{"from": 800, "hidden": true}]}]}},
         {"name": "button", "basis": 60, "grow": 0, "shrink": 0}]}},
     "layouts": {"page": {"children": [
       {"name": "side", "basis": 299, "grow": 0, "shrink": 0, "use": "buy"},
       {"name": "main", "use": "buy"}]}}}
    `
  expected = """
    screen_width,row,row_width,gap,line,spare,overflow,child,x,width
    800,buy,800,8,1,0,0,photo,0,80
    800,buy,800,8,1,0,0,title,88,644
    800,buy,800,8,1,0,0,button,740,60
    800,buy/title,644,0,1,644,0,,,
    800,page,800,0,1,0,0,side,0,299
    800,page,800,0,1,0,0,main,299,501
    800,page/side,299,4,1,0,0,title,0,235
    800,page/side,299,4,1,0,0,button,239,60
    800,page/side/title,235,0,1,235,0,,,
    800,page/main,501,8,1,0,0,photo,0,80
    800,page/main,501,8,1,0,0,title,88,345
    800,page/main,501,8,1,0,0,button,441,60
    800,page/main/title,345,0,1,345,0,,,

    """
  with_tool(() => {
    write_file("kit", kit)
    expect run_command("measure kit --from 800 --to 800") == CommandResult { stdout: expected }
  })
}

test "compare notes a hidden child, and compares its siblings with their own old places"
    with scenarios {
  expected = """
    # Width changes

    Screen widths 590 to 610 px, with a tolerance of 2 px.

    - Layout `shop` shifts at 590–610.

    ## Layout `shop`

    ### In `shop`

    - `menu` is hidden at 590–599.
    - `goods` is wider at 590–599 (most at 590: 258 → 482 px).
    - `goods` moves left at 590–599 (most at 590: 216 → 0 px).

    ### In `shop/menu`

    - `links` is wider at 600–610 (most at 600: 100 → 160 px).
    - The row has less spare room at 600–610 (most at 600: 60 → 0 px).

    """
  with_tool(() => {
    write_file("kit", shop_kit)
    expect run_command("compare kit --from 590 --to 610")
      == CommandResult { exit_code: 1, stdout: expected }
  })
}

test "being hidden is a shift with any tolerance, and isn't noted inside a hidden child"
    with scenarios {
  kit = `
    {"components": {"nav": {"children": [
       {"name": "home"},
       {"name": "help", "basis": 50, "grow": 0, "shrink": 0,
        "at": [{"to": 404, "hidden": true}, {"from": 409, "hidden": true}]}]}},
     "layouts": {
       "page": {"children": [
         {"name": "top", "basis": 200, "grow": 0, "shrink": 0, "use": "nav",
          "at": [{"to": 402, "hidden": true}]},
         {"name": "main"}]},
       "plain": {"children": [{"name": "main", "at": [{"to": 399, "hidden": true}]}]}}}
    `
  expected = """
    # Width changes

    Screen widths 400 to 410 px, with a tolerance of 1000 px.

    - Component `nav` shifts at 400–404, 409–410.
    - Layout `page` shifts at 400–404, 409–410.
    - Layout `plain` doesn't shift.

    ## Component `nav`

    ### In `nav`

    - `help` is hidden at 400–404, 409–410.

    ### In `page/top`

    - `help` is hidden at 403–404, 409–410.

    ## Layout `page`

    ### In `page`

    - `top` is hidden at 400–402.

    """
  with_tool(() => {
    write_file("kit", kit)
    expect run_command("compare kit --from 400 --to 410 --tolerance 1000")
      == CommandResult { exit_code: 1, stdout: expected }
  })
}

const breakpoints_example: Str = embed "../example/breakpoints.json"

test "the example of breakpoints prints what README.md shows" with scenarios {
  expected = """
    screen_width,row,row_width,gap,line,spare,overflow,child,x,width
    599,bakery,599,8,1,0,0,cakes,0,491
    599,bakery,599,8,1,0,0,cart,499,100
    600,bakery,600,16,1,0,0,menu,0,120
    600,bakery,600,16,1,0,0,cakes,136,348
    600,bakery,600,16,1,0,0,cart,500,100

    """
  with_tool(() => {
    write_file("kit", breakpoints_example)
    expect run_command("measure kit --from 599 --to 600") == CommandResult { stdout: expected }
  })
}

const bar_kit = `
  {"layouts": {"bar": {"gap": "8px", "odd_pixels": "search", "children": [
    {"name": "logo", "min": 80}, {"name": "links", "min": 200}, {"name": "search", "min": 140},
    {"name": "account", "min": 96}]}}}
  `

test "the named child takes the odd pixels of a row that grows" with scenarios {
  expected = """
    screen_width,row,row_width,gap,line,spare,overflow,child,x,width
    800,bar,800,8,1,0,0,logo,0,145
    800,bar,800,8,1,0,0,links,153,265
    800,bar,800,8,1,0,0,search,426,205
    800,bar,800,8,1,0,0,account,639,161
    801,bar,801,8,1,0,0,logo,0,145
    801,bar,801,8,1,0,0,links,153,265
    801,bar,801,8,1,0,0,search,426,206
    801,bar,801,8,1,0,0,account,640,161
    802,bar,802,8,1,0,0,logo,0,145
    802,bar,802,8,1,0,0,links,153,265
    802,bar,802,8,1,0,0,search,426,207
    802,bar,802,8,1,0,0,account,641,161
    803,bar,803,8,1,0,0,logo,0,145
    803,bar,803,8,1,0,0,links,153,265
    803,bar,803,8,1,0,0,search,426,208
    803,bar,803,8,1,0,0,account,642,161
    804,bar,804,8,1,0,0,logo,0,146
    804,bar,804,8,1,0,0,links,154,266
    804,bar,804,8,1,0,0,search,428,206
    804,bar,804,8,1,0,0,account,642,162

    """
  with_tool(() => {
    write_file("kit", bar_kit)
    expect run_command("measure kit --from 800 --to 804") == CommandResult { stdout: expected }
  })
}

test "the named child gives up the odd pixels of a row that shrinks" with scenarios {
  kit = `
    {"layouts": {"page": {"odd_pixels": "title", "children": [
      {"name": "title", "basis": 300, "shrink": 2}, {"name": "date", "basis": 100},
      {"name": "tag", "min": 58, "basis": 60}, {"name": "author", "basis": 150},
      {"name": "share", "basis": 90, "shrink": 3}]}}}
    `
  expected = """
    screen_width,row,row_width,gap,line,spare,overflow,child,x,width
    677,page,677,0,1,0,0,title,0,294
    677,page,677,0,1,0,0,date,294,97
    677,page,677,0,1,0,0,tag,391,58
    677,page,677,0,1,0,0,author,449,147
    677,page,677,0,1,0,0,share,596,81
    678,page,678,0,1,0,0,title,0,292
    678,page,678,0,1,0,0,date,292,98
    678,page,678,0,1,0,0,tag,390,58
    678,page,678,0,1,0,0,author,448,148
    678,page,678,0,1,0,0,share,596,82
    679,page,679,0,1,0,0,title,0,293
    679,page,679,0,1,0,0,date,293,98
    679,page,679,0,1,0,0,tag,391,58
    679,page,679,0,1,0,0,author,449,148
    679,page,679,0,1,0,0,share,597,82
    680,page,680,0,1,0,0,title,0,293
    680,page,680,0,1,0,0,date,293,98
    680,page,680,0,1,0,0,tag,391,58
    680,page,680,0,1,0,0,author,449,148
    680,page,680,0,1,0,0,share,597,83

    """
  with_tool(() => {
    write_file("kit", kit)
    expect run_command("measure kit --from 677 --to 680") == CommandResult { stdout: expected }
  })
}

test "a component keeps its odd_pixels where it's used, and no row inherits it" with scenarios {
  kit = `
    {"components": {"tabs": {"odd_pixels": "more", "children": [
       {"name": "one"}, {"name": "two"}, {"name": "three"}, {"name": "more", "min": 20}]}},
     "layouts": {"page": {"gap": "10px", "odd_pixels": "main", "children": [
       {"name": "icon", "max": 40}, {"name": "side", "min": 100},
       {"name": "main", "min": 200, "grow": 2, "use": "tabs"},
       {"name": "ads", "min": 50,
        "row": {"children": [{"name": "a"}, {"name": "b"}, {"name": "c"}]}}]}}}
    `
  expected = """
    screen_width,row,row_width,gap,line,spare,overflow,child,x,width
    802,tabs,802,0,1,0,0,one,0,195
    802,tabs,802,0,1,0,0,two,195,195
    802,tabs,802,0,1,0,0,three,390,195
    802,tabs,802,0,1,0,0,more,585,217
    803,tabs,803,0,1,0,0,one,0,195
    803,tabs,803,0,1,0,0,two,195,195
    803,tabs,803,0,1,0,0,three,390,195
    803,tabs,803,0,1,0,0,more,585,218
    802,page,802,10,1,0,0,icon,0,40
    802,page,802,10,1,0,0,side,50,195
    802,page,802,10,1,0,0,main,255,392
    802,page,802,10,1,0,0,ads,657,145
    802,page/main,392,0,1,0,0,one,0,93
    802,page/main,392,0,1,0,0,two,93,93
    802,page/main,392,0,1,0,0,three,186,93
    802,page/main,392,0,1,0,0,more,279,113
    802,page/ads,145,0,1,0,0,a,0,48
    802,page/ads,145,0,1,0,0,b,48,49
    802,page/ads,145,0,1,0,0,c,97,48
    803,page,803,10,1,0,0,icon,0,40
    803,page,803,10,1,0,0,side,50,195
    803,page,803,10,1,0,0,main,255,393
    803,page,803,10,1,0,0,ads,658,145
    803,page/main,393,0,1,0,0,one,0,93
    803,page/main,393,0,1,0,0,two,93,93
    803,page/main,393,0,1,0,0,three,186,93
    803,page/main,393,0,1,0,0,more,279,114
    803,page/ads,145,0,1,0,0,a,0,48
    803,page/ads,145,0,1,0,0,b,48,49
    803,page/ads,145,0,1,0,0,c,97,48

    """
  with_tool(() => {
    write_file("kit", kit)
    expect run_command("measure kit --from 802 --to 803") == CommandResult { stdout: expected }
  })
}

test "odd pixels are spread if the named child is hidden, or has no weight in force"
    with scenarios {
  kit = `
    {"layouts": {"page": {"odd_pixels": "search", "children": [
      {"name": "logo", "min": 80}, {"name": "links", "min": 200},
      {"name": "search", "min": 140, "at": [
        {"from": 803, "to": 803, "hidden": true}, {"from": 804, "to": 804, "grow": 0},
        {"from": 805, "shrink": 0}]},
      {"name": "account", "min": 95}]}}}
    `
  expected = """
    screen_width,row,row_width,gap,line,spare,overflow,child,x,width
    802,page,802,0,1,0,0,logo,0,151
    802,page,802,0,1,0,0,links,151,271
    802,page,802,0,1,0,0,search,422,214
    802,page,802,0,1,0,0,account,636,166
    803,page,803,0,1,0,0,logo,0,223
    803,page,803,0,1,0,0,links,223,342
    803,page,803,0,1,0,0,account,565,238
    804,page,804,0,1,0,0,logo,0,176
    804,page,804,0,1,0,0,links,176,297
    804,page,804,0,1,0,0,search,473,140
    804,page,804,0,1,0,0,account,613,191
    805,page,805,0,1,0,0,logo,0,152
    805,page,805,0,1,0,0,links,152,272
    805,page,805,0,1,0,0,search,424,214
    805,page,805,0,1,0,0,account,638,167

    """
  with_tool(() => {
    write_file("kit", kit)
    expect run_command("measure kit --from 802 --to 805") == CommandResult { stdout: expected }
  })
}

test "odd pixels are spread in a row that wraps" with scenarios {
  expected = """
    screen_width,row,row_width,gap,line,spare,overflow,child,x,width
    538,bar,538,8,1,0,0,logo,0,114
    538,bar,538,8,1,0,0,links,122,234
    538,bar,538,8,1,0,0,search,364,174
    538,bar,538,8,2,0,0,account,0,538
    539,bar,539,8,1,0,0,logo,0,114
    539,bar,539,8,1,0,0,links,122,235
    539,bar,539,8,1,0,0,search,365,174
    539,bar,539,8,2,0,0,account,0,539
    540,bar,540,8,1,0,0,logo,0,80
    540,bar,540,8,1,0,0,links,88,200
    540,bar,540,8,1,0,0,search,296,140
    540,bar,540,8,1,0,0,account,444,96
    541,bar,541,8,1,0,0,logo,0,80
    541,bar,541,8,1,0,0,links,88,200
    541,bar,541,8,1,0,0,search,296,141
    541,bar,541,8,1,0,0,account,445,96
    542,bar,542,8,1,0,0,logo,0,80
    542,bar,542,8,1,0,0,links,88,200
    542,bar,542,8,1,0,0,search,296,142
    542,bar,542,8,1,0,0,account,446,96
    543,bar,543,8,1,0,0,logo,0,80
    543,bar,543,8,1,0,0,links,88,200
    543,bar,543,8,1,0,0,search,296,143
    543,bar,543,8,1,0,0,account,447,96

    """
  with_tool(() => {
    write_file("kit", bar_kit)
    expect run_command("measure kit --from 538 --to 543") == CommandResult { stdout: expected }
  })
}

test "the named child takes the odd pixels when one before it is hidden" with scenarios {
  kit = `
    {"layouts": {"page": {"odd_pixels": "c", "children": [
      {"name": "a", "at": [{"hidden": true}]}, {"name": "b"}, {"name": "c", "min": 10},
      {"name": "d"}]}}}
    `
  with_tool(() => {
    write_file("kit", kit)
    expect run_command("measure kit --from 42 --to 42").stdout.lines()[1..]
      == ["42,page,42,0,1,0,0,b,0,10", "42,page,42,0,1,0,0,c,10,22", "42,page,42,0,1,0,0,d,32,10"]
  })
}

test "compare notes what odd_pixels changes" with scenarios {
  kit = `
    {"layouts": {"bar": {"odd_pixels": "search", "children": [
      {"name": "home", "min": 40}, {"name": "shop", "min": 40}, {"name": "blog", "min": 40},
      {"name": "help", "min": 40}, {"name": "search", "min": 140}]}}}
    `
  expected = """
    # Width changes

    Screen widths 800 to 805 px, with a tolerance of 2 px.

    - Layout `bar` shifts at 803–804.

    ## Layout `bar`

    ### In `bar`

    - `help` moves left at 804 (most at 804: 422.4 → 420 px).
    - `search` is wider at 803–804 (most at 804: 240.8 → 244 px).
    - `search` moves left at 803–804 (most at 804: 563.2 → 560 px).

    """
  with_tool(() => {
    write_file("kit", kit)
    expect run_command("compare kit --from 800 --to 805")
      == CommandResult { exit_code: 1, stdout: expected }
  })
}

test "both commands refuse odd_pixels for another row's child, or in a breakpoint" with scenarios {
  too_deep = `
    {"layouts": {"page": {"odd_pixels": "search", "children": [
      {"name": "header", "row": {"children": [{"name": "search"}]}}]}}}
    `
  in_breakpoint = `
    {"layouts": {"page": {
      "at": [{"to": 599, "odd_pixels": "main"}], "children": [{"name": "main"}]}}}
    `
  command = each("compare", "measure")
  with_tool(() => {
    write_file("kit", too_deep)
    expect run_command("{command} kit --from 400 --to 400")
      == CommandResult { exit_code: 2, stderr: "widths: page: no child is named search\n" }

    write_file("kit", in_breakpoint)
    refused = run_command("{command} kit --from 400 --to 400")
    expect refused.exit_code == 2 and refused.stdout == ""
    expect refused.stderr.starts_with(`widths: "layouts.page.at[0].odd_pixels"`)
  })
}

// A layout whose children come in runs, each with a count and the fields that they share.
fn kit_of_runs(runs: [(Int, Str)], gap: Pixels = 0) -> Text {
  children = runs.flat_map(((count, fields)) => List<Text>.filled(count, fields))
  page_of(row_of(children, "\"gap\": \"{gap}px\""))
}

// The widths that `measure` prints for each line, followed by any spare room.
fn measured_lines(screen_width: Pixels) -> List<Text> {
  printed = run_command("measure kit --from {screen_width} --to {screen_width}").stdout
  records = printed.lines()[1..].map(record => record.split(',').filter_map(cell => cell.to_int()))
  var found = List<Text>(), line = List<Text>()
  for record in records {
    [_, row_width, _, _, spare, _, x, width] = record else panic("a number is missing")
    line.push("{width}")
    if x + width + spare == row_width {
      if spare > 0 { line.push("and {spare} spare") }
      found.push(replace(edit line, []).join(" "))
    }
  }

  found
}

test "rounding doesn't build up when several sets of identical siblings wrap" with scenarios {
  sets: List<(Int, Str)> = [(15, `"min": 96`), (6, `"min": 80`), (3, `"min": 250`)]
  above: List<Text> = [
    "101 101 101 101 100 101 101 101",
    "101 101 101 101 100 101 101 101",
    "101 101 101 101 100 303",
  ]

  form =
    `"min": 50, "row": {"children": [{"name": "field", "min": 160}, {"name": "go", "min": 48}]}`
  with_tool(() => {
    write_file("kit", kit_of_runs(sets + [(1, `"min": 50`)]))
    expect measured_lines(807) == above + ["303 302 202"]
    expect measured_lines(808) == [
      "101 101 101 101 101 101 101 101",
      "101 101 101 101 101 101 101 101",
      "101 101 101 101 101 303",
      "303 303 202",
    ]

    write_file("kit", kit_of_runs(sets))
    expect measured_lines(807) == above + ["302 302 and 203 spare"]

    write_file("kit", kit_of_runs(sets + [(1, form)]))
    expect measured_lines(807) == above + ["303 302 202", "202", "202"]
  })
}

test "one more pixel of screen doesn't make a wrapped row's last child jump" with scenarios {
  runs: List<(Int, Str)> = [
    (6, `"min": 120`),
    (9, `"min": 48`),
    (6, `"min": 160`),
    (5, `"min": 96`),
    (1, `"min": 50`),
  ]
  with_tool(() => {
    write_file("kit", kit_of_runs(runs, gap: 8))
    expect measured_lines(868) == [
      "127 128 127 128 127 128 55",
      "55 56 55 56 55 56 55 55 177 176",
      "176 177 176 176 131",
      "131 131 131 130 313",
    ]

    expect measured_lines(869) == [
      "128 127 128 127 128 127 56",
      "56 55 56 55 56 55 56 56 176 176",
      "176 176 177 176 132",
      "132 132 132 133 308",
    ]
  })
}

test "a grid that fits exactly has no hole, and compare reports none" with scenarios {
  var notes = List<Text>()
  for i in 0..24 {
    if i >= 8 {
      notes.push("- `c{i}` wraps to a later line at 800 (most at 800: line {i / 8 + 1}).")
    }

    notes.push("- `c{i}` is wider at 800 (most at 800: {if i < 15 { 96 } else { 88 }} → 100 px).")
    if 0 < i < 8 {
      notes.push("- `c{i}` moves right at 800 (most at 800: {96 * i} → {100 * i} px).")
    }
  }

  notes.push("- The row overflows less at 800 (most at 800: 1432 → 0 px).")
  with_tool(() => {
    write_file("kit", kit_of_runs([(15, `"min": 96`), (9, `"min": 88`)]))
    expect measured_lines(800) == List<Text>.filled(3, "100 100 100 100 100 100 100 100")
    expect measured_lines(799) == List<Text>.filled(3, "100 100 100 100 99 100 100 100")

    compared = run_command("compare kit --from 800 --to 800")
    expect compared.exit_code == 1 and compared.stdout.lines()[10..].join("\n") == notes.join("\n")
  })
}

test "a half goes left on a line whose children are narrower than their bases" with scenarios {
  with_tool(() => {
    write_file("kit", kit_of_runs([(7, `"min": 90, "basis": 150`), (1, `"min": 50`)]))
    expect measured_lines(401) == ["100 100 101 100", "100 100 101 100"]
    expect measured_lines(402) == ["100 101 100 101", "100 101 100 101"]
    expect measured_lines(403) == ["101 100 101 101", "101 100 101 101"]
  })
}

test "a neighbor of identical siblings loses nothing if there's nothing to round" with scenarios {
  hero = `"basis": 400, "grow": 0, "shrink": 0`
  with_tool(() => {
    write_file("kit", kit_of_runs([
      (1, `"min": 100`),
      (1, hero),
      (3, `"min": 100`),
      (1, `"min": 196`),
    ]))
    expect measured_lines(500) == ["100 400", "100 100 100 200"]
  })
}
