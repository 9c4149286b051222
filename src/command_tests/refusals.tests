// Kits that make the commands exit with 2. ../kits.tests has every reason for refusing one.
import server/scenarios { CommandResult, run_command, write_file }
import ../kit_texts { holding, kit_of, named, row_of, using }
import ../main { with_tool }

test "components that use each other are refused" with scenarios {
  kit = `
    {"components": {
      "card": {"children": [{"name": "body", "use": "list"}]},
      "list": {"children": [{"name": "item", "use": "card"}]}}}
    `
  with_tool(() => {
    write_file("kit", kit)
    expect run_command("measure kit --from 400 --to 400") == CommandResult {
      exit_code: 2,
      stderr: "widths: card/body/item: card is used inside itself\n",
    }
  })
}

test "spacing names that define each other are refused" with scenarios {
  kit = `
    {"spacing": {"sm": "gutter", "gutter": "sm"},
     "layouts": {"page": {"gap": "gutter", "children": [{"name": "a"}]}}}
    `
  with_tool(() => {
    write_file("kit", kit)
    expect run_command("compare kit --from 400 --to 400") == CommandResult {
      exit_code: 2,
      stderr: "widths: page: the spacing \"gutter\" is defined by itself\n",
    }
  })
}

test "both commands refuse a breakpoint whose from is above its to" with scenarios {
  kit = `
    {"layouts": {"page": {
      "at": [{"from": 600, "to": 599, "gap": "8px"}], "children": [{"name": "main"}]}}}
    `
  command = each("compare", "measure")
  with_tool(() => {
    write_file("kit", kit)
    expect run_command("{command} kit --from 400 --to 400") == CommandResult {
      exit_code: 2,
      stderr: "widths: \"layouts.page.at[0]\": from is above to\n",
    }
  })
}

test "both commands refuse a contradiction that's outside their range" with scenarios {
  kit = `
    {"layouts": {"page": {"children": [{"name": "menu", "min": 100, "at": [
      {"from": 2000, "min": 300}, {"from": 2560, "to": 3000, "max": 280}]}]}}}
    `
  command = each("compare", "measure")
  with_tool(() => {
    write_file("kit", kit)
    expect run_command("{command} kit --from 400 --to 400") == CommandResult {
      exit_code: 2,
      stderr: "widths: page/menu: min is above max at width 2560\n",
    }
  })
}

test "both commands refuse odd_pixels for another row's child, or in a breakpoint" with scenarios {
  too_deep = `
    {"layouts": {"page": {"odd_pixels": "search", "children": [
      {"name": "header", "row": {"children": [{"name": "search"}]}}]}}}
    `
  in_breakpoint = `
    {"layouts": {"page": {
      "at": [{"to": 599, "odd_pixels": "main"}], "children": [{"name": "main"}]}}}
    `
  command = each("compare", "measure")
  with_tool(() => {
    write_file("kit", too_deep)
    expect run_command("{command} kit --from 400 --to 400")
      == CommandResult { exit_code: 2, stderr: "widths: page: no child is named search\n" }

    write_file("kit", in_breakpoint)
    refused = run_command("{command} kit --from 400 --to 400")
    expect refused.exit_code == 2 and refused.stdout == ""
    expect refused.stderr.starts_with(`widths: "layouts.page.at[0].odd_pixels"`)
  })
}

// The components have 9, 100, 909 and 9,100 children, and the layouts 81,909 and 7,966 + `plain`.
fn large_kit(plain: Int) -> Text {
  components: List<Text> = [
    named("a", row_of(List<Text>.filled(9, ""))),
    named("b", row_of(List.filled(10, using("a")))),
    named("c", row_of(List.filled(9, using("b")))),
    named("d", row_of(List.filled(10, using("c")))),
  ]
  big = row_of(List.filled(9, using("d")))
  uses = List.filled(8, using("c")) + List.filled(6, using("b")) + List.filled(8, using("a"))
  rest = row_of(uses + List<Text>.filled(plain, ""))
  kit_of(components, [named("big", big), named("rest", rest)])
}

const too_large = CommandResult {
  exit_code: 2,
  stderr: "widths: the kit has more than 100000 children\n",
}

test "a kit may have 100,000 children" with scenarios {
  set_time_limit(120s)
  expected = """
    # Width changes

    Screen widths 0 to 0 px, with a tolerance of 2 px.

    - Component `a` doesn't shift.
    - Component `b` doesn't shift.
    - Component `c` doesn't shift.
    - Component `d` doesn't shift.
    - Layout `big` doesn't shift.
    - Layout `rest` doesn't shift.

    """
  with_tool(() => {
    write_file("kit", large_kit(plain: 7))
    expect run_command("compare kit --from 0 --to 0") == CommandResult { stdout: expected }
  })
}

test "both commands refuse a kit with 100,001 children" with scenarios {
  command = each("compare", "measure")
  with_tool(() => {
    write_file("kit", large_kit(plain: 8))
    expect run_command("{command} kit --from 0 --to 0") == too_large
  })
}

test "compare exits with 2, and prints no notes, if the old module fails" with scenarios {
  // Uses join shallow components into 1,000 levels, which is too deep for Python's recursion.
  var components: List<Text> = [named("27", row_of([]))]
  for index in 0..27 {
    var row = row_of([using("{index + 1}")])
    for _ in 0..36 { row = row_of([holding(row)]) }
    components.push(named("{index}", row))
  }

  with_tool(() => {
    write_file("deep", kit_of(components))
    result = run_command("compare deep --from 9 --to 9")
    expect (result.exit_code, result.stdout) == (2, "")
    expect result.stderr.starts_with("widths: the old module failed: RecursionError")
  })
}
