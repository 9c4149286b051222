// The notes on moves that only pass the tolerance when nested rows' moves are added up.
import server/scenarios { CommandResult, run_command, write_file }
import ../main { with_tool }
import ../units { Pixels }

const panel_kit = `
  {"layouts": {"page": {"children": [
    {"name": "logo", "max": 96}, {"name": "search"},
    {"name": "panel", "basis": 200, "grow": 0, "shrink": 0, "row": {"children": [
      {"name": "icon", "max": 46}, {"name": "label"},
      {"name": "button", "basis": 100, "grow": 0, "shrink": 0}]}}]}}}
  `

fn compare_panel(tolerance: Pixels) -> CommandResult {
  write_file("kit", panel_kit)
  run_command("compare kit --from 400 --to 400 --tolerance {tolerance}")
}

test "small moves in nested rows add up to a move on the screen" with scenarios {
  expected = """
    # Width changes

    Screen widths 400 to 400 px, with a tolerance of 4 px.

    - Layout `page` shifts at 400.

    ## Layout `page`

    ### In `page/panel`

    - `button` moves right on the screen at 400 (most at 400: 292 → 300 px).

    """
  with_tool(() => {
    expect compare_panel(4) == CommandResult { exit_code: 1, stdout: expected }
  })
}

test "a move on the screen of exactly the tolerance isn't a shift" with scenarios {
  expected = """
    # Width changes

    Screen widths 400 to 400 px, with a tolerance of 8 px.

    - Layout `page` doesn't shift.

    """
  with_tool(() => {
    expect compare_panel(8) == CommandResult { stdout: expected }
  })
}

test "a child that's noted as moving in its row isn't noted again for the screen" with scenarios {
  expected = """
    # Width changes

    Screen widths 400 to 400 px, with a tolerance of 3 px.

    - Layout `page` shifts at 400.

    ## Layout `page`

    ### In `page`

    - `search` is wider at 400 (most at 400: 100 → 104 px).
    - `panel` moves right at 400 (most at 400: 196 → 200 px).
    - The row has less spare room at 400 (most at 400: 4 → 0 px).

    ### In `page/panel`

    - `label` is wider at 400 (most at 400: 50 → 54 px).
    - `button` moves right at 400 (most at 400: 96 → 100 px).
    - The row has less spare room at 400 (most at 400: 4 → 0 px).

    """
  with_tool(() => {
    expect compare_panel(3) == CommandResult { exit_code: 1, stdout: expected }
  })
}

test "what moves on the screen as a whole is noted once" with scenarios {
  kit = `
    {"components": {"buy": {"children": [
       {"name": "price", "min": 54}, {"name": "stock", "basis": 54},
       {"name": "button", "basis": 100, "grow": 0, "shrink": 0, "row": {"children": [
         {"name": "icon", "basis": 20, "grow": 0, "shrink": 0}, {"name": "text"}]}}]}},
     "layouts": {"shop": {"children": [
       {"name": "menu", "min": 100}, {"name": "title", "basis": 100},
       {"name": "panel", "basis": 200, "grow": 0, "shrink": 0, "use": "buy"}]}}}
    `
  expected = """
    # Width changes

    Screen widths 390 to 400 px, with a tolerance of 4 px.

    - Component `buy` doesn't shift.
    - Layout `shop` shifts at 390–399.

    ## Component `buy`

    ### In `shop/panel`

    - `button` moves left on the screen at 392–399 (most at 392: 300 → 292 px).

    ## Layout `shop`

    ### In `shop`

    - `title` is narrower at 390–391 (most at 390: 95 → 90 px).
    - `panel` moves left at 390–391 (most at 390: 195 → 190 px).
    - The row overflows less at 390–391 (most at 390: 5 → 0 px).

    """
  with_tool(() => {
    write_file("kit", kit)
    expect run_command("compare kit --from 390 --to 400 --tolerance 4")
      == CommandResult { exit_code: 1, stdout: expected }
  })
}

test "a child's moves on the screen are noted from the narrowest screen up" with scenarios {
  first_two = `{"name": "a", "min": 25, "max": 27}, {"name": "b", "basis": 25}`
  inner = `{"children": [` + first_two + `, {"name": "c", "basis": 100}]}`
  children = first_two + `, {"name": "c", "basis": 150, "row": ` + inner + "}"
  with_tool(() => {
    write_file("kit", `{"layouts": {"page": {"children": [` + children + "]}}}")
    expect run_command("compare kit --from 180 --to 225 --tolerance 4").stdout.lines().last_items(2)
      == [
        "- `c` moves left on the screen at 180–187, 189 (most at 181: 91.56 → 85 px).",
        "- `c` moves right on the screen at 220–225 (most at 225: 115.11 → 121 px).",
      ]
  })
}

// As floats, 19 - 17.81 is more than 9 - 7.81.
test "of equal moves on the screen, a note gives the one on the narrowest screen" with scenarios {
  kit = `
    {"layouts": {"page": {"children": [
      {"name": "a", "min": 30, "row": {"children": [
        {"name": "a"},
        {"name": "b", "min": 30, "row": {"children": [
          {"name": "a", "max": 10}, {"name": "b"}, {"name": "c", "grow": 2}]}}]}},
      {"name": "b"}]}}}
    `
  with_tool(() => {
    write_file("kit", kit)
    expect run_command("compare kit --from 31 --to 63 --tolerance 1").stdout
      .lines()
      .has("- `b` moves right on the screen at 31, 47, 63 (most at 31: 7.81 → 9 px).")
  })
}
