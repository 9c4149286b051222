// Rows that wrap, and identical siblings on different lines.
import server/scenarios { CommandResult, run_command, write_file }
import ../kit_texts { page_of, row_of }
import ../main { with_tool }
import ../units { Pixels }

test "each line has its own spare room or overflow, and unused spacing is ignored" with scenarios {
  kit = `
    {"spacing": {"hair": "0.2rem", "gutter": "hair", "unused": "nothing"},
     "layouts": {"page": {"gap": "gutter", "children": [
       {"name": "icon", "min": 40, "max": 40}, {"name": "tag", "min": 50, "max": 60},
       {"name": "table", "min": 500}, {"name": "note", "min": 100}]}}}
    `
  expected = """
    screen_width,row,row_width,gap,line,spare,overflow,child,x,width
    400,page,400,3,1,297,0,icon,0,40
    400,page,400,3,1,297,0,tag,43,60
    400,page,400,3,2,0,100,table,0,500
    400,page,400,3,3,0,0,note,0,400

    """
  with_tool(() => {
    write_file("kit", kit)
    expect run_command("measure kit --from 400 --to 400") == CommandResult { stdout: expected }
  })
}

test "a child matches a squeezed twin, even on a line with room to spare" with scenarios {
  kit = `
    {"layouts": {"page": {"children": [
      {"name": "a"}, {"name": "b", "min": 400}, {"name": "c", "min": 100, "max": 100},
      {"name": "d"}]}}}
    `
  expected = """
    screen_width,row,row_width,gap,line,spare,overflow,child,x,width
    400,page,400,0,1,0,0,a,0,0
    400,page,400,0,1,0,0,b,0,400
    400,page,400,0,2,300,0,c,0,100
    400,page,400,0,2,300,0,d,100,0
    401,page,401,0,1,0,0,a,0,1
    401,page,401,0,1,0,0,b,1,400
    401,page,401,0,2,301,0,c,0,100
    401,page,401,0,2,301,0,d,100,0

    """
  with_tool(() => {
    write_file("kit", kit)
    expect run_command("measure kit --from 400 --to 401") == CommandResult { stdout: expected }
  })
}

test "a child with no min can get 0 px from its twin, and a name is printed unchanged"
    with scenarios {
  kit = `
    {"layouts": {"page": {"children": [
      {"name": "a"}, {"name": "b", "min": 100}, {"name": "c", "min": 30, "max": 30},
      {"name": "=1+1"}]}}}
    `
  with_tool(() => {
    write_file("kit", kit)
    expect run_command("measure kit --from 100 --to 100").stdout.lines().last()
      == "100,page,100,0,2,70,0,=1+1,30,0"
  })
}

// A layout whose children come in runs, each with a count and the fields that they share.
fn kit_of_runs(runs: [(Int, Str)], gap: Pixels = 0) -> Text {
  children = runs.flat_map(((count, fields)) => List<Text>.filled(count, fields))
  page_of(row_of(children, "\"gap\": \"{gap}px\""))
}

// The widths that `measure` prints for each line, followed by any spare room.
fn measured_lines(screen_width: Pixels) -> List<Text> {
  printed = run_command("measure kit --from {screen_width} --to {screen_width}").stdout
  records = printed.lines()[1..].map(record => record.split(',').filter_map(cell => cell.to_int()))
  var found = List<Text>(), line = List<Text>()
  for record in records {
    [_, row_width, _, _, spare, _, x, width] = record else panic("a number is missing")
    line.push("{width}")
    if x + width + spare == row_width {
      if spare > 0 { line.push("and {spare} spare") }
      found.push(replace(edit line, []).join(" "))
    }
  }

  found
}

test "rounding doesn't build up when several sets of identical siblings wrap" with scenarios {
  sets: List<(Int, Str)> = [(15, `"min": 96`), (6, `"min": 80`), (3, `"min": 250`)]
  above: List<Text> = [
    "101 101 101 101 100 101 101 101",
    "101 101 101 101 100 101 101 101",
    "101 101 101 101 100 303",
  ]

  form =
    `"min": 50, "row": {"children": [{"name": "field", "min": 160}, {"name": "go", "min": 48}]}`
  with_tool(() => {
    write_file("kit", kit_of_runs(sets + [(1, `"min": 50`)]))
    expect measured_lines(807) == above + ["303 302 202"]
    expect measured_lines(808) == [
      "101 101 101 101 101 101 101 101",
      "101 101 101 101 101 101 101 101",
      "101 101 101 101 101 303",
      "303 303 202",
    ]

    write_file("kit", kit_of_runs(sets))
    expect measured_lines(807) == above + ["302 302 and 203 spare"]

    write_file("kit", kit_of_runs(sets + [(1, form)]))
    expect measured_lines(807) == above + ["303 302 202", "202", "202"]
  })
}

test "one more pixel of screen doesn't make a wrapped row's last child jump" with scenarios {
  runs: List<(Int, Str)> = [
    (6, `"min": 120`),
    (9, `"min": 48`),
    (6, `"min": 160`),
    (5, `"min": 96`),
    (1, `"min": 50`),
  ]
  with_tool(() => {
    write_file("kit", kit_of_runs(runs, gap: 8))
    expect measured_lines(868) == [
      "127 128 127 128 127 128 55",
      "55 56 55 56 55 56 55 55 177 176",
      "176 177 176 176 131",
      "131 131 131 130 313",
    ]

    expect measured_lines(869) == [
      "128 127 128 127 128 127 56",
      "56 55 56 55 56 55 56 56 176 176",
      "176 176 177 176 132",
      "132 132 132 133 308",
    ]
  })
}

test "a grid that fits exactly has no hole, and compare reports none" with scenarios {
  var notes = List<Text>()
  for i in 0..24 {
    if i >= 8 {
      notes.push("- `c{i}` wraps to a later line at 800 (most at 800: line {i / 8 + 1}).")
    }

    notes.push("- `c{i}` is wider at 800 (most at 800: {if i < 15 { 96 } else { 88 }} → 100 px).")
    if 0 < i < 8 {
      notes.push("- `c{i}` moves right at 800 (most at 800: {96 * i} → {100 * i} px).")
    }
  }

  notes.push("- The row overflows less at 800 (most at 800: 1432 → 0 px).")
  with_tool(() => {
    write_file("kit", kit_of_runs([(15, `"min": 96`), (9, `"min": 88`)]))
    expect measured_lines(800) == List<Text>.filled(3, "100 100 100 100 100 100 100 100")
    expect measured_lines(799) == List<Text>.filled(3, "100 100 100 100 99 100 100 100")

    compared = run_command("compare kit --from 800 --to 800")
    expect compared.exit_code == 1 and compared.stdout.lines()[10..].join("\n") == notes.join("\n")
  })
}

test "a half goes left on a line whose children are narrower than their bases" with scenarios {
  with_tool(() => {
    write_file("kit", kit_of_runs([(7, `"min": 90, "basis": 150`), (1, `"min": 50`)]))
    expect measured_lines(401) == ["100 100 101 100", "100 100 101 100"]
    expect measured_lines(402) == ["100 101 100 101", "100 101 100 101"]
    expect measured_lines(403) == ["101 100 101 101", "101 100 101 101"]
  })
}

test "a neighbor of identical siblings loses nothing if there's nothing to round" with scenarios {
  hero = `"basis": 400, "grow": 0, "shrink": 0`
  with_tool(() => {
    write_file("kit", kit_of_runs([
      (1, `"min": 100`),
      (1, hero),
      (3, `"min": 100`),
      (1, `"min": 196`),
    ]))
    expect measured_lines(500) == ["100 400", "100 100 100 200"]
  })
}
