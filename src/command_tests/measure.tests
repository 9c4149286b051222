// What `measure` prints.
import server/scenarios { CommandResult, run_command, write_file }
import ../drawn_kits { DrawnKit, ExpectedRow, SmallScreen, printed_names }
import ../main { with_tool }
import ../units { Pixels }

test "measure prints every child of every component and layout" with scenarios {
  expected = """
    screen_width,row,row_width,gap,line,spare,overflow,child,x,width
    110,bar,110,10,1,0,0,logo,0,45
    110,bar,110,10,1,0,0,search,55,55
    110,shop,110,0,1,0,0,side,0,20
    110,shop,110,0,1,0,0,top,20,90
    110,shop/top,90,10,1,40,0,logo,0,50
    110,shop/top,90,10,2,0,0,search,0,90

    """
  with_tool(() => {
    expect run_command("measure small --from 110 --to 110") == CommandResult { stdout: expected }
  })
}

test "measure reports an empty row's spare room, and quotes a comma" with scenarios {
  with_tool(() => {
    write_file("empty", `{"components": {"a,b": {"children": []}}}`)
    expect run_command("measure empty --from 9 --to 9").stdout.lines()[1..]
      == [`9,"a,b",9,0,1,9,0,,,`]
  })
}

test "each printed line accounts for its row's width" with scenarios {
  with_tool(() => {
    printed = run_command("measure example --from 100 --to 800").stdout
    records =
      printed.lines()[1..].map(record => record.split(',').filter_map(cell => cell.to_int()))
    expect records.size == 701 * 17

    var next_x = 0
    for at, record in records {
      [_, row_width, gap, _, spare, overflow, x, width] = record else panic("a number is missing")
      expect x == next_x

      is_last_on_line = at + 1 == records.size or records[at + 1][6] == 0
      if is_last_on_line { expect x + width + spare - overflow == row_width }
      next_x = if is_last_on_line { 0 } else { x + width + gap }
    }
  })
}

test "printed widths follow a kit's weights" with scenarios {
  kit = `
    {"layouts": {"page": {"children": [
      {"name": "a", "basis": 100, "grow": 2, "shrink": 7},
      {"name": "b", "basis": 100, "grow": 5, "shrink": 2},
      {"name": "c", "basis": 100}]}}}
    `
  with_tool(() => {
    write_file("kit", kit)
    for (screen_width, widths) in [(380, [120, 150, 110]), (200, [30, 80, 90])] {
      printed = run_command("measure kit --from {screen_width} --to {screen_width}").stdout
      expect printed.lines()[1..].filter_map(record => record.cut_last(',').1?.to_int()) == widths
    }
  })
}

fn expected_records(row: ExpectedRow, screen_width: Pixels) -> Text {
  start = "{screen_width},{row.path},{row.width},{row.gap}"
  if row.children.is_empty() { return "{start},1,{row.width},0,,,\n" }

  var records = ""
  for child in row.children {
    line = row.lines[child.line - 1]
    records.add("{start},{child.line},{line.spare},{line.overflow},")
    records.add("{child.name},{child.x},{child.width}\n")
  }

  records
}

test "measure prints what a generated kit means" (drawn: DrawnKit, from: SmallScreen)
    with scenarios {
  kit = each(drawn.plain(), drawn)
  var expected = "screen_width,row,row_width,gap,line,spare,overflow,child,x,width\n"
  for name in printed_names {
    for screen_width in from..=from + 20 {
      for row in kit.expected_rows(name, screen_width) {
        expected.add(expected_records(row, screen_width))
      }
    }
  }

  with_tool(() => {
    write_file("kit", kit.json())
    expect run_command("measure kit --from {from} --to {from + 20}")
      == CommandResult { stdout: expected }
  })
}
