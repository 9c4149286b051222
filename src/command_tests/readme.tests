// The examples in README.md.
import server/scenarios { CommandResult, run_command, write_file }
import ../main { with_tool }

const readme: Str = embed "../../README.md"
const shop_example: Str = embed "../../example/shop.json"
const breakpoints_example: Str = embed "../../example/breakpoints.json"

// Whether README.md has this text as an indented block.
fn is_shown(text: Str) -> Bool {
  block = text.lines().map(line => "    {line}".trim_end() + "\n").join("")
  readme.contains(":\n\n{block}\n")
}

test "the first example's kit, notes and measurements are as README.md shows them" with scenarios {
  expect is_shown(shop_example)
  with_tool(() => {
    write_file("kit", shop_example)
    compared = run_command("compare kit")
    expect compared.exit_code == 1 and is_shown(compared.stdout)
    expect is_shown(run_command("measure kit --from 351 --to 352").stdout)
  })
}

test "the example of breakpoints prints what README.md shows" with scenarios {
  expected = """
    screen_width,row,row_width,gap,line,spare,overflow,child,x,width
    599,bakery,599,8,1,0,0,cakes,0,491
    599,bakery,599,8,1,0,0,cart,499,100
    600,bakery,600,16,1,0,0,menu,0,120
    600,bakery,600,16,1,0,0,cakes,136,348
    600,bakery,600,16,1,0,0,cart,500,100

    """
  with_tool(() => {
    write_file("kit", breakpoints_example)
    expect run_command("measure kit --from 599 --to 600") == CommandResult { stdout: expected }
    expect run_command("compare kit").stdout.lines().has("- `menu` is hidden at 320–599.")
  })
}
