// The examples in README.md.
import server/scenarios { CommandResult, run_command, write_file }
import ../main { with_tool }

const breakpoints_example: Str = embed "../../example/breakpoints.json"

test "the example of breakpoints prints what README.md shows" with scenarios {
  expected = """
    screen_width,row,row_width,gap,line,spare,overflow,child,x,width
    599,bakery,599,8,1,0,0,cakes,0,491
    599,bakery,599,8,1,0,0,cart,499,100
    600,bakery,600,16,1,0,0,menu,0,120
    600,bakery,600,16,1,0,0,cakes,136,348
    600,bakery,600,16,1,0,0,cart,500,100

    """
  with_tool(() => {
    write_file("kit", breakpoints_example)
    expect run_command("measure kit --from 599 --to 600") == CommandResult { stdout: expected }
  })
}
