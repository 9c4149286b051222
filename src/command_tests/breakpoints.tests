// Breakpoints and hidden children.
import server/scenarios { CommandResult, run_command, write_file }
import ../main { with_tool }

test "a row's breakpoints set its gap and its wrap, by the screen's width or its own"
    with scenarios {
  kit = `
    {"layouts": {"page": {
      "at": [{"gap": "10px", "wrap": false}, {"from": 101, "wrap": true}],
      "children": [
        {"name": "a", "min": 60},
        {"name": "b", "min": 60,
         "row": {"by": "row", "at": [{"to": 60, "gap": "0.25rem"}], "children": []}}]}}}
    `
  expected = """
    screen_width,row,row_width,gap,line,spare,overflow,child,x,width
    100,page,100,10,1,0,30,a,0,60
    100,page,100,10,1,0,30,b,70,60
    100,page/b,60,4,1,60,0,,,
    101,page,101,10,1,0,0,a,0,101
    101,page,101,10,2,0,0,b,0,101
    101,page/b,101,0,1,101,0,,,

    """
  with_tool(() => {
    write_file("kit", kit)
    expect run_command("measure kit --from 100 --to 101") == CommandResult { stdout: expected }
  })
}

test "a later breakpoint wins field by field, and the basis follows the min in force"
    with scenarios {
  kit = `
    {"layouts": {"page": {"gap": "10px", "children": [
      {"name": "side", "min": 100, "grow": 0, "at": [
        {"to": 403, "min": 60}, {"to": 401, "hidden": true}, {"from": 401, "to": 402, "basis": 80},
        {"from": 401, "to": 401, "hidden": false, "basis": 70}]},
      {"name": "main"}]}}}
    `
  expected = """
    screen_width,row,row_width,gap,line,spare,overflow,child,x,width
    400,page,400,10,1,0,0,main,0,400
    401,page,401,10,1,0,0,side,0,70
    401,page,401,10,1,0,0,main,80,321
    402,page,402,10,1,0,0,side,0,80
    402,page,402,10,1,0,0,main,90,312
    403,page,403,10,1,0,0,side,0,60
    403,page,403,10,1,0,0,main,70,333
    404,page,404,10,1,0,0,side,0,100
    404,page,404,10,1,0,0,main,110,294

    """
  with_tool(() => {
    write_file("kit", kit)
    expect run_command("measure kit --from 400 --to 404") == CommandResult { stdout: expected }
  })
}

test "siblings are identically configured if their values in force are" with scenarios {
  kit = `
    {"components": {"cards": {
      "gap": "10px", "at": [{"from": 401, "to": 401, "wrap": false}], "children": [
        {"name": "first", "min": 160}, {"name": "second", "min": 160},
        {"name": "offer", "min": 200, "at": [{"to": 400, "min": 160}]}]}}}
    `
  expected = """
    screen_width,row,row_width,gap,line,spare,overflow,child,x,width
    400,cards,400,10,1,0,0,first,0,195
    400,cards,400,10,1,0,0,second,205,195
    400,cards,400,10,2,205,0,offer,0,195
    401,cards,401,10,1,0,139,first,0,160
    401,cards,401,10,1,0,139,second,170,160
    401,cards,401,10,1,0,139,offer,340,200
    402,cards,402,10,1,0,0,first,0,196
    402,cards,402,10,1,0,0,second,206,196
    402,cards,402,10,2,0,0,offer,0,402

    """
  with_tool(() => {
    write_file("kit", kit)
    expect run_command("measure kit --from 400 --to 402") == CommandResult { stdout: expected }
  })
}

test "a row's children can go by its width, and the rows inside it don't" with scenarios {
  kit = `
    {"components": {"buy": {
       "by": "row", "gap": "8px", "at": [{"to": 299, "gap": "4px"}], "children": [
         {"name": "photo", "basis": 80, "grow": 0, "shrink": 0,
          "at": [{"to": 299, "hidden": true}]},
         {"name": "title",
          "row": {"children": [{"name": "badge", "at": [{"from": 800, "hidden": true}]}]}},
         {"name": "button", "basis": 60, "grow": 0, "shrink": 0}]}},
     "layouts": {"page": {"children": [
       {"name": "side", "basis": 299, "grow": 0, "shrink": 0, "use": "buy"},
       {"name": "main", "use": "buy"}]}}}
    `
  expected = """
    screen_width,row,row_width,gap,line,spare,overflow,child,x,width
    800,buy,800,8,1,0,0,photo,0,80
    800,buy,800,8,1,0,0,title,88,644
    800,buy,800,8,1,0,0,button,740,60
    800,buy/title,644,0,1,644,0,,,
    800,page,800,0,1,0,0,side,0,299
    800,page,800,0,1,0,0,main,299,501
    800,page/side,299,4,1,0,0,title,0,235
    800,page/side,299,4,1,0,0,button,239,60
    800,page/side/title,235,0,1,235,0,,,
    800,page/main,501,8,1,0,0,photo,0,80
    800,page/main,501,8,1,0,0,title,88,345
    800,page/main,501,8,1,0,0,button,441,60
    800,page/main/title,345,0,1,345,0,,,

    """
  with_tool(() => {
    write_file("kit", kit)
    expect run_command("measure kit --from 800 --to 800") == CommandResult { stdout: expected }
  })
}

const shop_kit = `
  {"spacing": {"sm": "0.5rem", "md": "1rem"},
   "layouts": {"shop": {"gap": "md", "at": [{"to": 599, "gap": "sm"}], "children": [
     {"name": "menu", "basis": 200, "grow": 0, "shrink": 0, "at": [{"to": 599, "hidden": true}],
      "row": {"children": [{"name": "icon", "max": 40}, {"name": "links"}]}},
     {"name": "goods"}, {"name": "cart", "basis": 100, "grow": 0, "shrink": 0}]}}}
  `

test "a hidden child takes no room and no gap, and nothing inside it is printed" with scenarios {
  expected = """
    screen_width,row,row_width,gap,line,spare,overflow,child,x,width
    599,shop,599,8,1,0,0,goods,0,491
    599,shop,599,8,1,0,0,cart,499,100
    600,shop,600,16,1,0,0,menu,0,200
    600,shop,600,16,1,0,0,goods,216,268
    600,shop,600,16,1,0,0,cart,500,100
    600,shop/menu,200,0,1,0,0,icon,0,40
    600,shop/menu,200,0,1,0,0,links,40,160

    """
  with_tool(() => {
    write_file("kit", shop_kit)
    expect run_command("measure kit --from 599 --to 600") == CommandResult { stdout: expected }
  })
}

test "compare notes a hidden child, and compares its siblings with their own old places"
    with scenarios {
  expected = """
    # Width changes

    Screen widths 590 to 610 px, with a tolerance of 2 px.

    - Layout `shop` shifts at 590–610.

    ## Layout `shop`

    ### In `shop`

    - `menu` is hidden at 590–599.
    - `goods` is wider at 590–599 (most at 590: 258 → 482 px).
    - `goods` moves left at 590–599 (most at 590: 216 → 0 px).

    ### In `shop/menu`

    - `links` is wider at 600–610 (most at 600: 100 → 160 px).
    - The row has less spare room at 600–610 (most at 600: 60 → 0 px).

    """
  with_tool(() => {
    write_file("kit", shop_kit)
    expect run_command("compare kit --from 590 --to 610")
      == CommandResult { exit_code: 1, stdout: expected }
  })
}

test "being hidden is a shift with any tolerance, and isn't noted inside a hidden child"
    with scenarios {
  kit = `
    {"components": {"nav": {"children": [
       {"name": "home"},
       {"name": "help", "basis": 50, "grow": 0, "shrink": 0,
        "at": [{"to": 404, "hidden": true}, {"from": 409, "hidden": true}]}]}},
     "layouts": {
       "page": {"children": [
         {"name": "top", "basis": 200, "grow": 0, "shrink": 0, "use": "nav",
          "at": [{"to": 402, "hidden": true}]},
         {"name": "main"}]},
       "plain": {"children": [{"name": "main", "at": [{"to": 399, "hidden": true}]}]}}}
    `
  expected = """
    # Width changes

    Screen widths 400 to 410 px, with a tolerance of 1000 px.

    - Component `nav` shifts at 400–404, 409–410.
    - Layout `page` shifts at 400–404, 409–410.
    - Layout `plain` doesn't shift.

    ## Component `nav`

    ### In `nav`

    - `help` is hidden at 400–404, 409–410.

    ### In `page/top`

    - `help` is hidden at 403–404, 409–410.

    ## Layout `page`

    ### In `page`

    - `top` is hidden at 400–402.

    """
  with_tool(() => {
    write_file("kit", kit)
    expect run_command("compare kit --from 400 --to 410 --tolerance 1000")
      == CommandResult { exit_code: 1, stdout: expected }
  })
}
