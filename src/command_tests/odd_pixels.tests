// Rows that name a child to take their odd pixels.
import server/scenarios { CommandResult, run_command, write_file }
import ../main { with_tool }

const bar_kit = `
  {"layouts": {"bar": {"gap": "8px", "odd_pixels": "search", "children": [
    {"name": "logo", "min": 80}, {"name": "links", "min": 200}, {"name": "search", "min": 140},
    {"name": "account", "min": 96}]}}}
  `

test "the named child takes the odd pixels of a row that grows" with scenarios {
  expected = """
    screen_width,row,row_width,gap,line,spare,overflow,child,x,width
    800,bar,800,8,1,0,0,logo,0,145
    800,bar,800,8,1,0,0,links,153,265
    800,bar,800,8,1,0,0,search,426,205
    800,bar,800,8,1,0,0,account,639,161
    801,bar,801,8,1,0,0,logo,0,145
    801,bar,801,8,1,0,0,links,153,265
    801,bar,801,8,1,0,0,search,426,206
    801,bar,801,8,1,0,0,account,640,161
    802,bar,802,8,1,0,0,logo,0,145
    802,bar,802,8,1,0,0,links,153,265
    802,bar,802,8,1,0,0,search,426,207
    802,bar,802,8,1,0,0,account,641,161
    803,bar,803,8,1,0,0,logo,0,145
    803,bar,803,8,1,0,0,links,153,265
    803,bar,803,8,1,0,0,search,426,208
    803,bar,803,8,1,0,0,account,642,161
    804,bar,804,8,1,0,0,logo,0,146
    804,bar,804,8,1,0,0,links,154,266
    804,bar,804,8,1,0,0,search,428,206
    804,bar,804,8,1,0,0,account,642,162

    """
  with_tool(() => {
    write_file("kit", bar_kit)
    expect run_command("measure kit --from 800 --to 804") == CommandResult { stdout: expected }
  })
}

test "the named child gives up the odd pixels of a row that shrinks" with scenarios {
  kit = `
    {"layouts": {"page": {"odd_pixels": "title", "children": [
      {"name": "title", "basis": 300, "shrink": 2}, {"name": "date", "basis": 100},
      {"name": "tag", "min": 58, "basis": 60}, {"name": "author", "basis": 150},
      {"name": "share", "basis": 90, "shrink": 3}]}}}
    `
  expected = """
    screen_width,row,row_width,gap,line,spare,overflow,child,x,width
    677,page,677,0,1,0,0,title,0,294
    677,page,677,0,1,0,0,date,294,97
    677,page,677,0,1,0,0,tag,391,58
    677,page,677,0,1,0,0,author,449,147
    677,page,677,0,1,0,0,share,596,81
    678,page,678,0,1,0,0,title,0,292
    678,page,678,0,1,0,0,date,292,98
    678,page,678,0,1,0,0,tag,390,58
    678,page,678,0,1,0,0,author,448,148
    678,page,678,0,1,0,0,share,596,82
    679,page,679,0,1,0,0,title,0,293
    679,page,679,0,1,0,0,date,293,98
    679,page,679,0,1,0,0,tag,391,58
    679,page,679,0,1,0,0,author,449,148
    679,page,679,0,1,0,0,share,597,82
    680,page,680,0,1,0,0,title,0,293
    680,page,680,0,1,0,0,date,293,98
    680,page,680,0,1,0,0,tag,391,58
    680,page,680,0,1,0,0,author,449,148
    680,page,680,0,1,0,0,share,597,83

    """
  with_tool(() => {
    write_file("kit", kit)
    expect run_command("measure kit --from 677 --to 680") == CommandResult { stdout: expected }
  })
}

test "the named child stops at its max, and the other odd pixels stay spread" with scenarios {
  kit = `
    {"layouts": {"bar": {"gap": "8px", "odd_pixels": "search", "children": [
      {"name": "logo", "min": 80}, {"name": "links", "min": 200},
      {"name": "search", "min": 140, "max": 207}, {"name": "account", "min": 96}]}}}
    `
  expected = """
    screen_width,row,row_width,gap,line,spare,overflow,child,x,width
    802,bar,802,8,1,0,0,logo,0,145
    802,bar,802,8,1,0,0,links,153,265
    802,bar,802,8,1,0,0,search,426,207
    802,bar,802,8,1,0,0,account,641,161
    803,bar,803,8,1,0,0,logo,0,145
    803,bar,803,8,1,0,0,links,153,265
    803,bar,803,8,1,0,0,search,426,207
    803,bar,803,8,1,0,0,account,641,162
    804,bar,804,8,1,0,0,logo,0,146
    804,bar,804,8,1,0,0,links,154,266
    804,bar,804,8,1,0,0,search,428,206
    804,bar,804,8,1,0,0,account,642,162
    805,bar,805,8,1,0,0,logo,0,146
    805,bar,805,8,1,0,0,links,154,266
    805,bar,805,8,1,0,0,search,428,207
    805,bar,805,8,1,0,0,account,643,162
    806,bar,806,8,1,0,0,logo,0,147
    806,bar,806,8,1,0,0,links,155,266
    806,bar,806,8,1,0,0,search,429,207
    806,bar,806,8,1,0,0,account,644,162
    807,bar,807,8,1,0,0,logo,0,146
    807,bar,807,8,1,0,0,links,154,267
    807,bar,807,8,1,0,0,search,429,207
    807,bar,807,8,1,0,0,account,644,163

    """
  with_tool(() => {
    write_file("kit", kit)
    expect run_command("measure kit --from 802 --to 807") == CommandResult { stdout: expected }
  })
}

test "a named child with identical siblings takes only one odd pixel" with scenarios {
  kit = `
    {"layouts": {"bar": {"odd_pixels": "search", "children": [
      {"name": "a"}, {"name": "b"}, {"name": "c"}, {"name": "search"}]}}}
    `
  expected = """
    screen_width,row,row_width,gap,line,spare,overflow,child,x,width
    801,bar,801,0,1,0,0,a,0,200
    801,bar,801,0,1,0,0,b,200,200
    801,bar,801,0,1,0,0,c,400,200
    801,bar,801,0,1,0,0,search,600,201
    802,bar,802,0,1,0,0,a,0,200
    802,bar,802,0,1,0,0,b,200,200
    802,bar,802,0,1,0,0,c,400,201
    802,bar,802,0,1,0,0,search,601,201
    803,bar,803,0,1,0,0,a,0,201
    803,bar,803,0,1,0,0,b,201,201
    803,bar,803,0,1,0,0,c,402,200
    803,bar,803,0,1,0,0,search,602,201
    804,bar,804,0,1,0,0,a,0,201
    804,bar,804,0,1,0,0,b,201,201
    804,bar,804,0,1,0,0,c,402,201
    804,bar,804,0,1,0,0,search,603,201

    """
  with_tool(() => {
    write_file("kit", kit)
    expect run_command("measure kit --from 801 --to 804") == CommandResult { stdout: expected }
  })
}

test "a small named child can shrink to 0 px" with scenarios {
  kit = `
    {"layouts": {"page": {"odd_pixels": "dot", "children": [
      {"name": "c0", "basis": 100}, {"name": "c1", "basis": 100}, {"name": "c2", "basis": 100},
      {"name": "c3", "basis": 100}, {"name": "c4", "basis": 100}, {"name": "c5", "basis": 100},
      {"name": "c6", "basis": 100}, {"name": "dot", "basis": 6}]}}}
    `
  expected = """
    screen_width,row,row_width,gap,line,spare,overflow,child,x,width
    698,page,698,0,1,0,0,c0,0,99
    698,page,698,0,1,0,0,c1,99,99
    698,page,698,0,1,0,0,c2,198,99
    698,page,698,0,1,0,0,c3,297,99
    698,page,698,0,1,0,0,c4,396,99
    698,page,698,0,1,0,0,c5,495,99
    698,page,698,0,1,0,0,c6,594,99
    698,page,698,0,1,0,0,dot,693,5
    699,page,699,0,1,0,0,c0,0,100
    699,page,699,0,1,0,0,c1,100,100
    699,page,699,0,1,0,0,c2,200,100
    699,page,699,0,1,0,0,c3,300,100
    699,page,699,0,1,0,0,c4,400,100
    699,page,699,0,1,0,0,c5,500,100
    699,page,699,0,1,0,0,c6,600,99
    699,page,699,0,1,0,0,dot,699,0
    700,page,700,0,1,0,0,c0,0,100
    700,page,700,0,1,0,0,c1,100,100
    700,page,700,0,1,0,0,c2,200,100
    700,page,700,0,1,0,0,c3,300,100
    700,page,700,0,1,0,0,c4,400,100
    700,page,700,0,1,0,0,c5,500,100
    700,page,700,0,1,0,0,c6,600,100
    700,page,700,0,1,0,0,dot,700,0

    """
  with_tool(() => {
    write_file("kit", kit)
    expect run_command("measure kit --from 698 --to 700") == CommandResult { stdout: expected }
  })
}

test "a component keeps its odd_pixels where it's used, and no row inherits it" with scenarios {
  kit = `
    {"components": {"tabs": {"odd_pixels": "more", "children": [
       {"name": "one"}, {"name": "two"}, {"name": "three"}, {"name": "more", "min": 20}]}},
     "layouts": {"page": {"gap": "10px", "odd_pixels": "main", "children": [
       {"name": "icon", "max": 40}, {"name": "side", "min": 100},
       {"name": "main", "min": 200, "grow": 2, "use": "tabs"},
       {"name": "ads", "min": 50,
        "row": {"children": [{"name": "a"}, {"name": "b"}, {"name": "c"}]}}]}}}
    `
  expected = """
    screen_width,row,row_width,gap,line,spare,overflow,child,x,width
    802,tabs,802,0,1,0,0,one,0,195
    802,tabs,802,0,1,0,0,two,195,195
    802,tabs,802,0,1,0,0,three,390,195
    802,tabs,802,0,1,0,0,more,585,217
    803,tabs,803,0,1,0,0,one,0,195
    803,tabs,803,0,1,0,0,two,195,195
    803,tabs,803,0,1,0,0,three,390,195
    803,tabs,803,0,1,0,0,more,585,218
    802,page,802,10,1,0,0,icon,0,40
    802,page,802,10,1,0,0,side,50,195
    802,page,802,10,1,0,0,main,255,392
    802,page,802,10,1,0,0,ads,657,145
    802,page/main,392,0,1,0,0,one,0,93
    802,page/main,392,0,1,0,0,two,93,93
    802,page/main,392,0,1,0,0,three,186,93
    802,page/main,392,0,1,0,0,more,279,113
    802,page/ads,145,0,1,0,0,a,0,48
    802,page/ads,145,0,1,0,0,b,48,49
    802,page/ads,145,0,1,0,0,c,97,48
    803,page,803,10,1,0,0,icon,0,40
    803,page,803,10,1,0,0,side,50,195
    803,page,803,10,1,0,0,main,255,393
    803,page,803,10,1,0,0,ads,658,145
    803,page/main,393,0,1,0,0,one,0,93
    803,page/main,393,0,1,0,0,two,93,93
    803,page/main,393,0,1,0,0,three,186,93
    803,page/main,393,0,1,0,0,more,279,114
    803,page/ads,145,0,1,0,0,a,0,48
    803,page/ads,145,0,1,0,0,b,48,49
    803,page/ads,145,0,1,0,0,c,97,48

    """
  with_tool(() => {
    write_file("kit", kit)
    expect run_command("measure kit --from 802 --to 803") == CommandResult { stdout: expected }
  })
}

test "odd pixels are spread if the named child is hidden, or has no weight in force"
    with scenarios {
  kit = `
    {"layouts": {"page": {"odd_pixels": "search", "children": [
      {"name": "logo", "min": 80}, {"name": "links", "min": 200},
      {"name": "search", "min": 140, "at": [
        {"from": 803, "to": 803, "hidden": true}, {"from": 804, "to": 804, "grow": 0},
        {"from": 805, "shrink": 0}]},
      {"name": "account", "min": 95}]}}}
    `
  expected = """
    screen_width,row,row_width,gap,line,spare,overflow,child,x,width
    802,page,802,0,1,0,0,logo,0,151
    802,page,802,0,1,0,0,links,151,271
    802,page,802,0,1,0,0,search,422,214
    802,page,802,0,1,0,0,account,636,166
    803,page,803,0,1,0,0,logo,0,223
    803,page,803,0,1,0,0,links,223,342
    803,page,803,0,1,0,0,account,565,238
    804,page,804,0,1,0,0,logo,0,176
    804,page,804,0,1,0,0,links,176,297
    804,page,804,0,1,0,0,search,473,140
    804,page,804,0,1,0,0,account,613,191
    805,page,805,0,1,0,0,logo,0,152
    805,page,805,0,1,0,0,links,152,272
    805,page,805,0,1,0,0,search,424,214
    805,page,805,0,1,0,0,account,638,167

    """
  with_tool(() => {
    write_file("kit", kit)
    expect run_command("measure kit --from 802 --to 805") == CommandResult { stdout: expected }
  })
}

test "odd pixels are spread in a row that wraps" with scenarios {
  expected = """
    screen_width,row,row_width,gap,line,spare,overflow,child,x,width
    538,bar,538,8,1,0,0,logo,0,114
    538,bar,538,8,1,0,0,links,122,234
    538,bar,538,8,1,0,0,search,364,174
    538,bar,538,8,2,0,0,account,0,538
    539,bar,539,8,1,0,0,logo,0,114
    539,bar,539,8,1,0,0,links,122,235
    539,bar,539,8,1,0,0,search,365,174
    539,bar,539,8,2,0,0,account,0,539
    540,bar,540,8,1,0,0,logo,0,80
    540,bar,540,8,1,0,0,links,88,200
    540,bar,540,8,1,0,0,search,296,140
    540,bar,540,8,1,0,0,account,444,96
    541,bar,541,8,1,0,0,logo,0,80
    541,bar,541,8,1,0,0,links,88,200
    541,bar,541,8,1,0,0,search,296,141
    541,bar,541,8,1,0,0,account,445,96
    542,bar,542,8,1,0,0,logo,0,80
    542,bar,542,8,1,0,0,links,88,200
    542,bar,542,8,1,0,0,search,296,142
    542,bar,542,8,1,0,0,account,446,96
    543,bar,543,8,1,0,0,logo,0,80
    543,bar,543,8,1,0,0,links,88,200
    543,bar,543,8,1,0,0,search,296,143
    543,bar,543,8,1,0,0,account,447,96

    """
  with_tool(() => {
    write_file("kit", bar_kit)
    expect run_command("measure kit --from 538 --to 543") == CommandResult { stdout: expected }
  })
}

test "the named child takes the odd pixels when one before it is hidden" with scenarios {
  kit = `
    {"layouts": {"page": {"odd_pixels": "c", "children": [
      {"name": "a", "at": [{"hidden": true}]}, {"name": "b"}, {"name": "c", "min": 10},
      {"name": "d"}]}}}
    `
  with_tool(() => {
    write_file("kit", kit)
    expect run_command("measure kit --from 42 --to 42").stdout.lines()[1..]
      == ["42,page,42,0,1,0,0,b,0,10", "42,page,42,0,1,0,0,c,10,22", "42,page,42,0,1,0,0,d,32,10"]
  })
}

test "compare notes what odd_pixels changes" with scenarios {
  kit = `
    {"layouts": {"bar": {"odd_pixels": "search", "children": [
      {"name": "home", "min": 40}, {"name": "shop", "min": 40}, {"name": "blog", "min": 40},
      {"name": "help", "min": 40}, {"name": "search", "min": 140}]}}}
    `
  expected = """
    # Width changes

    Screen widths 800 to 805 px, with a tolerance of 2 px.

    - Layout `bar` shifts at 803–804.

    ## Layout `bar`

    ### In `bar`

    - `help` moves left at 804 (most at 804: 422.4 → 420 px).
    - `search` is wider at 803–804 (most at 804: 240.8 → 244 px).
    - `search` moves left at 803–804 (most at 804: 563.2 → 560 px).

    """
  with_tool(() => {
    write_file("kit", kit)
    expect run_command("compare kit --from 800 --to 805")
      == CommandResult { exit_code: 1, stdout: expected }
  })
}
