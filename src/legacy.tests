const source = `
  {"spacing": {"sm": "0.5rem", "gutter": "sm"},
   "components": {"bar": {"gap": "gutter", "children": [{"name": "a"}, {"name": "b", "max": 20}]}}}
  `

test "Python resolves a named spacing value, or says why it can't" {
  old_kit = OldKit.open(source)
  expect old_kit.spacing("gutter", 8) == 8
  expect old_kit.spacing("gutter", 7) fails BadSpacing { reason: `"gutter" is more than 7 pixels` }
  expect old_kit.spacing("xl", 8) fails BadSpacing {
    reason: `"xl" is neither a spacing name nor a length such as 8px or 0.5rem`,
  }
}

test "Python's measurements arrive with their fractions and their gap" {
  boxes: List<OldBox> = [OldBox { x: 0.0, width: 46.5 }, OldBox { x: 54.5, width: 20.0 }]
  expect OldKit.open(source).measure("bar", 101) == [OldRow { path: "bar", boxes, left_over: 26.5 }]
}
