import ./kit_texts { holding, kit_of, named, row_of, using }
import ./sizings { Sizing }

test "uses, inner rows, spacing and defaults are resolved" {
  source = `
    {"spacing": {"sm": "0.5rem", "gutter": "sm"},
     "layouts": {"page": {"wrap": false, "children": [{"name": "a"}, {"name": "b", "use": "bar"}]}},
     "components": {"bar": {"gap": "gutter", "children": [
       {"name": "c", "min": 5, "row": {"gap": "3px", "children": []}}]}}}
    `
  kit = parse(source)
  expect kit.layouts.map(layout => "{layout.name} {layout.is_component}")
    == ["bar true", "page false"]

  page = kit.layouts[1].rows
  expect page.map(nested => "{nested.path} {nested.owner}")
    == ["page page", "page/b bar", "page/b/c bar"]
  expect page[1].parent == Parent { row: 0, child: 1 }
    and page[2].parent == Parent { row: 1, child: 0 }
  expect page.flat_map(nested => nested.row.at(0).without_hidden().children)
    == [Sizing {}, Sizing {}, Sizing { min: 5, basis: 5 }]

  plain = ResponsiveChild(ChildValues {})
  expect page.map(nested => nested.row.value) == [
    ResponsiveRow { children: [plain, plain], wraps: false },
    ResponsiveRow { children: [ResponsiveChild(ChildValues { min: 5 })], gap: 8 },
    ResponsiveRow { children: [], gap: 3 },
  ]
}

fn refusal(source: Str) -> Text {
  _ = parse(source) catch e { return e.reason }
  "accepted"
}

fn child_refusal(children: Str) -> Text {
  refusal(`{"spacing": {"loop": "loop"}, "components": {"bar": {"children": [` + children + "]}}}")
}

test "limits that contradict each other are refused" {
  expect child_refusal(`{"name": "a", "min": 2, "max": 1}`) == "bar/a: min is above max"
  expect child_refusal(`{"name": "a", "min": 2, "basis": 1}`)
    == "bar/a: basis isn't between min and max"
  expect child_refusal(`{"name": "a", "max": 2, "basis": 3}`)
    == "bar/a: basis isn't between min and max"
}

test "a field that's misspelled, null or out of range is refused" {
  field = each(`"mni": 1`, `"basis": null`, `"min": -1`, `"max": 1.5`, `"grow": 1000000001`)
  expect child_refusal(`{"name": "a", ` + field + "}").starts_with(`"components.bar.children[0].`)
}

// The child's own limits are 10 and 20.
fn breakpoints_refusal(breakpoints: Str) -> Text {
  child_refusal(`{"name": "a", "min": 10, "max": 20, "at": [` + breakpoints + "]}")
}

test "a child's breakpoint is refused for a field that's unknown, null or out of range" {
  name = each("from", "to", "min", "max", "basis", "grow", "shrink")
  for value in ["null", "-1", "1.5", "1000000001"] {
    expect breakpoints_refusal("\{\"{name}\": {value}}")
      .starts_with("\"components.bar.children[0].at[0].{name}\"")
  }

  for unknown in [`{"gap": "1px"}`, `{"name": "b"}`, `{"at": []}`] {
    expect breakpoints_refusal(unknown).starts_with(`"components.bar.children[0].at[0].`)
  }
}

test "hidden is true or false, and only in a breakpoint" {
  expect child_refusal(`{"name": "a", "hidden": false}`)
    .starts_with(`"components.bar.children[0].hidden"`)
  expect breakpoints_refusal(each(`{"hidden": null}`, `{"hidden": 1}`))
    .starts_with(`"components.bar.children[0].at[0].hidden"`)
}

test "a contradiction is refused even where the child is hidden" {
  expect breakpoints_refusal(`{"from": 5, "min": 21, "hidden": true}`)
    == "bar/a: min is above max at width 5"
}

test "a child's breakpoint covers at least one width" {
  expect breakpoints_refusal(`{"from": 8, "to": 7}`)
    == `"components.bar.children[0].at[0]": from is above to`
}

test "limits in force that contradict each other are refused, with the narrowest width" {
  expect breakpoints_refusal(`{"min": 21}`) == "bar/a: min is above max at width 0"
  expect breakpoints_refusal(`{"min": 21}, {"to": 99, "max": 30}`)
    == "bar/a: min is above max at width 100"
  expect breakpoints_refusal(`{"from": 9, "max": 5}, {"from": 7, "to": 7, "basis": 9}`)
    == "bar/a: basis isn't between min and max at width 7"
  expect child_refusal(`{"name": "a", "basis": 5, "at": [{"from": 3, "min": 6}]}`)
    == "bar/a: basis isn't between min and max at width 3"
}

test "breakpoints can override each other's contradictions, but not the child's own" {
  expect breakpoints_refusal(`{"min": 21}, {"to": 99, "max": 30}, {"from": 100, "min": 0}`)
    == "accepted"
  expect child_refusal(`{"name": "a", "min": 2, "max": 1, "at": [{"max": 2}]}`)
    == "bar/a: min is above max"
}

test "a use has to name some other component" {
  expect child_refusal(`{"name": "a", "use": "baz"}`) == "bar/a: no component is named baz"
  expect child_refusal(`{"name": "a", "use": "bar"}`) == "bar/a: bar is used inside itself"
  expect child_refusal(`{"name": "a", "use": "bar", "row": {"children": []}}`)
    == "bar/a: it has both a row and a use"
}

test "a gap that Python can't resolve is refused" {
  expect child_refusal(`{"name": "a", "row": {"gap": "loop", "children": []}}`)
    == `bar/a: the spacing "loop" is defined by itself`
  expect child_refusal(`{"name": "a", "row": {"gap": "99999999999999999999px", "children": []}}`)
    == `bar/a: "99999999999999999999px" is more than 1000000000 pixels`
}

test "a gap with more digits than Python will read is refused" {
  gap = each("9", "0.") + "0".repeat(5000) + "px"
  expect child_refusal(`{"name": "a", "row": {"gap": "` + gap + `", "children": []}}`)
    == "bar/a: a length has too many digits"
}

fn row_refusal(fields: Str) -> Text {
  refusal(`{"layouts": {"page": {"children": [], ` + fields + "}}}")
}

test "a row's breakpoint is refused for a field that's unknown, null or out of range" {
  field = each(
    `"min": 1`,
    `"hidden": true`,
    `"by": "row"`,
    `"odd_pixels": "a"`,
    `"from": null`,
    `"to": null`,
    `"gap": null`,
    `"wrap": null`,
    `"from": -1`,
    `"to": 1.5`,
    `"to": 1000000001`,
  )
  expect row_refusal(`"at": [{` + field + "}]").starts_with(`"layouts.page.at[0].`)
}

test "a row's breakpoints are a list, and each covers at least one width" {
  expect row_refusal(each(`"at": []`, `"at": [{}]`, `"at": [{"from": 7, "to": 7}]`)) == "accepted"
  expect row_refusal(each(`"at": null`, `"at": {}`)).starts_with(`"layouts.page.at"`)
  expect row_refusal(`"at": [{"from": 8, "to": 7}]`) == `"layouts.page.at[0]": from is above to`
}

test "a breakpoint's gap has to resolve, even if it's always overridden" {
  expect row_refusal(`"at": [{"gap": "xl"}, {"gap": "1px"}]`)
    == `page: "xl" is neither a spacing name nor a length such as 8px or 0.5rem`
}

test "a row goes by the screen or by itself, and by nothing else" {
  for value in [`"screen"`, `"row"`] { expect row_refusal(`"by": ` + value) == "accepted" }
  for value in [`"Row"`, `"parent"`, "null", "1", `{"row": []}`, `{"row": null}`] {
    expect row_refusal(`"by": ` + value).starts_with(`"layouts.page.by`)
  }
}

test "odd_pixels is text, and the name of one of the row's own children" {
  for value in ["null", "0", "true", `["a"]`, "\{}"] {
    expect row_refusal(`"odd_pixels": ` + value).starts_with(`"layouts.page.odd_pixels"`)
  }

  expect row_refusal(`"odd_pixels": ""`) == "page: no child is named "
  expect child_refusal(`{"name": "a", "row": {"odd_pixels": "a", "children": [{"name": "A"}]}}`)
    == "bar/a: no child is named a"
  expect child_refusal(`{"name": "a", "odd_pixels": "a"}`)
    .starts_with(`"components.bar.children[0].odd_pixels"`)
}

test "names have to make paths that can be told apart" {
  expect child_refusal(`{"name": "a"}, {"name": "a"}`) == "bar: two children are named a"
  expect refusal(`{"components": {"a": {"children": []}}, "layouts": {"a": {"children": []}}}`)
    == "a: it's both a component and a layout"

  name = json.quote(each("", " ", "a/b", "a`", "a\nb"))
  expect child_refusal(`{"name": ` + name + "}").starts_with("bar: the name {name} is blank")
  expect refusal(`{"layouts": {` + name + `: {"children": []}}}`).starts_with("layouts: the name")
}

test "a long chain of uses is refused" {
  components = List.filled_by(1200, index => named("{index}", row_of([using("{index + 1}")])))
  expect refusal(kit_of(components + [named("1200", row_of([]))]))
    == "0: its rows are nested more than 1000 deep"
}

// `depth` rows, one inside another. The last has these children, and the others a shallow row too.
fn nested_rows(depth: Int, innermost: Str) -> Text {
  opening = `{"children": [{"name": "side", "row": {"children": []}}, {"name": "a", "row": `
  opening.repeat(depth - 1) + `{"children": [` + innermost + "]}" + "}]}".repeat(depth - 1)
}

test "a row that's written 128 deep may have breakpoints, and so may its children" {
  innermost = `{"name": "a", "row": {"at": [{}], "children": [{"name": "a", "at": [{}]}]}}`
  expect refusal(`{"layouts": {"page": ` + nested_rows(127, innermost) + "}}") == "accepted"
}

// The JSON reader allows 128. Fewer would mean more components, which are slow to expand.
type RowsPerComponent = Int where 60 <= it <= 128

test "rows may be 1,000 deep and no deeper, however uses join them" (
  rows_each: RowsPerComponent,
  is_layout: Bool,
  is_innermost_first: Bool,
) {
  for depth in [1000, 1001] {
    var parts = List<Text>()
    for above in 0..depth by rows_each {
      next = above + rows_each
      child: Text = if next < depth { "\{\"name\": \"a\", \"use\": \"{next}\"}" } else { "" }
      parts.push("\"{above}\": {nested_rows(min(next, depth) - above, child)}")
    }

    layout: Text = if is_layout { parts.remove(0) } else { "" }
    if is_innermost_first { parts.reverse() }
    expect refusal("\{\"layouts\": \{{layout}}, \"components\": \{{parts.join(", ")}}}")
      == if depth == 1000 { "accepted" } else { "0: its rows are nested more than 1000 deep" }
  }
}

type Step = Int where 1 <= it <= 3
type WrittenRows = Int where 0 <= it <= 2

// A child with some written rows inside it, the last of which may use the component that's `step`
// further on. Using only later ones rules out a component that's inside itself.
data Branch { written: WrittenRows, step: Step? }

data Family { components: [[Branch?; 4]; 4] }

fn Family.used(self, by_index: Int, branch: Branch) -> Int? {
  index = by_index + try branch.step
  if index < @components.size { index } else { none }
}

fn Family.count(self, index: Int) -> Int {
  var count = 0
  for branch in @components[index].filter_map(slot => slot) {
    count += 1 + branch.written
    if @used(index, branch) is some(used) { count += @count(used) }
  }

  count
}

fn Family.row(self, index: Int) -> Text {
  row_of(@components[index].filter_map(slot => slot).map(branch => {
    var fields: Text = if @used(index, branch) is some(used) { using("{used}") } else { "" }
    for _ in 0..branch.written { fields = holding(row_of([fields])) }
    fields
  }))
}

test "a kit is refused exactly if it has more than 100,000 children, however uses join them" (
  family: Family,
  is_first_a_layout: Bool,
  is_innermost_first: Bool,
) {
  set_time_limit(120s)
  var components = List.filled_by(4, index => named("{index}", family.row(index)))
  var layouts: List<Text> = if is_first_a_layout { [components.remove(0)] } else { [] }
  components.push(named("filler", row_of(List.filled(299, ""))))
  if is_innermost_first { components.reverse() }

  for total in [100_000, 100_001] {
    missing = total - 299 - List.filled_by(4, index => family.count(index)).sum()
    rest =
      row_of(List.filled(missing / 300, using("filler")) + List.filled(missing % 300, Text("")))
    expect refusal(kit_of(components, layouts + [named("rest", rest)]))
      == if total == 100_000 { "accepted" } else { "the kit has more than 100000 children" }
  }
}

// Components 1 to `count`, each using the next twice. The last has children with these fields.
fn doubling_kit(count: Int, last: [Text]) -> Text {
  components = List.filled_by(count, index => {
    row = if index + 1 < count {
      row_of(List.filled(2, using("{index + 2}")))
    } else {
      row_of(last)
    }

    named("{index + 1}", row)
  })

  kit_of(components)
}

test "a small file with a vast count is refused, even with another fault at the bottom" {
  last: Text = each("", using("absent"), using("1"))
  expect refusal(doubling_kit(each(20, 70, 1000), ["", last]))
    == "the kit has more than 100000 children"
}

test "a small kit whose uses go round in a circle is refused for that, and not for its size" {
  expect refusal(doubling_kit(3, List.filled(200, using("1"))))
    == "1/c0/c0/c0: 1 is used inside itself"
}
