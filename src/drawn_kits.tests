// Small kits for tests to generate, with their JSON and what README.md says that it means. Nothing
// here calls the code that reads kits or follows their nesting.
import ./rows { Row }
import ./sizings { Sizing, stacked }
import ./units { Pixels }

type Length = Int where 0 <= it <= 25
type SmallWeight = Int where 0 <= it <= 9

// A child can hold the next level's row, either written out or as the use of a component.
type Inside = nothing | written | used

type Edge = Int where 0 <= it <= 80

// Here and below, a field that's none is left out of the JSON.
data Span { from: Edge?, to_above_from: Edge? }

fn Span.to(self) -> Int? { (@from else 0) + try @to_above_from }
fn Span.has(self, width: Pixels) -> Bool { (@from else 0) <= width <= (@to() else width) }
fn Span.fields(self) -> List<Text> { field("from", @from) + field("to", @to()) }

fn field<T: Shown>(name: Str, value: T?) -> List<Text> {
  if value is some(given) { ["\"{name}\": {given}"] } else { [] }
}

fn at_field(breakpoints: [List<Text>]) -> List<Text> {
  objects = breakpoints.map(fields => "\{{fields.join(", ")}}")
  if objects.is_empty() { [] } else { ["\"at\": [{objects.join(", ")}]"] }
}

// Its lengths are relative to the child's own, so that no overlap can make a contradiction.
data DrawnOverride {
  span: Span,
  min_below_own: Length?,
  basis_above_own_min: Length?,
  max_above_any_basis: Length?,
  grow: SmallWeight?,
  shrink: SmallWeight?,
  hidden: Bool?,
}

data DrawnChild {
  min: Length?,
  basis_above_min: Length?,
  max_above_basis: Length?,
  grow: SmallWeight?,
  shrink: SmallWeight?,
  inside: Inside,
  at: [DrawnOverride?; 3],
}

const spacing = `{"sm": "0.25rem", "gutter": "sm"}`

table Gap | field: Str          | pixels: Pixels {
  absent  | ""                  | 0
  literal | `"gap": "1px", `    | 1
  named   | `"gap": "gutter", ` | 4
}

data DrawnRowOverride { span: Span, gap: Length?, wrap: Bool? }

type By = screen | row

// A generated list would seldom be long enough to need a third line.
data DrawnRow {
  gap: Gap,
  wrap: Bool?,
  goes_by: By?,
  at: [DrawnRowOverride?; 2],
  slots: [DrawnChild?; 6],
  odd_pixels: u8?,  // counts round and round the children
}

fn DrawnRow.children(self) -> List<DrawnChild> { @slots.filter_map(slot => slot) }

fn DrawnRow.named_child(self) -> Int? {
  count = @children().size
  if count == 0 { none } else { Int(try @odd_pixels) % count }
}

// The layout `page` and two components, from the outside in.
pub data DrawnKit { levels: [DrawnRow; 3] }

const level_names: List<Text> = ["page", "card", "badge"]

// The output has the components first.
pub const printed_names: List<Text> = ["card", "badge", "page"]

fn DrawnChild.sizing(self) -> Sizing {
  stacked(@min else 0, @basis_above_min, @max_above_basis, @grow else 1, @shrink else 1)
}

data Lengths { min: Pixels?, basis: Pixels?, max: Pixels? }

fn DrawnChild.lengths_in(self, drawn: DrawnOverride) -> Lengths {
  own = @sizing()
  largest_basis = min(own.max, own.min + 25)
  Lengths {
    min: drawn.min_below_own.map(less => Pixels(max(own.min - less, 0))),
    basis: drawn.basis_above_own_min.map(more => Pixels(min(own.min + more, own.max))),
    max: drawn.max_above_any_basis.map(more => Pixels(largest_basis + more)),
  }
}

// This is none if the child is hidden.
fn DrawnChild.sizing_at(self, width: Pixels) -> Sizing? {
  covering = @at.filter_map(slot => slot).filter(drawn => drawn.span.has(width))
  if covering.filter_map(drawn => drawn.hidden).last() == true { return none }

  own = @sizing()
  lengths = covering.map(drawn => @lengths_in(drawn))
  min = lengths.filter_map(set => set.min).last() else own.min
  usual_basis = if @basis_above_min is none { min } else { own.basis }
  Sizing {
    min,
    basis: lengths.filter_map(set => set.basis).last() else usual_basis,
    max: lengths.filter_map(set => set.max).last() else own.max,
    grow: covering.filter_map(drawn => drawn.grow).last() else (@grow else 1),
    shrink: covering.filter_map(drawn => drawn.shrink).last() else (@shrink else 1),
  }
}

fn DrawnChild.fields_in(self, drawn: DrawnOverride) -> List<Text> {
  Lengths { min, basis, max } = @lengths_in(drawn)
  lengths = field("min", min) + field("basis", basis) + field("max", max)
  weights = field("grow", drawn.grow) + field("shrink", drawn.shrink)
  drawn.span.fields() + lengths + weights + field("hidden", drawn.hidden)
}

fn DrawnKit.child_json(self, level: Int, index: Int) -> Text {
  child = @levels[level].children()[index]
  var fields: List<Text> = ["\"name\": \"c{index}\""]
  if child.min is some(min) { fields.push("\"min\": {min}") }
  if child.basis_above_min is not none { fields.push("\"basis\": {child.sizing().basis}") }
  if child.max_above_basis is not none { fields.push("\"max\": {child.sizing().max}") }
  if child.grow is some(grow) { fields.push("\"grow\": {grow}") }
  if child.shrink is some(shrink) { fields.push("\"shrink\": {shrink}") }
  fields.append(at_field(child.at.filter_map(slot => child.fields_in(try slot))))
  if level_names.get(level + 1) is some(next) {
    match child.inside {
      :nothing => {}
      :written => fields.push("\"row\": {@row_json(level + 1)}")
      :used => fields.push("\"use\": \"{next}\"")
    }
  }

  "\{{fields.join(", ")}}"
}

fn DrawnKit.row_json(self, level: Int) -> Text {
  row = @levels[level]
  wrap = row.wrap.map(wraps => "\"wrap\": {wraps}, ") else ""
  children = List.filled_by(row.children().size, index => @child_json(level, index))
  breakpoints = row.at.filter_map(slot => slot).map(drawn => {
    gap = drawn.gap.map(pixels => "\"{pixels}px\"")
    drawn.span.fields() + field("gap", gap) + field("wrap", drawn.wrap)
  })

  var fields = field("by", row.goes_by.map(choice => "\"{choice.name}\"")) + at_field(breakpoints)
  fields.append(field("odd_pixels", row.named_child().map(index => "\"c{index}\"")))
  fields.push("\"children\": [{children.join(", ")}]")
  "\{{row.gap.field}{wrap}{fields.join(", ")}}"
}

pub fn DrawnKit.json(self) -> Text {
  components = "\{\"card\": {@row_json(1)}, \"badge\": {@row_json(2)}}"
  "\{\"spacing\": {spacing}, \"layouts\": \{\"page\": {@row_json(0)}}, \"components\": {components}}"
}

// Lines count from 1, as they do in the output. `index` counts hidden siblings too.
pub data ExpectedChild { name: Text, index: Int, line: Int, x: Int, width: Pixels }
pub data ExpectedLine { spare: Int, overflow: Int }

pub data ExpectedRow {
  path: Text,
  owner: Text,
  width: Pixels,
  gap: Pixels,
  lines: List<ExpectedLine>,
  children: List<ExpectedChild>,
  hidden: List<Int>,
}

fn DrawnKit.rows_from(
  self,
  level: Int,
  path: Str,
  owner: Str,
  width: Pixels,
  screen_width: Pixels,
) -> List<ExpectedRow> {
  drawn = @levels[level]
  deciding = if drawn.goes_by == :row { width } else { screen_width }
  covering = drawn.at.filter_map(slot => slot).filter(set => set.span.has(deciding))
  gap = covering.filter_map(set => Pixels(try set.gap)).last() else drawn.gap.pixels
  wraps = covering.filter_map(set => set.wrap).last() else (drawn.wrap else true)

  var sizings = List<Sizing>(), shown = List<Int>(), hidden = List<Int>()
  for index, child in drawn.children() {
    if child.sizing_at(deciding) is some(sizing) {
      sizings.push(sizing)
      shown.push(index)
    } else {
      hidden.push(index)
    }
  }

  odd_pixels = shown.find_where(index => drawn.named_child() == index)
  fitted = Row { children: sizings, gap, wraps, odd_pixels }.lay_out(width)

  var children = List<ExpectedChild>()
  for index, line in fitted {
    for at, child_width in line.widths {
      x = line.widths[..at].sum() + gap * at
      children.push(ExpectedChild {
        name: "c{shown[children.size]}",
        index: shown[children.size],
        line: index + 1,
        x,
        width: child_width,
      })
    }
  }

  lines = fitted.map(line => ExpectedLine { spare: line.spare, overflow: line.overflow })
  var found: List<ExpectedRow> = [ExpectedRow { path, owner, width, gap, lines, children, hidden }]
  next = level_names.get(level + 1) else return found
  for child in children {
    inner_owner: Str = match drawn.children()[child.index].inside {
      :nothing => continue
      :written => owner
      :used => next
    }

    found.append(
      @rows_from(level + 1, "{path}/{child.name}", inner_owner, child.width, screen_width)
    )
  }

  found
}

// The same kit with only the fields that the old module reads, and `wrap`.
pub fn DrawnKit.plain(self) -> DrawnKit {
  var plain = self
  for edit row in plain.levels {
    (row.goes_by, row.at, row.odd_pixels) = (none, [none; 2], none)
    for edit slot in row.slots {
      if edit slot is some(child) { child.at = [none; 3] }
    }
  }

  plain
}

// The rows that are shown in a component or the layout, each before those inside it.
pub fn DrawnKit.expected_rows(self, name: Str, screen_width: Pixels) -> List<ExpectedRow> {
  level = level_names.find(name) else panic("the kit has only three names")
  @rows_from(level, name, name, screen_width, screen_width)
}

// The screen widths that suit these kits' lengths.
pub type SmallScreen = Int where 0 <= it <= 100
