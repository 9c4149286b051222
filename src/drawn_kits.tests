// Small kits for tests to generate, with their JSON and what README.md says that it means. Nothing
// here calls the code that reads kits or follows their nesting.
import ./lines { Sizing }
import ./rows { Row }
import ./sharing { Pixels }

type Length = Int where 0 <= it <= 25
type SmallWeight = Int where 0 <= it <= 9

// A child can hold the next level's row, either written out or as the use of a component.
type Inside = nothing | written | used

// A field that's none is left out of the JSON.
data DrawnChild {
  min: Length?,
  basis_above_min: Length?,
  max_above_basis: Length?,
  grow: SmallWeight?,
  shrink: SmallWeight?,
  inside: Inside,
}

const spacing = `{"sm": "0.25rem", "gutter": "sm"}`

table Gap | field: Str          | pixels: Pixels {
  absent  | ""                  | 0
  literal | `"gap": "1px", `    | 1
  named   | `"gap": "gutter", ` | 4
}

// A generated list would seldom be long enough to need a third line.
data DrawnRow { gap: Gap, wrap: Bool?, slots: [DrawnChild?; 6] }

fn DrawnRow.children(self) -> List<DrawnChild> { @slots.filter_map(slot => slot) }

// The layout `page` and two components, from the outside in.
pub data DrawnKit { levels: [DrawnRow; 3] }

const level_names: List<Text> = ["page", "card", "badge"]

// The output has the components first.
pub const printed_names: List<Text> = ["card", "badge", "page"]

fn DrawnChild.sizing(self) -> Sizing {
  min = @min else 0
  basis = min + (@basis_above_min else 0)
  max = @max_above_basis.map(extra => basis + extra) else 1_000_000_000
  Sizing { min, basis, max, grow: @grow else 1, shrink: @shrink else 1 }
}

fn DrawnKit.child_json(self, level: Int, index: Int) -> Text {
  child = @levels[level].children()[index]
  var fields: List<Text> = ["\"name\": \"c{index}\""]
  if child.min is some(min) { fields.push("\"min\": {min}") }
  if child.basis_above_min is not none { fields.push("\"basis\": {child.sizing().basis}") }
  if child.max_above_basis is not none { fields.push("\"max\": {child.sizing().max}") }
  if child.grow is some(grow) { fields.push("\"grow\": {grow}") }
  if child.shrink is some(shrink) { fields.push("\"shrink\": {shrink}") }
  if level_names.get(level + 1) is some(next) {
    match child.inside {
      :nothing => {}
      :written => fields.push("\"row\": {@row_json(level + 1)}")
      :used => fields.push("\"use\": \"{next}\"")
    }
  }

  "\{{fields.join(", ")}}"
}

fn DrawnKit.row_json(self, level: Int) -> Text {
  row = @levels[level]
  wrap = row.wrap.map(wraps => "\"wrap\": {wraps}, ") else ""
  children = List.filled_by(row.children().size, index => @child_json(level, index))
  "\{{row.gap.field}{wrap}\"children\": [{children.join(", ")}]}"
}

pub fn DrawnKit.json(self) -> Text {
  components = "\{\"card\": {@row_json(1)}, \"badge\": {@row_json(2)}}"
  "\{\"spacing\": {spacing}, \"layouts\": \{\"page\": {@row_json(0)}}, \"components\": {components}}"
}

// Lines count from 1, as they do in the output.
pub data ExpectedChild { name: Text, line: Int, x: Int, width: Pixels }
pub data ExpectedLine { spare: Int, overflow: Int }

pub data ExpectedRow {
  path: Text,
  owner: Text,
  width: Pixels,
  gap: Pixels,
  lines: List<ExpectedLine>,
  children: List<ExpectedChild>,
}

fn DrawnKit.rows_from(self, level: Int, path: Str, owner: Str, width: Pixels) -> List<ExpectedRow> {
  drawn = @levels[level]
  gap = drawn.gap.pixels
  sizings = drawn.children().map(child => child.sizing())
  fitted = Row { children: sizings, gap, wraps: drawn.wrap else true }.lay_out(width)

  var children = List<ExpectedChild>()
  for index, line in fitted {
    for at, child_width in line.widths {
      x = line.widths[..at].sum() + gap * at
      children.push(ExpectedChild {
        name: "c{children.size}",
        line: index + 1,
        x,
        width: child_width,
      })
    }
  }

  lines = fitted.map(line => ExpectedLine { spare: line.spare, overflow: line.overflow })
  var found: List<ExpectedRow> = [ExpectedRow { path, owner, width, gap, lines, children }]
  next = level_names.get(level + 1) else return found
  for index, child in children {
    inner_owner: Str = match drawn.children()[index].inside {
      :nothing => continue
      :written => owner
      :used => next
    }

    found.append(@rows_from(level + 1, "{path}/{child.name}", inner_owner, child.width))
  }

  found
}

// The rows of a component or the layout, each before those inside it.
pub fn DrawnKit.expected_rows(self, name: Str, screen_width: Pixels) -> List<ExpectedRow> {
  level = level_names.find(name) else panic("the kit has only three names")
  @rows_from(level, name, name, screen_width)
}
