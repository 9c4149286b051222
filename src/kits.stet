// Reads a kit's JSON into layouts, with every spacing value and use of a component resolved.
part kit_size_proofs

import json { Json }
import ./layouts { Layout, NestedRow, Parent }
import ./legacy { OldKit }
import ./responsive_children { ChildBreakpoint, ChildValues, ResponsiveChild, is_consistent_in }
import ./responsive_rows { GoesBy, ResponsiveRow, RowBreakpoint }
import ./units { Pixels, Weight, max_number }

// This is Python's limit on recursion, so the old module has never measured anything deeper.
const max_row_depth = 1000

// This is for the whole kit, with a component's children counted again at each use.
const max_children = 100_000

// `layouts` has each component on its own, and then the customers' layouts.
pub data Kit { layouts: List<Layout>, old_kit: OldKit }

pub data InvalidKit { reason: Text }

data KitJson {
  spacing: Map<Text, Text> = Map(),
  components: Map<Text, RowJson> = Map(),
  layouts: Map<Text, RowJson> = Map(),
}

data RowJson {
  gap: Text?,
  wrap: Bool = true,
  goes_by: GoesBy = :screen,
  at: List<RowBreakpointJson> = [],
  odd_pixels: Text?,
  children: List<ChildJson>,
}

data RowBreakpointJson { from: Pixels = 0, to: Pixels = max_number, gap: Text?, wrap: Bool? }
  where from <= to, "from is above to"

data ChildJson {
  name: Text,
  min: Pixels = 0,
  basis: Pixels?,
  max: Pixels = max_number,
  grow: Weight = 1,
  shrink: Weight = 1,
  at: List<ChildBreakpoint> = [],
  row: RowJson?,
  component: Text?,
}

// The old module doesn't take a null for a missing field.
KitJson is Json
RowBreakpointJson is Json { null_is_none = false }

RowJson is Json {
  null_is_none = false
  goes_by as "by"
}

ChildJson is Json {
  null_is_none = false
  component as "use"
}

fn invalid(path: Str, reason: Str) -> InvalidKit { InvalidKit { reason: "{path}: {reason}" } }

fn too_deep(name: Str) -> InvalidKit {
  invalid(name, "its rows are nested more than {max_row_depth} deep")
}

// Paths join names with slashes, and the change notes put them in backticks.
fn check_name(name: Str, within_path: Str) {
  if name.is_blank() or name.chars.any(c => c is '/' | '`' or c.is_unsafe_to_print()) {
    fail invalid(
      within_path,
      "the name {json.quote(name)} is blank, or has a slash, a backtick or a control character",
    )
  }
}

spec fn is_as_written(resolved: ResponsiveChild, child: ChildJson) -> Bool {
  own = resolved.own
  (own.min, own.basis, own.max) == (child.min, child.basis, child.max)
    and (own.grow, own.shrink) == (child.grow, child.shrink)
    and resolved.breakpoints == child.at
}

fn ChildJson.resolve(self, path: Str) -> ResponsiveChild {
  spec written = ChildValues { min: @min, basis: @basis, max: @max, grow: @grow, shrink: @shrink }
  claim succeeds == (written.is_consistent() and is_consistent_in(written, @at, 0, 1_000_000_000))
  claim if succeeds { is_as_written(result, self) }

  own = ChildValues { min: @min, basis: @basis, max: @max, grow: @grow, shrink: @shrink }
  ResponsiveChild(own, @at) catch e {
    place = e.width.map(width => " at width {width}") else ""
    fail invalid(path, "{e.fault.message}{place}")
  }
}

// Where a row is in its layout. `owners` has that layout, and then each component around the row.
// `route` has the positions of the children that lead to it from the last of those.
data Position { path: Text, owners: List<Text>, route: List<Size>, parent: Parent? }

// The rows that have been read, by owner and route. All the uses of a component share its rows, so
// that their breakpoints are checked and stored only once.
type KnownRows = Map<(Text, List<Size>), Frozen<ResponsiveRow>>

// Adds `row` to `nested`, and then the rows inside it.
fn KitJson.flatten(
  self,
  old_kit: OldKit,
  row: RowJson,
  position: Position,
  edit known: KnownRows,
  edit nested: List<NestedRow>,
) {
  max_depth max_row_depth

  owner = position.owners[position.owners.size - 1]
  resolved = known.get_or_insert_by((owner, position.route), () => {
    Frozen.of(row.resolve(old_kit, position.path))
  })

  row_index = nested.size
  nested.push(NestedRow {
    path: position.path,
    owner,
    parent: position.parent,
    child_names: row.children.map(child => copy child.name),
    row: resolved,
  })

  for child_index, child in row.children {
    path = "{position.path}/{child.name}"
    var inside = Position {
      path,
      owners: position.owners,
      route: [],
      parent: Parent { row: row_index, child: child_index },
    }

    if child.component is some(name) {
      if child.row is not none { fail invalid(path, "it has both a row and a use") }
      component = @components.get(name) else fail invalid(path, "no component is named {name}")
      if inside.owners.has(name) { fail invalid(path, "{name} is used inside itself") }
      inside.owners.push(name)
      @flatten(old_kit, component, inside, edit known, edit nested)
    } else if child.row is some(inner) {
      inside.route = position.route + [child_index]
      @flatten(old_kit, inner, inside, edit known, edit nested)
    }
  }
}

fn resolve_gap(gap: Text?, old_kit: OldKit, path: Str) -> Pixels? {
  value = try gap
  old_kit.spacing(value, max_number) catch e { fail invalid(path, e.reason) }
}

fn RowJson.resolve(self, old_kit: OldKit, path: Str) -> ResponsiveRow {
  claim if succeeds {
    result.wraps == @wrap
      and result.goes_by == @goes_by
      and result.children.size == @children.size
      and every i, child in @children { is_as_written(result.children[i], child) }
  }

  claim if succeeds {
    match result.odd_pixels {
      some(named) => named < @children.size and @odd_pixels == @children[named].name
      none => @odd_pixels is none
    }
  }

  var names = Set<Text>(), children = List<ResponsiveChild>()
  for child in @children {
    check_name(child.name, path)
    if names.has(child.name) { fail invalid(path, "two children are named {child.name}") }
    names.add(child.name)
    children.push(child.resolve("{path}/{child.name}"))
  }

  gap = resolve_gap(@gap, old_kit, path) else 0
  resolved = @at.map(written => RowBreakpoint {
    from: written.from,
    to: written.to,
    gap: resolve_gap(written.gap, old_kit, path),
    wraps: written.wrap,
  })

  odd_pixels = @odd_pixels.map(name => {
    @children.find_where(child => child.name == name)
      else fail invalid(path, "no child is named {name}")
  })

  ResponsiveRow {
    children,
    gap,
    wraps: @wrap,
    goes_by: @goes_by,
    breakpoints: resolved,
    odd_pixels,
  }
}

type ChildCount = Int where 0 <= it <= max_children

data TooManyChildren {}

// Counts without expanding any use, so its time and memory depend only on the size of the file.
fn KitJson.check_size(self) {
  // A kit is refused for its size only if it has more than 100,000 children.
  spec rows = @components.values() + @layouts.values()
  claim if fails TooManyChildren { @has_at_least(rows, 100_001) }

  var total: ChildCount = 0, counted = Map<Text, ChildCount>()
  for at, name in @components.keys() {
    invariant @never_overcounts(counted) and @has_at_least(rows[..at], total)

    proof add_row(self, rows, at, total, 100_001)

    count = @count_component(name, edit counted) catch TooDeep(_) { fail too_deep(name) }
    proof add_row(self, rows, at, total, count)
    total = ChildCount.of(total + count) else fail TooManyChildren {}
  }

  for at, name in @layouts.keys() {
    invariant @never_overcounts(counted) and @has_at_least(rows[..@components.size + at], total)

    proof add_row(self, rows, @components.size + at, total, 100_001)

    count = @count_row(@layouts[name], edit counted) catch TooDeep(_) { fail too_deep(name) }
    proof add_row(self, rows, @components.size + at, total, count)
    total = ChildCount.of(total + count) else fail TooManyChildren {}
  }
}

// A use of a missing component, or of one inside itself, counts for nothing here. `flatten` refuses
// the kit when it gets that far, with a better reason than its size.
fn KitJson.count_component(self, name: Str, edit counted: Map<Text, ChildCount>) -> ChildCount {
  proved require @never_overcounts(counted)
  claim if succeeds {
    @reaches(@children_of(name), result) and @never_overcounts(counted)
  }

  claim if fails TooManyChildren { @reaches(@children_of(name), 100_001) }

  if counted.get(name) is some(known) { return known }
  component = @components.get(name) else return 0
  counted[name] = 0
  count = @count_row(component, edit counted)
  counted[name] = count
  count
}

fn KitJson.count_row(self, row: RowJson, edit counted: Map<Text, ChildCount>) -> ChildCount {
  max_depth max_row_depth
  proved require @never_overcounts(counted)
  claim if succeeds {
    @reaches(row.children, result) and @never_overcounts(counted)
  }

  claim if fails TooManyChildren { @reaches(row.children, 100_001) }

  var count: ChildCount = 0
  for at, child in row.children {
    proof add_child(self, row.children, at, count, 100_001)

    inside: ChildCount = if child.component is some(name) {
      @count_component(name, edit counted)
    } else if child.row is some(inner) {
      @count_row(inner, edit counted)
    } else {
      0
    }

    proof add_child(self, row.children, at, count, inside)
    count = ChildCount.of(count + 1 + inside) else fail TooManyChildren {}
  }

  count
}

pub fn parse(source: [u8]) -> Kit {
  file = json.decode_strict<KitJson>(source) catch e {
    fail InvalidKit { reason: e.public_message() }
  }

  file.check_size() catch TooManyChildren(_) {
    fail InvalidKit { reason: "the kit has more than {max_children} children" }
  }

  old_kit = OldKit.open(source) catch e { fail invalid("the old module can't read it", e.message) }

  var resolved = List<Layout>(), known: KnownRows = Map()
  for name, row in file.components { resolved.push(file.layout(old_kit, name, row, edit known)) }
  for name, row in file.layouts {
    if file.components.has(name) { fail invalid(name, "it's both a component and a layout") }
    resolved.push(file.layout(old_kit, name, row, edit known))
  }

  Kit { layouts: resolved, old_kit }
}

fn KitJson.layout(self, old_kit: OldKit, name: Str, row: RowJson, edit known: KnownRows) -> Layout {
  is_component = @components.has(name)
  check_name(name, if is_component { "components" } else { "layouts" })

  var nested = List<NestedRow>()
  outermost = Position { path: name, owners: [name], route: [], parent: none }
  @flatten(old_kit, row, outermost, edit known, edit nested) catch TooDeep(_) {
    fail too_deep(name)
  }

  Layout { name, is_component, rows: nested }
}
