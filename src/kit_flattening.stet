// Lists the rows of a layout from the outside in, expanding each use of a component.
part of kits

// Where a row is in its layout. `owners` has that layout, and then each component around the row.
// `route` has the positions of the children that lead to it from the last of those.
data Position { path: Text, owners: List<Text>, route: List<Size>, parent: Parent? }

// The rows that have been read, by owner and route. All the uses of a component share its rows, so
// that their breakpoints are checked and stored only once.
type KnownRows = Map<(Text, List<Size>), Frozen<ResponsiveRow>>

// Adds `row` to `nested`, and then the rows inside it.
fn KitJson.flatten(
  self,
  old_kit: OldKit,
  row: RowJson,
  position: Position,
  edit known: KnownRows,
  edit nested: List<NestedRow>,
) {
  max_depth max_row_depth

  owner = position.owners[position.owners.size - 1]
  resolved = known.get_or_insert_by((owner, position.route), () => {
    Frozen.of(row.resolve(old_kit, position.path))
  })

  row_index = nested.size
  nested.push(NestedRow {
    path: position.path,
    owner,
    parent: position.parent,
    child_names: row.children.map(child => copy child.name),
    row: resolved,
  })

  for child_index, child in row.children {
    path = "{position.path}/{child.name}"
    var inside = Position {
      path,
      owners: position.owners,
      route: [],
      parent: Parent { row: row_index, child: child_index },
    }

    if child.component is some(name) {
      if child.row is not none { fail invalid(path, "it has both a row and a use") }
      component = @components.get(name) else fail invalid(path, "no component is named {name}")
      if inside.owners.has(name) { fail invalid(path, "{name} is used inside itself") }
      inside.owners.push(name)
      @flatten(old_kit, component, inside, edit known, edit nested)
    } else if child.row is some(inner) {
      inside.route = position.route + [child_index]
      @flatten(old_kit, inner, inside, edit known, edit nested)
    }
  }
}

fn KitJson.layout(self, old_kit: OldKit, name: Str, row: RowJson, edit known: KnownRows) -> Layout {
  is_component = @components.has(name)
  check_name(name, if is_component { "components" } else { "layouts" })

  var nested = List<NestedRow>()
  outermost = Position { path: name, owners: [name], route: [], parent: none }
  @flatten(old_kit, row, outermost, edit known, edit nested) catch TooDeep(_) {
    fail too_deep(name)
  }

  Layout { name, is_component, rows: nested }
}
