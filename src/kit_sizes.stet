// Counts a kit's children, to refuse one that has too many before any use is expanded.
part of kits

// This is for the whole kit, with a component's children counted again at each use.
const max_children = 100_000

type ChildCount = Int where 0 <= it <= max_children

data TooManyChildren {}

// Counts without expanding any use, so its time and memory depend only on the size of the file.
fn KitJson.check_size(self) {
  // A kit is refused for its size only if it has more than 100,000 children.
  spec rows = @components.values() + @layouts.values()
  claim if fails TooManyChildren { @has_at_least(rows, too_many) }

  var total: ChildCount = 0, counted = Map<Text, ChildCount>()
  for at, name in @components.keys() + @layouts.keys() {
    invariant @never_overcounts(counted) and @has_at_least(rows[..at], total)

    proof add_row(self, rows, at, total)

    // A component goes through `counted`, since an earlier one may have used it.
    is_component = at < @components.size
    count = (if is_component {
      @count_component(name, edit counted)
    } else {
      @count_row(@layouts[name], edit counted)
    }) catch TooDeep(_) {
      fail too_deep(name)
    }

    total = ChildCount.of(total + count) else fail TooManyChildren {}
  }
}

// A use of a missing component, or of one inside itself, counts for nothing here. `flatten` refuses
// the kit when it gets that far, with a better reason than its size.
fn KitJson.count_component(self, name: Str, edit counted: Map<Text, ChildCount>) -> ChildCount {
  proved require @never_overcounts(counted)
  claim if succeeds {
    @reaches(@children_of(name), result) and @never_overcounts(counted)
  }

  claim if fails TooManyChildren { @reaches(@children_of(name), too_many) }

  if counted.get(name) is some(known) { return known }
  component = @components.get(name) else return 0
  counted[name] = 0
  count = @count_row(component, edit counted)
  counted[name] = count
  count
}

fn KitJson.count_row(self, row: RowJson, edit counted: Map<Text, ChildCount>) -> ChildCount {
  max_depth max_row_depth
  proved require @never_overcounts(counted)
  claim if succeeds {
    @reaches(row.children, result) and @never_overcounts(counted)
  }

  claim if fails TooManyChildren { @reaches(row.children, too_many) }

  var count: ChildCount = 0
  for at, child in row.children {
    proof add_child(self, row.children, at, count)

    inside: ChildCount = if child.component is some(name) {
      @count_component(name, edit counted)
    } else if child.row is some(inner) {
      @count_row(inner, edit counted)
    } else {
      0
    }

    count = ChildCount.of(count + 1 + inside) else fail TooManyChildren {}
  }

  count
}
