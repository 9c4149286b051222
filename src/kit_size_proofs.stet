// What a kit's number of children means, and the lemmas for `KitJson.check_size`.
part of kits

// The fewest children that a kit may be refused for. It isn't worked out from `max_children`, so
// that the claims would catch a limit that's too low.
const too_many = 100_001

// The children directly inside a child.
spec fn KitJson.inside(self, child: ChildJson) -> [ChildJson] {
  if child.component is some(name) { return @children_of(name) }
  if child.row is some(inner) { inner.children } else { [] }
}

spec fn KitJson.children_of(self, name: Str) -> [ChildJson] {
  if @components.get(name) is some(component) { component.children } else { [] }
}

// Counts down to some number of levels, since a component that's inside itself has no total.
spec fn KitJson.count_within(self, children: [ChildJson], levels: Int) -> Int {
  decreases max(levels, 0)
  claim result >= 0

  if levels <= 0 { return 0 }
  children.sum(child => 1 + @count_within(@inside(child), levels - 1))
}

spec data Depth { levels: Int }

// Whether these rows have at least `count` children in all, at every depth.
spec fn KitJson.has_at_least(self, rows: [RowJson], count: Int) -> Bool {
  any depth: Depth {
    rows.sum(row => @count_within(row.children, depth.levels)) >= count
  }
}

// The same for some of one row's children, and all that's inside them.
spec fn KitJson.reaches(self, children: [ChildJson], count: Int) -> Bool {
  any depth: Depth { @count_within(children, depth.levels) >= count }
}

spec fn KitJson.never_overcounts(self, counted: Map<Text, ChildCount>) -> Bool {
  every name, count in counted { @reaches(@children_of(name), count) }
}

proof fn deeper_is_no_fewer(kit: KitJson, children: [ChildJson], levels: Int, more: Int) {
  require levels <= more
  decreases max(levels, 0)
  claim kit.count_within(children, levels) <= kit.count_within(children, more)

  if levels > 0 {
    prove every child in children {
      kit.count_within(kit.inside(child), levels - 1)
        <= kit.count_within(kit.inside(child), more - 1)
    } by {
      deeper_is_no_fewer(kit, kit.inside(child), levels - 1, more - 1)
    }
  }
}

// One more child adds itself and what's inside it, to the children so far and so to the whole row.
// That's claimed for every number inside, since counting them may fail before it has one.
proof fn add_child(kit: KitJson, children: [ChildJson], at: Int, count: Int) {
  require 0 <= at < children.size
  require kit.reaches(children[..at], count)
  claim every inside: Int {
    if kit.reaches(kit.inside(children[at]), inside) {
      kit.reaches(children[..at + 1], count + 1 + inside)
        and kit.reaches(children, count + 1 + inside)
    }
  } by {
    prove every a: Depth {
      every b: Depth {
        if kit.count_within(children[..at], a.levels) >= count
            and kit.count_within(kit.inside(children[at]), b.levels) >= inside {
          kit.reaches(children[..at + 1], count + 1 + inside)
            and kit.reaches(children, count + 1 + inside)
        }
      }
    } by {
      spec levels = max(max(a.levels, b.levels), 0) + 1
      deeper_is_no_fewer(kit, children[..at], a.levels, levels)
      deeper_is_no_fewer(kit, kit.inside(children[at]), b.levels, levels - 1)
    }
  }
}

// The same for one more of a kit's components and layouts.
proof fn add_row(kit: KitJson, rows: [RowJson], at: Int, total: Int) {
  require 0 <= at < rows.size
  require kit.has_at_least(rows[..at], total)
  claim every count: Int {
    if kit.reaches(rows[at].children, count) {
      kit.has_at_least(rows[..at + 1], total + count) and kit.has_at_least(rows, total + count)
    }
  } by {
    prove every a: Depth {
      every b: Depth {
        if rows[..at].sum(row => kit.count_within(row.children, a.levels)) >= total
            and kit.count_within(rows[at].children, b.levels) >= count {
          kit.has_at_least(rows[..at + 1], total + count) and kit.has_at_least(rows, total + count)
        }
      }
    } by {
      spec levels = max(a.levels, b.levels)
      prove every row in rows[..at] {
        kit.count_within(row.children, a.levels) <= kit.count_within(row.children, levels)
      } by {
        deeper_is_no_fewer(kit, row.children, a.levels, levels)
      }

      deeper_is_no_fewer(kit, rows[at].children, b.levels, levels)
    }
  }
}
