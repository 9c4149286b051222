// Checks one row and its children, and looks up the spacing values and the child that it names.
part of kits

// Paths join names with slashes, and the change notes put them in backticks.
fn check_name(name: Str, within_path: Str) {
  if name.is_blank() or name.chars.any(c => c is '/' | '`' or c.is_unsafe_to_print()) {
    fail invalid(
      within_path,
      "the name {json.quote(name)} is blank, or has a slash, a backtick or a control character",
    )
  }
}

spec fn is_as_written(resolved: ResponsiveChild, child: ChildJson) -> Bool {
  own = resolved.own
  (own.min, own.basis, own.max) == (child.min, child.basis, child.max)
    and (own.grow, own.shrink) == (child.grow, child.shrink)
    and resolved.breakpoints == child.at
}

fn ChildJson.resolve(self, path: Str) -> ResponsiveChild {
  spec written = ChildValues { min: @min, basis: @basis, max: @max, grow: @grow, shrink: @shrink }
  claim succeeds == (written.is_consistent() and is_consistent_in(written, @at, 0, 1_000_000_000))
  claim if succeeds { is_as_written(result, self) }

  own = ChildValues { min: @min, basis: @basis, max: @max, grow: @grow, shrink: @shrink }
  ResponsiveChild(own, @at) catch e {
    place = e.width.map(width => " at width {width}") else ""
    fail invalid(path, "{e.fault.message}{place}")
  }
}

fn resolve_gap(gap: Text?, old_kit: OldKit, path: Str) -> Pixels? {
  value = try gap
  old_kit.spacing(value, max_number) catch e { fail invalid(path, e.reason) }
}

fn RowJson.resolve(self, old_kit: OldKit, path: Str) -> ResponsiveRow {
  claim if succeeds {
    result.wraps == @wrap
      and result.goes_by == @goes_by
      and result.children.size == @children.size
      and every i, child in @children { is_as_written(result.children[i], child) }
  }

  claim if succeeds {
    match result.odd_pixels {
      some(named) => named < @children.size and @odd_pixels == @children[named].name
      none => @odd_pixels is none
    }
  }

  var names = Set<Text>(), children = List<ResponsiveChild>()
  for child in @children {
    check_name(child.name, path)
    if names.has(child.name) { fail invalid(path, "two children are named {child.name}") }
    names.add(child.name)
    children.push(child.resolve("{path}/{child.name}"))
  }

  gap = resolve_gap(@gap, old_kit, path) else 0
  resolved = @at.map(written => RowBreakpoint {
    from: written.from,
    to: written.to,
    gap: resolve_gap(written.gap, old_kit, path),
    wraps: written.wrap,
  })

  odd_pixels = @odd_pixels.map(name => {
    @children.find_where(child => child.name == name)
      else fail invalid(path, "no child is named {name}")
  })

  ResponsiveRow {
    children,
    gap,
    wraps: @wrap,
    goes_by: @goes_by,
    breakpoints: resolved,
    odd_pixels,
  }
}
