// Reads a kit's JSON into layouts, with every spacing value and use of a component resolved.
part kit_decoding, kit_sizes, kit_size_proofs, kit_resolving, kit_flattening

import json { Json }
import ./layouts { Layout, NestedRow, Parent }
import ./legacy { OldKit }
import ./responsive_children { ChildBreakpoint, ChildValues, ResponsiveChild, is_consistent_in }
import ./responsive_rows { GoesBy, ResponsiveRow, RowBreakpoint }
import ./units { Pixels, Weight, max_number }

// This is Python's limit on recursion, so the old module has never measured anything deeper.
const max_row_depth = 1000

// `layouts` has each component on its own, and then the customers' layouts.
pub data Kit { layouts: List<Layout>, old_kit: OldKit }

pub data InvalidKit { reason: Text }

fn invalid(path: Str, reason: Str) -> InvalidKit { InvalidKit { reason: "{path}: {reason}" } }

fn too_deep(name: Str) -> InvalidKit {
  invalid(name, "its rows are nested more than {max_row_depth} deep")
}

pub fn parse(source: [u8]) -> Kit {
  file = decode(source)
  file.check_size() catch TooManyChildren(_) {
    fail InvalidKit { reason: "the kit has more than {max_children} children" }
  }

  old_kit = OldKit.open(source) catch e { fail invalid("the old module can't read it", e.message) }

  var resolved = List<Layout>(), known: KnownRows = Map()
  for name, row in file.components { resolved.push(file.layout(old_kit, name, row, edit known)) }
  for name, row in file.layouts {
    if file.components.has(name) { fail invalid(name, "it's both a component and a layout") }
    resolved.push(file.layout(old_kit, name, row, edit known))
  }

  Kit { layouts: resolved, old_kit }
}
