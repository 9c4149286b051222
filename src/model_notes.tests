// A slow, plain version of the change notes, written from README.md and NOTES.md. It keeps every
// difference in a list, and shares no code with changes, shifts, width_sets or change_notes.
import ./drawn_kits { DrawnKit, ExpectedRow, printed_names }
import ./legacy { OldKit, OldRow }
import ./units { Pixels }

// `rank` is where its note goes among those of its row. Being hidden has no `amount`.
data Difference { rank: Int, words: Text, size: F64, amount: Text? }

data Sighting { screen_width: Pixels, difference: Difference }

fn row_differences(before: OldRow, after: ExpectedRow, tolerance: Pixels) -> List<Difference> {
  var found = List<Difference>(), lengths = List<(Int, Text, F64, Int, Str, Str)>()
  for index in after.hidden {
    found.push(Difference {
      rank: 5 * index,
      words: "`c{index}` is hidden",
      size: 0.0,
      amount: none,
    })
  }

  for child in after.children {
    index = child.index
    box = before.boxes[index]
    subject = "`{child.name}`"
    lengths.push((5 * index + 2, subject, box.width, child.width, "is wider", "is narrower"))
    if child.line == 1 {
      lengths.push((5 * index + 3, subject, box.x, child.x, "moves right", "moves left"))
    } else {
      found.push(Difference {
        rank: 5 * index + 1,
        words: "{subject} wraps to a later line",
        size: F64(child.line),
        amount: "line {child.line}",
      })
    }
  }

  old_spare = before.left_over.clamp(0.0, F64.infinity()).abs()
  old_overflow = old_spare - before.left_over
  spare = after.lines.map(line => line.spare).max() else panic("a row has a line")
  overflow = after.lines.map(line => line.overflow).max() else panic("a row has a line")
  last = 5 * (after.children.size + after.hidden.size)
  lengths.push((last, "The row", old_spare, spare, "has more spare room", "has less spare room"))
  lengths.push((last + 1, "The row", old_overflow, overflow, "overflows more", "overflows less"))

  for (rank, subject, was, now, if_more, if_less) in lengths {
    size = (F64(now) - was).abs()
    if size <= F64(tolerance) { continue }
    words = "{subject} {if F64(now) > was { if_more } else { if_less }}"
    found.push(Difference { rank, words, size, amount: "{was} → {now} px" })
  }

  found
}

// A child at one screen width. Its `path` is also that of any row inside it.
data Placed { path: Text, old_hundredths: Int, x: Int, is_wrapped: Bool }

fn all_children(before: [OldRow], after: [ExpectedRow]) -> List<Placed> {
  var children = List<Placed>()
  for row_index, row in after {
    for child in row.children {
      old_x = before[row_index].boxes[child.index].x
      children.push(Placed {
        path: "{row.path}/{child.name}",
        old_hundredths: old_x.to_fixed(2).replace(".", "").to_int() else panic("that's a number"),
        x: child.x,
        is_wrapped: child.line > 1,
      })
    }
  }

  children
}

fn hundredths_moved(chain: [Placed]) -> Int {
  chain.sum(child => 100 * child.x - child.old_hundredths)
}

// `chain` is a child and all that hold it, from the outside in. A holder that moves on the screen
// is either noted for it or inside something that's noted, so it rules out a note both ways.
fn is_noted_on_screen(chain: [Placed], tolerance: Pixels) -> Bool {
  moves_in_a_row = chain.any(child => hundredths_moved([child]).abs() > 100 * tolerance)
  if moves_in_a_row or chain.any(child => child.is_wrapped) { return false }
  for size in 1..=chain.size {
    if hundredths_moved(chain[..size]).abs() > 100 * tolerance { return size == chain.size }
  }

  false
}

fn screen_differences(row: ExpectedRow, children: [Placed], tolerance: Pixels) -> List<Difference> {
  var found = List<Difference>()
  for child in row.children {
    path = "{row.path}/{child.name}/"
    chain = children.filter(other => path.starts_with("{other.path}/"))
    if not is_noted_on_screen(chain, tolerance) { continue }

    moved = hundredths_moved(chain)
    was = F64(chain.sum(other => other.old_hundredths)) / 100.0
    found.push(Difference {
      rank: 5 * child.index + 4,
      words: "`{child.name}` moves {if moved > 0 { "right" } else { "left" }} on the screen",
      size: F64(moved.abs()),
      amount: "{was} → {chain.sum(other => other.x)} px",
    })
  }

  found
}

fn ranges(sightings: [Sighting]) -> Text {
  widths = sightings.map(sighting => Int(sighting.screen_width))
  var parts = List<Text>()
  for first in Set.of(widths.sorted()) {
    if widths.has(first - 1) { continue }
    var last = first
    while widths.has(last + 1) { last += 1 }
    parts.push(if first == last { "{first}" } else { "{first}–{last}" })
  }

  parts.join(", ")
}

// Of equally large differences, a note gives the one on the narrowest screen.
fn row_section(path: Str, sightings: [Sighting]) -> Text {
  var section = "### In `{path}`\n"
  in_order = sightings.sorted_by(sighting => sighting.difference.rank)
  for words, same in in_order.group_by(sighting => copy sighting.difference.words) {
    most = same.sorted_by(sighting => -sighting.difference.size)[0]
    section.add("\n- {words} at {ranges(same)}")
    if most.difference.amount is some(amount) {
      section.add(" (most at {most.screen_width}: {amount})")
    }

    section.add(".")
  }

  section
}

fn title(name: Str) -> Text {
  if name == "page" { "Layout `page`" } else { "Component `{name}`" }
}

pub fn expected_notes(kit: DrawnKit, from: Pixels, to: Pixels, tolerance: Pixels) -> Text {
  old_kit = OldKit.open(kit.json())
  var summaries = List<Text>(), sections = List<(Text, Text)>()
  for name in printed_names {
    rows = kit.plain().expected_rows(name, from)
    var by_row = Map.of(rows, row => (copy row.path, List<Sighting>()))
    for screen_width in from..=to {
      old_rows = Map.of(old_kit.measure(name, screen_width), row => (copy row.path, copy row))
      after = kit.expected_rows(name, screen_width)
      before = after.map(row => copy old_rows[row.path])
      children = all_children(before, after)
      for index, row in after {
        in_row = row_differences(before[index], row, tolerance)
        for difference in in_row + screen_differences(row, children, tolerance) {
          by_row[row.path].push(Sighting { screen_width, difference })
        }
      }
    }

    everywhere = by_row.values().flat_map(sightings => sightings)
    verdict: Text = if everywhere.is_empty() {
      "doesn't shift"
    } else {
      "shifts at {ranges(everywhere)}"
    }

    summaries.push("- {title(name)} {verdict}.")
    for row in rows {
      if by_row[row.path].is_empty() { continue }
      sections.push((row.owner, row_section(row.path, by_row[row.path])))
    }
  }

  var notes = "# Width changes\n\n"
  notes.add("Screen widths {from} to {to} px, with a tolerance of {tolerance} px.\n\n")
  notes.add("{summaries.join("\n")}\n")
  for name in printed_names {
    owned = sections.filter(((owner, _)) => owner == name)
    if not owned.is_empty() { notes.add("\n## {title(name)}\n") }
    for (_, section) in owned { notes.add("\n{section}\n") }
  }

  notes
}
