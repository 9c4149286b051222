// A slow, plain version of the change notes, written from README.md and NOTES.md. It keeps every
// difference in a list, and shares no code with shifts, width_sets or change_notes.
import ./drawn_kits { DrawnKit, ExpectedRow, printed_names }
import ./legacy { OldKit, OldRow }
import ./sharing { Pixels }

// `rank` is where its note goes among those of its row.
data Difference { rank: Int, words: Text, size: F64, amount: Text }

data Sighting { screen_width: Pixels, difference: Difference }

fn row_differences(before: OldRow, after: ExpectedRow, tolerance: Pixels) -> List<Difference> {
  var found = List<Difference>(), lengths = List<(Int, Text, F64, Int, Str, Str)>()
  for index, child in after.children {
    box = before.boxes[index]
    subject = "`{child.name}`"
    lengths.push((3 * index + 1, subject, box.width, child.width, "is wider", "is narrower"))
    if child.line == 1 {
      lengths.push((3 * index + 2, subject, box.x, child.x, "moves right", "moves left"))
    } else {
      found.push(Difference {
        rank: 3 * index,
        words: "{subject} wraps to a later line",
        size: F64(child.line),
        amount: "line {child.line}",
      })
    }
  }

  old_spare = before.left_over.clamp(0.0, F64.infinity()).abs()
  old_overflow = old_spare - before.left_over
  spare = after.lines.map(line => line.spare).max() else panic("a row has a line")
  overflow = after.lines.map(line => line.overflow).max() else panic("a row has a line")
  last = 3 * after.children.size
  lengths.push((last, "The row", old_spare, spare, "has more spare room", "has less spare room"))
  lengths.push((last + 1, "The row", old_overflow, overflow, "overflows more", "overflows less"))

  for (rank, subject, was, now, if_more, if_less) in lengths {
    size = (F64(now) - was).abs()
    if size <= F64(tolerance) { continue }
    words = "{subject} {if F64(now) > was { if_more } else { if_less }}"
    found.push(Difference { rank, words, size, amount: "{was} → {now} px" })
  }

  found
}

fn ranges(sightings: [Sighting]) -> Text {
  widths = sightings.map(sighting => Int(sighting.screen_width))
  var parts = List<Text>()
  for first in Set.of(widths.sorted()) {
    if widths.has(first - 1) { continue }
    var last = first
    while widths.has(last + 1) { last += 1 }
    parts.push(if first == last { "{first}" } else { "{first}–{last}" })
  }

  parts.join(", ")
}

// Of equally large differences, a note gives the one on the narrowest screen.
fn row_section(path: Str, sightings: [Sighting]) -> Text {
  var section = "### In `{path}`\n"
  in_order = sightings.sorted_by(sighting => sighting.difference.rank)
  for words, same in in_order.group_by(sighting => copy sighting.difference.words) {
    most = same.sorted_by(sighting => -sighting.difference.size)[0]
    section.add("\n- {words} at {ranges(same)}")
    section.add(" (most at {most.screen_width}: {most.difference.amount}).")
  }

  section
}

fn title(name: Str) -> Text {
  if name == "page" { "Layout `page`" } else { "Component `{name}`" }
}

pub fn expected_notes(kit: DrawnKit, from: Pixels, to: Pixels, tolerance: Pixels) -> Text {
  old_kit = OldKit.open(kit.json())
  var summaries = List<Text>(), sections = List<(Text, Text)>()
  for name in printed_names {
    rows = kit.expected_rows(name, from)
    var by_row = rows.map(_ => List<Sighting>())
    for screen_width in from..=to {
      before = old_kit.measure(name, screen_width)
      for index, after in kit.expected_rows(name, screen_width) {
        for difference in row_differences(before[index], after, tolerance) {
          by_row[index].push(Sighting { screen_width, difference })
        }
      }
    }

    everywhere = by_row.flat_map(sightings => sightings)
    verdict: Text = if everywhere.is_empty() {
      "doesn't shift"
    } else {
      "shifts at {ranges(everywhere)}"
    }

    summaries.push("- {title(name)} {verdict}.")
    for index, row in rows {
      if by_row[index].is_empty() { continue }
      sections.push((row.owner, row_section(row.path, by_row[index])))
    }
  }

  var notes = "# Width changes\n\n"
  notes.add("Screen widths {from} to {to} px, with a tolerance of {tolerance} px.\n\n")
  notes.add("{summaries.join("\n")}\n")
  for name in printed_names {
    owned = sections.filter(((owner, _)) => owner == name)
    if not owned.is_empty() { notes.add("\n## {title(name)}\n") }
    for (_, section) in owned { notes.add("\n{section}\n") }
  }

  notes
}
