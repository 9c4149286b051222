# Notes

## Open questions
None.

## Rules that must always hold
- **Accounting.** On every line, the children, the gaps and the reported spare room or overflow
  account for the parent's width exactly. An inner row has the width of the child that holds it.
- **Limits.** No child goes below its minimum or above its maximum. A kit that's accepted never has
  contradictory limits in force, at any width.
- **Identical siblings.** Identically configured siblings in one row differ by at most one pixel.
- **No waste.** No room is left empty that a child could take, unless that child has to match an
  identical sibling on a full line. Nothing overflows that could shrink or wrap.
- **Wrapping.** Wrapping never loses, repeats or reorders a child, and each line holds as many as
  fit.
- **Shares.** The exact widths on a line grow or shrink in proportion to the children's weights, as
  far as their limits allow. Identical siblings all have the exact width that the tightest line
  gives them, and their neighbors share the room that this frees. A line that the exact widths fill
  has no spare room, and every child is less than a pixel from its exact width, unless it takes its
  row's odd pixels.
- **Odd pixels.** If a row is on one line, and the child that its `odd_pixels` names is shown and
  has a weight in the direction that the row stretches, each other child grows or shrinks by its
  exact share with the fraction dropped, and the named child takes what's left. It stops at its
  limits, and if it has an identical sibling, at one odd pixel. It then has those of the leftmost
  children, and the rest stay where they'd be if no child were named. Any other row is measured as
  if it named no child. Naming one never changes that row's line breaks, spare room or overflow, and
  changes no other child of that row by more than a pixel in width.
- **Breakpoints.** At every width, a row is measured exactly as if it had been written with the
  values in force and without its hidden children. The rules above are about that row.
- **Shifts.** The change notes list every screen width in the range at which a layout shifts, and no
  other. It shifts where a child at any depth is hidden or wraps, or where there's a change of more
  than the tolerance in a child's width, its position in its row or on the screen, or a row's spare
  room or overflow. Each note compares a child with its own old measurements, and has the right
  direction and amount, under the component that defines its row.
- **No repeated notes.** A move on the screen is never noted at a width where that child, or one
  that holds it, has another note of moving or wrapping. Where a child is hidden, nothing else is
  noted about it, or about any row or child inside it.
- **Size.** A kit is refused for its size only if it has more than 100,000 children.

## Other rules
### Widths
- The tightest line is the one whose children gain the least, or lose the most, for each unit of
  weight, leaving out those whose widths a tighter line has already set.
- A row wraps only when its children can't shrink to fit. So unlike in CSS, children with a `basis`
  and no `min` shrink to nothing before they wrap.
- Missing room is shared by `shrink` alone. Unlike in CSS, it isn't scaled by `basis`.

### Change notes
- A child's old position on the screen is added up in exact hundredths, from each `x` as the old
  module reports it.
- A move on the screen is noted under the child's own row, after its other notes. If it goes both
  ways, the direction that starts at the narrower screen comes first.
- Of equally large moves on the screen, "most at" gives the one on the narrowest screen. For other
  lengths, floating-point error can decide which of two equal changes it gives.
- The notes give a wrapped row's largest spare room and largest overflow on any line.
- The notes always give screen widths, even for a child that's hidden by its row's width.

### Kits
- Lengths, screen widths and weights go from 0 to 1,000,000,000, so that totals can't overflow.
  Limits in force are checked over that whole range, even at widths that their row never gets.
- A kit is refused if it has an unknown or null field, a `basis` outside its limits, a component
  that's used inside itself, or a gap that doesn't resolve, even one that breakpoints always
  override. A spacing name that no row uses isn't looked up.
- If several children have contradictions, the refusal names the first that's read.
- A breakpoint may set nothing, and `at` may be empty.
- A name can't be blank, or have a slash, a backtick or a control character. Siblings can't share
  one, and nor can a component and a layout.
- A kit is refused if its rows are written more than 128 deep, or if uses nest them more than 1,000
  deep. `compare` gives up a few levels sooner, where the old module does.
- Refusing a kit for its size takes little time and memory, however large the count would be. A kit
  that also has another fault may be refused for either.
