# Notes

## Open questions
None.

## Rules that must always hold
Rules 1 to 7 are about the values in force, and the children that aren't hidden.

1. On every line, the children, the gaps and the reported spare room or overflow account for the
   parent's width exactly.
2. No child goes below its minimum or above its maximum.
3. Identically configured siblings in one row differ by at most one pixel.
4. No room is left empty that a child could take, unless rule 3 holds that child to a sibling on a
   full line. Nothing overflows that could shrink or wrap.
5. Wrapping never loses, repeats or reorders a child, and each line holds as many as fit.
6. The children on a line grow or shrink in proportion to their weights, to within a pixel, except
   where a limit or rule 3 stops one, and except for a child that takes its row's odd pixels.
7. An inner row has the width of the child that holds it.
8. A named spacing value means what it meant in the old module.
9. The change notes list every screen width in the range at which a layout shifts, and no other.
   Each note has the right child, direction and amount, under the component that defines its row.
10. If `compare` says that a layout doesn't shift at a screen width, then no child in it wraps
    there, and no child's width or position on the screen changes by more than the tolerance,
    however deep it is.
11. A move on the screen is never noted at a width where that child, or one that holds it, has
    another note of moving or wrapping.
12. A kit is refused for its size only if it has more than 100,000 children.
13. At every width, a row is measured exactly as if it had been written with the values in force and
    without its hidden children.
14. A kit that's accepted never has contradictory limits in force, at any width.
15. `compare` always compares a child with its own old measurements, and never says that a layout
    doesn't shift at a width where a child in it is hidden.
16. Where a child is hidden, nothing else is noted about it, or about any row or child inside it.
17. If a row is on one line, and the child that its `odd_pixels` names is shown and has a weight in
    the direction that the row stretches, each other child grows or shrinks by its exact share with
    the fraction dropped. The named child takes what's left, as far as rules 2 and 3 allow.
    Otherwise the row is measured as if it named no child.
18. Naming a child never changes that row's line breaks, spare room or overflow, and changes no
    other child of that row by more than a pixel in width.
19. In a wrapped row, every child is less than a pixel from its exact width, however many lines and
    sets of identical siblings there are, and a line that the exact widths fill has no spare room.
    Identical siblings all have the exact width that the tightest line gives them, and their
    neighbors share the room that this frees.

## Other rules
- Siblings are identically configured if their `min`, `basis`, `max`, `grow` and `shrink` in force
  are the same, whatever is inside them. They match across wrapped lines, and take the width that
  the tightest line gives them. So a card that's alone on the last line keeps the width of those
  above it, and the rest of its line is spare room.
- The tightest line is the one whose children gain the least, or lose the most, for each unit of
  weight, leaving out those whose widths a tighter line has already set.
- A row wraps only when its children can't shrink to fit. So unlike in CSS, children with a `basis`
  and no `min` shrink to nothing before they wrap.
- Missing room is shared by `shrink` alone. Unlike in CSS, it isn't scaled by `basis`.
- Children start at the left, so spare room and overflow are at the right. Odd pixels are spread
  along the line, unless rule 17 applies.
- A child's exact share includes its part of what its siblings' limits turn down.
- A named child still counts as identical to its siblings, and still stops at its limits, even
  though its row may then shiver.
- A named child that can't take all the odd pixels takes those of the leftmost children first, and
  the rest stay where they'd be if no child were named. If it has an identical sibling, it goes at
  most one pixel past its own exact share with the fraction dropped.
- A shift is a change of more than the tolerance in a child's width, its position in its own row or
  on the screen, or the row's spare room or overflow.
- A child's old position on the screen is added up in exact hundredths, from each `x` as the old
  module reports it.
- A move on the screen is noted under the child's own row, after its other notes. If it goes both
  ways, the direction that starts at the narrower screen comes first. Of equally large moves on the
  screen, "most at" gives the one on the narrowest screen.
- For other notes, floating-point error can decide which of two equal changes "most at" gives.
- Wrapping is a shift whatever the tolerance. The notes give a wrapped row's largest spare room and
  largest overflow on any line.
- Lengths and weights go from 0 to 1,000,000,000, so that totals can't overflow.
- A kit is refused if it has an unknown or null field, a `basis` outside its limits, a gap that
  doesn't resolve, or a component that's used inside itself. A spacing name that no row uses isn't
  looked up.
- No screen or row is wider than 1,000,000,000 px, so limits in force are checked from 0 to that,
  even at widths that their row never gets. If several children have contradictions, the refusal
  names the first that's read, with its own narrowest width.
- A breakpoint may set nothing, and `at` may be empty. A breakpoint's gap has to resolve even if
  later ones always override it.
- The notes always give screen widths, even for a child that's hidden by its row's width.
- A name can't be blank, or have a slash, a backtick or a control character. Siblings can't share
  one, and nor can a component and a layout.
- Names go into the CSV unchanged, apart from its quoting, even one such as `=1+1` that a spreadsheet
  would evaluate.
- A kit is refused if its rows are written more than 128 deep, or if uses nest them more than 1,000
  deep. `compare` gives up a few levels sooner, where the old module does.
- Refusing a kit for its size takes little time and memory, however large the count would be. A kit
  that also has another fault may be refused for either.
