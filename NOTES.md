# Notes

## Open questions
- **Does "in one row" still hold after the row wraps?** It's taken to, since that satisfies both
  readings. So a card that's alone on the last line keeps the width of the cards above it, and the
  rest of its line is reported as spare room. In CSS flexbox, it would stretch.
- **When does a row wrap?** Only when its children can't shrink enough to fit, which changes the
  fewest layouts. CSS flexbox wraps before it shrinks.
- **How small a change is a shift?** One of more than a pixel, unless `--tolerance` says otherwise.
  The old widths have fractions, so rounding alone changes nearly every one by a little.

## Rules that must always hold
1. On every line, the children, the gaps and the reported spare room or overflow account for the
   parent's width exactly.
2. No child goes below its minimum or above its maximum.
3. Identically configured siblings in one row differ by at most one pixel.
4. No room is left empty that a child could take, unless rule 3 holds that child back, and nothing
   overflows that could shrink or wrap.
5. Wrapping never loses, repeats or reorders a child.
6. A named spacing value means what it meant in the old module.
7. The change notes list every screen width in the range at which a layout shifts, and no other.
