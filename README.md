# Stretchy Component Widths

`widths` works out the widths in an interface kit's nested rows, and finds the screen widths at
which customers' layouts would shift if they moved to it from the kit's old Python module.

The old module, legacy/kit_widths.py, shares out room in one pass, so it leaves a gap or an overflow
when a child reaches its limit. This command redistributes that room, wraps rows that don't fit, and
rounds to whole pixels. It calls the old module for spacing values and for the old measurements.

## Running it
Building needs Python 3.11 or later and a C compiler. Keep the folder widths.foreign beside the
program.

    stet build -o tmp/widths
    tmp/widths compare example/kit.json
    tmp/widths compare example/kit.json --from 600 --to 1200 --tolerance 4
    tmp/widths measure example/kit.json --from 400 --to 400

Both commands try every screen width from `--from` (320) to `--to` (1920), on each layout and on
each component by itself. They exit with 2 if the command line or the kit is wrong.

**compare** prints change notes in Markdown, and exits with 1 if anything shifts. They say where each
layout shifts, and then what changes, grouped by component. Here are a few of the lines:

    - Layout `clinic` shifts at 320–387, 721–1920.

    ## Component `toolbar`

    ### In `clinic/header`

    - `account` wraps to a later line at 320–331 (most at 320: line 2).
    - `account` moves right at 721–1920 (most at 1200: 982 → 1104 px).

A child's position on the screen is its own `x` plus that of every child that holds it, so moves
that are each within the tolerance can add up to a shift:

    - `button` moves right on the screen at 400 (most at 400: 292 → 300 px).

Something that moves as a whole is noted once. So this note leaves out the screen widths at which
the child, or one that holds it, is already noted as wrapping or moving.

A change is a shift if it's more than `--tolerance`, which is 2 px by default. The old widths have
fractions and the new ones don't, and there's no other allowance for that. Rounding can add up in
deeply nested rows, and so pass a small tolerance.

**measure** prints the new measurements as CSV, with a record for each child at each screen width.
`x` is from the left edge of the child's row. `spare` and `overflow` are for its whole line, and are
at the right. A row with no children to show has one record, with its last three cells empty. Names
are quoted where CSV needs it, but **a spreadsheet may evaluate a name such as `=1+1`.**

    screen_width,row,row_width,gap,line,spare,overflow,child,x,width
    400,toolbar,400,8,1,0,0,logo,0,82

## A kit
A kit is a JSON file like example/kit.json. `spacing` gives names to lengths (`"8px"`, or `"0.5rem"`
at 16 px to the rem) or to other names. `components` and the customers' `layouts` are named rows.

| A row's field | Meaning | Default |
|-|-|-|
| `children` | its children, from left to right | required |
| `gap` | a length or a spacing name, to go between children | `"0px"` |
| `wrap` | whether children that don't fit go on another line | `true` |
| `at` | its breakpoints | none |
| `by` | whose width its breakpoints and its children's go by: `"screen"` or `"row"` | `"screen"` |
| `odd_pixels` | the name of the child that takes its odd pixels | they're spread |

| A child's field | Meaning | Default |
|-|-|-|
| `name` | what the output calls it | required |
| `min`, `max` | its limits, in whole pixels | 0, no limit |
| `basis` | its width before it grows or shrinks | `min` |
| `grow`, `shrink` | its whole-number weight in sharing extra or missing room | 1 |
| `at` | its breakpoints | none |
| `row` or `use` | a row to put inside it, or the name of a component | neither |

Siblings with the same `min`, `max`, `basis`, `grow` and `shrink` match to within a pixel, even on
different lines and whatever is inside them. **A child with no `min` can get 0 px that way,** on a
line with room to spare, if such a sibling is squeezed on another line. Give it a `min` to prevent
that.

A kit may have at most 100,000 children. That counts those of every component and every layout, at
every depth, hidden or not, with a used component's children counted again at each use. Both
commands refuse a larger kit, and exit with 2.

## Wrapped rows
Identical siblings take the width that the tightest line gives them, and their neighbors on other
lines share the room that this frees. These exact widths keep their fractions, and are only rounded
at the end, so every child is less than a pixel from its own:

- On a line that the exact widths fill, each child's right edge is at the pixel nearest its exact
  place, as in a row on one line. A half goes right, unless the line's children are narrower in
  total than their bases. Then it goes left.
- On a line where they leave spare room, each is rounded down.

The fractions grow with the number of lines that a line's widths depend on, and with their weights.
A contrived row with 33,000 such lines, and different weights of up to 1,000,000,000, takes 7 GB.

## Breakpoints
A breakpoint changes a row or a child at the widths `from` to `to`, both included. They default to 0
and no limit. This kit, example/breakpoints.json, narrows the menu on tablets. On phones it drops
the menu and tightens the gap:

    {
      "spacing": { "sm": "0.5rem", "md": "1rem" },
      "layouts": {
        "bakery": {
          "gap": "md",
          "at": [{ "to": 599, "gap": "sm" }],
          "children": [
            {
              "name": "menu", "min": 180, "grow": 0,
              "at": [{ "to": 899, "min": 120 }, { "to": 599, "hidden": true }]
            },
            { "name": "cakes" },
            { "name": "cart", "min": 100, "grow": 0 }
          ]
        }
      }
    }

`tmp/widths measure example/breakpoints.json --from 599 --to 600` prints:

    screen_width,row,row_width,gap,line,spare,overflow,child,x,width
    599,bakery,599,8,1,0,0,cakes,0,491
    599,bakery,599,8,1,0,0,cart,499,100
    600,bakery,600,16,1,0,0,menu,0,120
    600,bakery,600,16,1,0,0,cakes,136,348
    600,bakery,600,16,1,0,0,cart,500,100

- A row's breakpoint may set `gap` and `wrap`. A child's may set `min`, `max`, `basis`, `grow`,
  `shrink` and `hidden`, which is allowed only there.
- Every breakpoint that covers the width applies, field by field, and a later one wins. If no
  `basis` is given at that width, it's the `min` in force. Siblings match by their values in force.
- The width is the screen's. For a component that goes in both sidebars and main columns, give its
  row `"by": "row"`. Then its breakpoints, and its own children's, go by that row's width. Rows
  inside it don't inherit `by`.
- A hidden child takes no room and no gap. `measure` has no record for it, or for anything in it.

The old module ignores breakpoints, so `compare` notes what they change like any other change. Being
hidden is a shift whatever the tolerance. At those screen widths nothing else is noted about the
child, or about anything inside it:

    - `menu` is hidden at 320–599.

Whatever `--from` and `--to` are, both commands refuse a kit if a breakpoint's `from` is above its
`to`, or if a child's limits in force contradict each other at any width, even one where it's
hidden. The message has the narrowest, as in "page/menu: min is above max at width 2560". A child's
own fields have to be valid by themselves too.

## Odd pixels
Room seldom divides into whole pixels. By default the odd ones are spread along the line, and hop
from child to child as the window is dragged. A row can send them to one of its own children:

    {"layouts": {"bar": {"gap": "8px", "odd_pixels": "search", "children": [
      {"name": "logo", "min": 80}, {"name": "links", "min": 200}, {"name": "search", "min": 140},
      {"name": "account", "min": 96}]}}}

Each other child grows or shrinks from its basis by its exact share, with the fraction of a pixel
dropped. The named child grows or shrinks by what's left, so it may be several pixels from its own
share. From 800 to 803 px, `links` stays at 265 px, while `search` goes from 205 to 208.

- The odd pixels are spread as usual if the row is on more than one line, if the named child is
  hidden, or if its weight in force is 0 (`grow` if the row is growing, `shrink` if it's shrinking).
- The named child never passes its `min` or `max`. **If it has an identical sibling, it takes at
  most one odd pixel,** since the two have to match to within a pixel. Those that it can't take
  stay where they'd usually be.
- Making it differ from its siblings lets it take them all, but also stops it matching them when the
  row wraps. Of four children with `min` 160, at 500, a `max` of 10000 takes the last from 166 px to
  500. A `max` of 1000000000 is the same as none, so it does nothing.
- The named child can get narrower as the screen gets wider: `search` is 208 px at 803, and
  206 px at 804. So a row inside it can wrap and unwrap repeatedly.
- Naming a small child with no `min` can take it to 0 px. With seven children of `basis` 100 and
  then one of `basis` 6, at 700, the last is 5 px, but 0 if it's named.
- Rows inside don't inherit `odd_pixels`, and a breakpoint can't set it.
- The old module ignores it, so `compare` notes what it changes like any other change.

Both commands refuse a kit if `odd_pixels` is null, isn't text, or isn't the name of one of that
row's own children, as in "page: no child is named search".

## What's proved
For every row at every width, whenever the calculation returns (`Row.lay_out`, in src/rows.stet):
- On each line, children + gaps + spare room − overflow is exactly the row's width.
- No child is below its minimum or above its maximum.
- Identically configured siblings differ by at most one pixel, even on different lines.
- A line has spare room only if each child on it is as wide as it can grow, or has an identical
  sibling on a line with no spare room.
- A line overflows only if each child on it that can shrink is at its minimum. If the row may wrap,
  that line has just one child.
- Wrapping keeps every child, in order. A row that can shrink to fit stays on one line, and a line
  ends only when the next child wouldn't fit, even with all of them shrunk.
- The children on a line grow or shrink at one rate, in pixels for each unit of weight. Each gets
  its share at that rate, rounded up or down, or stops at its limit. This leaves out a child that
  matches an identical sibling on another, full line, and the child that takes the odd pixels.
- In a wrapped row, the widths are rounded from exact ones as "Wrapped rows" says. So each is less
  than a pixel from its exact width, and a line has spare room only if the exact widths leave some.
  Identical siblings have equal exact widths. That those are the tightest line's is only tested.
- If a row is on one line and names a child for its odd pixels, the other children's shares have
  their fractions dropped. This leaves out a row whose named child can't grow or shrink any further,
  or has an identical sibling and already has one odd pixel.
- Naming a child never changes that row's line breaks, spare room or overflow, and changes no other
  child of that row by more than a pixel in width. Rows inside those children can change by more,
  since one pixel can decide whether they wrap.
- Naming a child changes nothing if the row is on more than one line, or if the child's weight is 0
  (`grow` if the row is growing, `shrink` if it's shrinking).

For nested rows, whenever the calculation returns (`Layout.measure`, in src/layouts.stet):
- The outer row has the screen's width, and an inner row has the width of the child that holds it.
- A row is laid out exactly as if it had been written with the values in force and without its
  hidden children, going by the screen's width or by its own. If the child that it names for its odd
  pixels is hidden, it names none.
- Each child gets its own width and line from that layout. One that's hidden, or inside a hidden
  child, gets neither.
- Each line's first child is at `x` = 0, and each other is one gap after the child before it.

Both calculations are proved never to loop forever.

For each row of a kit, once its JSON has been decoded (`RowJson.resolve`, in src/kits.stet):
- It keeps its `wrap` and `by`, and its children in order, each with its own limits, basis, weights
  and breakpoints.
- The child that takes its odd pixels is the one that `odd_pixels` names. Without that field, there
  is none.
- No child has contradictory limits in force at any width.
- A child's limits are refused only if they contradict each other, by themselves or at some width.
  The check finds the narrowest such width.

A kit is found too large only if it has more than 100,000 children (`KitJson.check_size`, in
src/kits.stet).

For a layout's comparison with the old module (`compare`, in src/shifts.stet):
- At each screen width in the range that isn't listed as shifting, no child is hidden or wraps, and
  no child's width or position on the screen changes by more than the tolerance, however deep it is.

At any one screen width of that comparison (`Snapshot.shifts`, in src/changes.stet):
- A change in a child's width or `x` has the old and new values of that same child, whichever
  siblings are hidden.
- Nothing is found about what's inside a hidden child. Any other child is found to be hidden exactly
  if it is, and then nothing else is found about it.
- A move on the screen is never found for a child if it, or one that holds it, is also found to wrap
  or move.
- A move on the screen has the child's old and new positions, and they're more than the tolerance
  apart.

The proofs stop there. They don't cover how rows are found in a kit, the rest of the comparison with
the old module, or anything that's printed.

## What's checked at run time
Indexes, lookups and arithmetic, that a common divisor or denominator divides exactly, and that the
old module finds the same rows and the same number of children as this program. If one of these
fails, the command panics and exits with 101.

## What's only tested
- That it's the tightest line that sets the exact width of identical siblings on different lines.
  Generated rows have to match a model in exact fractions to the pixel (src/model_widths.tests).
- Which odd pixels a named child takes if it can't take them all (src/odd_pixels.tests).
- Decoding a kit, its defaults and refusals, reading a row's gap and its own breakpoints, and which
  child holds which row. `measure`'s whole output is compared with what generated kits mean, with
  and without breakpoints and `odd_pixels` (src/drawn_kits.tests).
- That very many breakpoints are quick to read (test/many_breakpoints.py).
- That every shift gets its note, that the other notes are right, that only widths with a shift are
  listed, and collecting and writing the notes. `compare`'s whole output and its exit code are
  compared with a plain model's on the same kits (src/model_notes.tests).
- That every kit with more than 100,000 children is refused, and quickly.
- The command line's defaults and errors.
- The Python module, including the spacing lookup.
- That what the built program prints keeps the rules on large kits (test/large_kits.py).
