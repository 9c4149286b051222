# Stretchy Component Widths

This program is for someone who sells interface components, with measurements for every screen
width. The components and the customers' layouts are rows of children, which have minimums and
maximums and may hold rows of their own. Together they make a *kit*.

An old Python module, legacy/kit_widths.py, made the measurements that customers have today. It
shares out a row's room in one pass, so it leaves a gap or an overflow when a child reaches its
limit. The `widths` command gives that room to the other children, wraps rows that don't fit, and
rounds to whole pixels. Its main job is to tell you at which screen widths each layout would shift
if you moved to the new measurements, and how.

## Running it
Building needs Python 3.11 or later and a C compiler. It makes the program and a folder named
widths.foreign, which has to stay beside it.

    stet build -o tmp/widths

This small kit, example/shop.json, has one layout with three children:

    {
      "spacing": { "sm": "0.5rem" },
      "layouts": {
        "shop": {
          "gap": "sm",
          "children": [
            { "name": "logo", "min": 80, "max": 160 },
            { "name": "search", "min": 160 },
            { "name": "cart", "min": 96, "grow": 0 }
          ]
        }
      }
    }

Compare its old and new measurements:

    tmp/widths compare example/shop.json

That prints these change notes, in Markdown:

    # Width changes

    Screen widths 320 to 1920 px, with a tolerance of 2 px.

    - Layout `shop` shifts at 320–351, 517–1920.

    ## Layout `shop`

    ### In `shop`

    - `logo` is wider at 320–351 (most at 351: 80 → 132 px).
    - `search` is wider at 320–351, 517–1920 (most at 1920: 944 → 1648 px).
    - `search` moves right at 320–351 (most at 351: 88 → 140 px).
    - `cart` wraps to a later line at 320–351 (most at 320: line 2).
    - `cart` moves right at 517–1920 (most at 1920: 1120 → 1824 px).
    - The row has more spare room at 320–351 (most at 351: 0 → 255 px).
    - The row has less spare room at 517–1920 (most at 1920: 704 → 0 px).
    - The row overflows less at 320–349 (most at 320: 32 → 0 px).

Up to 351 px the three children don't fit, so `cart` now wraps where it used to overflow. On wide
screens `logo` stops at its maximum, and `search` now takes the room that used to be left empty.
example/kit.json is a larger kit, with components.

## The commands
Both commands try every screen width from `--from` (320 by default) to `--to` (1920), on each layout
and on each component by itself. They exit with 2 if the command line or the kit is wrong.

**compare** says where each layout shifts, and then what changes, under the component or layout that
defines each row. It exits with 1 if anything shifts, and with 0 if nothing does.

- A change in a width, a position, spare room or overflow is a shift if it's more than
  `--tolerance`, which is 2 px by default. Wrapping and being hidden are always shifts.
- The old widths have fractions and the new ones don't, and there's no other allowance for that.
  Rounding can add up in deeply nested rows, and so pass a small tolerance.
- A child's position on the screen is its own plus that of every child that holds it. So moves that
  are each within the tolerance can add up to a shift, which is noted as a move "on the screen".
  That note leaves out the screen widths at which the child, or one that holds it, is already noted
  as wrapping or moving.

**measure** prints the new measurements as CSV, with a record for each child at each screen width.
`tmp/widths measure example/shop.json --from 351 --to 352` prints:

    screen_width,row,row_width,gap,line,spare,overflow,child,x,width
    351,shop,351,8,1,0,0,logo,0,132
    351,shop,351,8,1,0,0,search,140,211
    351,shop,351,8,2,255,0,cart,0,96
    352,shop,352,8,1,0,0,logo,0,80
    352,shop,352,8,1,0,0,search,88,160
    352,shop,352,8,1,0,0,cart,256,96

`x` is from the left edge of the child's row. `spare` and `overflow` are for its whole line, and are
at the right. A row with no children to show has one record, with its last three cells empty. Names
are quoted where CSV needs it, but **a spreadsheet may evaluate a name such as `=1+1`.**

## A kit
A kit is a JSON file. `components` and the customers' `layouts` are named rows. `spacing` gives
names to lengths (`"8px"`, or `"0.5rem"` at 16 px to the rem) or to other names. The old module
looks those up, so they mean what they did before.

| A row's field | Meaning | Default |
|-|-|-|
| `children` | its children, from left to right | required |
| `gap` | a length or a spacing name, to go between children | `"0px"` |
| `wrap` | whether children that don't fit go on another line | `true` |
| `at` | its breakpoints | none |
| `by` | whose width its breakpoints and its children's go by: `"screen"` or `"row"` | `"screen"` |
| `odd_pixels` | the name of the child that takes its odd pixels | they're spread |

| A child's field | Meaning | Default |
|-|-|-|
| `name` | what the output calls it | required |
| `min`, `max` | its limits, in whole pixels | 0, no limit |
| `basis` | its width before it grows or shrinks | `min` |
| `grow`, `shrink` | its whole-number weight in sharing extra or missing room | 1 |
| `at` | its breakpoints | none |
| `row` or `use` | a row to put inside it, or the name of a component | neither |

Siblings with the same `min`, `max`, `basis`, `grow` and `shrink` match to within a pixel, even on
different lines and whatever is inside them. **A child with no `min` can get 0 px that way,** on a
line with room to spare, if such a sibling is squeezed on another line. Give it a `min` to prevent
that.

A kit may have at most 100,000 children. That counts those of every component and every layout, at
every depth, hidden or not, with a used component's children counted again at each use. Both
commands refuse a larger kit, and exit with 2.

## Wrapped rows
Identical siblings take the width that the tightest line gives them, and their neighbors on other
lines share the room that this frees. These exact widths keep their fractions, and are only rounded
at the end, so every child is less than a pixel from its own:

- On a line that the exact widths fill, each child's right edge is at the pixel nearest its exact
  place, as in a row on one line. A half goes right, unless the line's children are narrower in
  total than their bases. Then it goes left.
- On a line where they leave spare room, each is rounded down.

The fractions grow with the number of lines that a line's widths depend on, and with their weights.
A contrived row with 33,000 such lines, and different weights of up to 1,000,000,000, takes 7 GB.

## Breakpoints
A breakpoint changes a row or a child at the widths `from` to `to`, both included. They default to 0
and no limit. This kit, example/breakpoints.json, narrows the menu on tablets. On phones it drops
the menu and tightens the gap:

    {
      "spacing": { "sm": "0.5rem", "md": "1rem" },
      "layouts": {
        "bakery": {
          "gap": "md",
          "at": [{ "to": 599, "gap": "sm" }],
          "children": [
            {
              "name": "menu", "min": 180, "grow": 0,
              "at": [{ "to": 899, "min": 120 }, { "to": 599, "hidden": true }]
            },
            { "name": "cakes" },
            { "name": "cart", "min": 100, "grow": 0 }
          ]
        }
      }
    }

`tmp/widths measure example/breakpoints.json --from 599 --to 600` prints:

    screen_width,row,row_width,gap,line,spare,overflow,child,x,width
    599,bakery,599,8,1,0,0,cakes,0,491
    599,bakery,599,8,1,0,0,cart,499,100
    600,bakery,600,16,1,0,0,menu,0,120
    600,bakery,600,16,1,0,0,cakes,136,348
    600,bakery,600,16,1,0,0,cart,500,100

- A row's breakpoint may set `gap` and `wrap`. A child's may set `min`, `max`, `basis`, `grow`,
  `shrink` and `hidden`, which is allowed only there.
- Every breakpoint that covers the width applies, field by field, and a later one wins. If no
  `basis` is given at that width, it's the `min` in force. Siblings match by their values in force.
- The width is the screen's. For a component that goes in both sidebars and main columns, give its
  row `"by": "row"`. Then its breakpoints, and its own children's, go by that row's width. Rows
  inside it don't inherit `by`.
- A hidden child takes no room and no gap. `measure` has no record for it, or for anything in it.

The old module ignores breakpoints, so `compare` notes what they change like any other change. Being
hidden is a shift whatever the tolerance. At those screen widths nothing else is noted about the
child, or about anything inside it. For this kit, it says "`menu` is hidden at 320–599".

Whatever `--from` and `--to` are, both commands refuse a kit if a breakpoint's `from` is above its
`to`, or if a child's limits in force contradict each other at any width, even one where it's
hidden. The message has the narrowest, as in "page/menu: min is above max at width 2560". A child's
own fields have to be valid by themselves too.

## Odd pixels
Room seldom divides into whole pixels. By default the odd ones are spread along the line, and hop
from child to child as the window is dragged. A row can send them to one of its own children:

    {"layouts": {"bar": {"gap": "8px", "odd_pixels": "search", "children": [
      {"name": "logo", "min": 80}, {"name": "links", "min": 200}, {"name": "search", "min": 140},
      {"name": "account", "min": 96}]}}}

Each other child grows or shrinks from its basis by its exact share, with the fraction of a pixel
dropped. The named child grows or shrinks by what's left, so it may be several pixels from its own
share. From 800 to 803 px, `links` stays at 265 px, while `search` goes from 205 to 208.

- The odd pixels are spread as usual if the row is on more than one line, if the named child is
  hidden, or if its weight in force is 0 (`grow` if the row is growing, `shrink` if it's shrinking).
- The named child never passes its `min` or `max`. **If it has an identical sibling, it takes at
  most one odd pixel,** since the two have to match to within a pixel. Those that it can't take
  stay where they'd usually be.
- Making it differ from its siblings lets it take them all, but also stops it matching them when the
  row wraps. Of four children with `min` 160, at 500, a `max` of 10000 takes the last from 166 px to
  500. A `max` of 1000000000 is the same as none, so it does nothing.
- The named child can get narrower as the screen gets wider: `search` is 208 px at 803, and
  206 px at 804. So a row inside it can wrap and unwrap repeatedly.
- Naming a small child with no `min` can take it to 0 px. With seven children of `basis` 100 and
  then one of `basis` 6, at 700, the last is 5 px, but 0 if it's named.
- Rows inside don't inherit `odd_pixels`, and a breakpoint can't set it.
- The old module ignores it, so `compare` notes what it changes like any other change.

Both commands refuse a kit if `odd_pixels` is null, isn't text, or isn't the name of one of that
row's own children, as in "page: no child is named search".

## What's proved
SPEC.md's three promises are proved for every row at every width:
1. **On each line, the children, the gaps and the spare room or overflow account for the row's width
   exactly.**
2. **No child goes below its minimum or above its maximum.**
3. **Identically configured siblings in one row differ by at most one pixel,** even on different
   lines.

The proofs are about what the program works out, and not about reading the file or printing. They
show that measuring never loops forever, but not that it never panics. These are proved too:

- **No room is wasted.** A child leaves room that it could take only if it has an identical sibling
  on a full line. A line overflows only by what can't shrink or wrap.
- **Wrapping keeps every child, in order,** and each line holds as many as can shrink to fit.
- **Room is shared by weight,** to within a pixel, as far as limits allow. That leaves out a child
  that matches an identical sibling on another line, and one that takes the odd pixels. A wrapped
  row is rounded as "Wrapped rows" says, from exact widths in which identical siblings are equal.
- **On one line, the named child gets all the odd pixels,** unless its limits, a weight of 0 or an
  identical sibling stops it. Naming it does nothing if that weight is 0 or the row has wrapped. It
  never changes that row's line breaks, spare room or overflow, or a sibling's width by more than a
  pixel. Rows inside can change by more, since one pixel can decide whether they wrap.
- **Nested rows and breakpoints keep these rules.** An inner row has the width of the child that
  holds it. Each row is laid out as if it had been written with the values in force and without its
  hidden children, starting at the left with one gap between neighbors.
- **A child's limits are refused exactly if they contradict each other,** by themselves or at some
  width, and the narrowest such width is found. An accepted row keeps its `wrap`, `by` and
  `odd_pixels`, and its children's limits, bases, weights and breakpoints. A kit is found too large
  only if it has more than 100,000 children.
- **You can rely on a screen width that `compare` doesn't list.** No child is hidden or wraps there,
  and no child's width or position on the screen changes by more than the tolerance, at any depth.
- **At each screen width, a child is compared with its own old measurements.** A hidden child is
  found to be hidden, and nothing else is found about it or what's inside it. A move on the screen
  is found only if it passes the tolerance, and neither that child nor one that holds it is
  otherwise found to wrap or move.

The claims are on `Row.lay_out` (src/rows.stet), `Layout.measure` (src/layouts.stet), `compare`
(src/shifts.stet) and `Snapshot.shifts` (src/changes.stet), and in src/responsive_children.stet,
src/kit_resolving.stet and src/kit_sizes.stet.

## What's checked at run time
The program checks its indexes, lookups and arithmetic as it runs, and that the old module finds the
same rows and the same number of children as it does. If a check fails, the command panics and exits
with 101.

## What's only tested
- It's only tested that the tightest line is the one that sets the width of identical siblings.
  Generated rows have to match a model in exact fractions to the pixel (src/model_widths.tests).
- So is which odd pixels a named child takes if it can't take them all (src/odd_pixels.tests).
- Reading a kit is otherwise only tested: its JSON, defaults and gaps, a row's own breakpoints,
  which child holds which row, and the refusals, including that of every kit that's too large.
- So is all that's printed. `measure`'s whole output is compared with what generated kits mean
  (src/drawn_kits.tests). `compare`'s is compared with a plain model's (src/model_notes.tests),
  which checks that every shift gets the right note and that no other width is listed.
- The command line and the Python module, including its spacing lookup, have only tests.
- Scripts in test/ check that the built program keeps the rules on large kits, and is quick to read
  very many breakpoints and to refuse a kit that's too large.

`stet prove` checks the proofs, and `stet test --scripts` runs all the tests. Those that run a whole
command are in src/command_tests/, by subject.
