# Reviews

## 2027-01-08, at deb80af
**No bug was found.** Everything below was run on the built program.

### What was tried
- About 5,900 random kits, or 2 million rows, with nesting, reused components, identical siblings,
  breakpoints, hidden children, `odd_pixels` and weights from 0 to 1,000,000,000. A separate model
  in exact fractions agreed on the limits, sums, line breaks, positions and one-line widths, and on
  every note, summary and exit code of `compare`. On wrapped rows, widths were up to 4 px from the
  exact ones (item 5 below).
- 3,000 rows with and without `odd_pixels`, at 251 widths. The ticket's first "must hold" rule held.
- The ticket's 8 cases, the 16 examples and the two kits in example/.
- Odd names, numbers and spacing values, null, unknown and repeated fields, and wrong command lines.
- A kit that's empty, cut short, doubled, in UTF-16, marked with a BOM, piped in or behind a link.
  Also a full disk, and interrupting both commands.
- 100,000 children in nine shapes, 100,001 children, and both limits on depth. At one width, each
  took under 3 s, except a wrapped row of 50,000 different pairs of identical siblings, which took
  28 s. The owner has said that such rows needn't get faster. Comparing 300 layouts over the default
  range took 13 s, where the old module alone takes 8 s.

### For the owner to decide
These follow from rules that README.md or NOTES.md gives, but could surprise a user. Each list is
the `children` of a layout with no gap, unless one is given.

1. **A named child with an identical sibling doesn't stop the shiver.** This is NOTES.md's open
   question. Take `a`, `b`, `c` and `search`, with only names, and `"odd_pixels": "search"`. At 803
   they get 201, 201, 200 and 201 px, and from 801 to 804 `c` is 200, 201, 200 and 201. The ticket
   says that `search` gets all 3 px, but SPEC.md keeps identical siblings within a pixel. Which
   should win? The program follows SPEC.md, and gives no warning.
2. **README.md's way around that, "a large `max`", has two catches** that it doesn't mention.
   - The largest, `"max": 1000000000`, counts as the same as no `max`. So `search` above still gets
     201 px at 803. With `"max": 10000` it gets 203.
   - The child stops matching its siblings when the row wraps. Give all four `"min": 160`. At 500,
     `search` is alone on line 2, and `"max": 10000` takes it from 166 px to 500.
3. **The shiver returns once the named child is at its `max`.** In the ticket's navigation bar, give
   `search` `"max": 200`. From 801 to 804, `links` is 267, 268, 267 and 268 px. The ticket doesn't
   list this exception, and a search box is likely to have a `max`.
4. **A child with no `min` can get 0 px.**
   - By being named: take seven children with `"basis": 100`, and then `s` with `"basis": 6`. At
     700, `s` is 5 px, but 0 px if `odd_pixels` names it. That's the ticket's rule, and README.md
     doesn't warn of it.
   - By matching a sibling, as README.md warns: take `a`, `b` (`min` 400), `c` (`min` and `max` 100)
     and `d`. At 400, `d` is 0 px on a line with 300 px spare. The owner has accepted this one.
5. **A neighbor of identical siblings can lose a pixel to each, even with nothing to round.** Take
   `a` (`min` 100), `hero` (`basis` 400, both weights 0), `b`, `c` and `d` (`min` 100), and `e`
   (`min` 196). At 500, `a` is exactly 100 px. The second line is 101, 101, 101 and 197, where
   matching `a` would give 100, 100, 100 and 200. The owner has accepted this for rounding.

## 2027-01-08, second review, at 52baf37
**One bug was found.** Everything below was run on the built program.

### Bug: in a wrapped row, errors of a pixel multiply from line to line
With two or more sets of identical siblings that span lines, widths and spare room can be wrong by
50 px or more, and jump back and forth as the screen widens. Each input is one layout with no gap,
whose children have only a name and a `min`. The first can be run like this:

    python3 -c 'import json; mins = [96]*15 + [80]*6 + [250]*3 + [50]
    children = [{"name": f"c{i}", "min": m} for i, m in enumerate(mins)]
    print(json.dumps({"layouts": {"p": {"children": children}}}))' > tmp/kit.json
    tmp/main measure tmp/kit.json --from 799 --to 808 | grep c24

- **A child is 53 px too wide.** Take 15 children with `min` 96, 6 with 80, 3 with 250 and one with
  50. The line breaks are the same from 798 to 818.
  - Right answer: at 807, the tightest line gives the first 15 children 100.875 px each. That leaves
    100.875 for the next 6, then 302.625 for the next 3, and 201.75 for the last. So within a few
    pixels, the last line should be 303, 303 and 202.
  - The program gives 276, 276 and 255. The last child is 249 px at 799, 200 at 800, 255 at 807 and
    202 at 808.
- **A line has a 56 px hole, with nothing to round.** Take 15 children with `min` 96, and 9 with 88.
  - Right answer: at 800, three full lines of eight children, all 100 px.
  - The program makes the last 9 children 93 px, and leaves 56 px spare on line 3. At 799 that line
    is full. The hole closes by 804, and is back at 808. `compare` passes it on to the customer:
    "The row has more spare room at 800 (most at 800: 0 → 56 px)".

Why it's wrong: NOTES.md says that identical siblings "take the width that the tightest line gives
them", and allows a neighbor "several pixels" to make up for rounding. Item 5 above is that accepted
effect on one line. These errors are many times larger, and nothing warns of them. SPEC.md's three
rules still hold in both cases, and README.md lists this rule as only tested.

How often: I drew 1,000 rows with an 8 px gap, three or four sets of 2 to 12 identical children, and
one last child. Between 320 and 1024, one more pixel of screen, with the same line breaks, changed
some child's width by over 10 px in 211 rows, and by over 40 px in 9. The worst had 6 children with
`min` 120, 9 with 48, 6 with 160, 5 with 96 and one with 50. That last one is 340 px at 868 and 225
at 869, where its exact widths are about 313 and 308.

### What else was tried
- 3,000 rows with runs of identical siblings, and with bases, limits and weights, against a model in
  exact fractions, at 1.1 million wrapped widths. That's what led to the bug.
- Running the program through a link, from PATH, with an empty environment, another locale or closed
  streams, without its .foreign folder, and among decoy Python modules.
- Suspending `compare`, replacing its kit or killing its Python process mid-run. Also a pipe that
  takes 70 s, and piping `measure` into `compare`.
- Spacing names that look like lengths, names with joiners or direction marks, fields of the wrong
  JSON type, and one component reached by several routes.
- A 118 MB kit with 600,000 breakpoints, 200,000 empty layouts, a chain of 10,000 spacing names, and
  99,000 rows that are 100 deep. Each took under 4 s at one width, and the last took 1.2 GB. Also a
  row of 1,000 over the default range (7 s), 200,001 screen widths (27 s), and the widest screens.

### For the owner to decide
Both use the navigation bar in README.md's "Odd pixels".

6. **`odd_pixels` alone can fill the change notes with scattered widths.** From 540 to 1920, the bar
   "doesn't shift" without the field. With it, `compare` exits with 1 and lists 345 separate widths
   (543, 547, 551, …), where `search` is 2.25 px wider than before. The ticket asks for such changes
   to be noted, but this is the kind of list that the default tolerance was raised to prevent.
7. **What's inside the named child can flicker.** `search` loses 2 px at every fourth width: it's
   208 px at 803, and 206 at 804. Give it a row of `field` (`min` 160) and `go` (`min` 48). From 780
   up, `go` wraps at 780–802, 804–805 and 808. A child that's hidden by its row's width comes and
   goes in the same way. Without `odd_pixels` it flickers once, wrapping at 780–809 and 811.
