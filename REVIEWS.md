# Reviews

## 2027-01-08, at deb80af
**No bug was found.** Everything below was run on the built program.

### What was tried
- About 5,900 random kits, or 2 million rows, with nesting, reused components, identical siblings,
  breakpoints, hidden children, `odd_pixels` and weights from 0 to 1,000,000,000. A separate model
  in exact fractions agreed on the limits, sums, line breaks, positions and one-line widths, and on
  every note, summary and exit code of `compare`. On wrapped rows, widths were up to 4 px from the
  exact ones (item 5 below).
- 3,000 rows with and without `odd_pixels`, at 251 widths. The ticket's first "must hold" rule held.
- The ticket's 8 cases, the 16 examples and the two kits in example/.
- Odd names, numbers and spacing values, null, unknown and repeated fields, and wrong command lines.
- A kit that's empty, cut short, doubled, in UTF-16, marked with a BOM, piped in or behind a link.
  Also a full disk, and interrupting both commands.
- 100,000 children in nine shapes, 100,001 children, and both limits on depth. At one width, each
  took under 3 s, except a wrapped row of 50,000 different pairs of identical siblings, which took
  28 s. The owner has said that such rows needn't get faster. Comparing 300 layouts over the default
  range took 13 s, where the old module alone takes 8 s.

### For the owner to decide
These follow from rules that README.md or NOTES.md gives, but could surprise a user. Each list is
the `children` of a layout with no gap, unless one is given.

1. **A named child with an identical sibling doesn't stop the shiver.** This is NOTES.md's open
   question. Take `a`, `b`, `c` and `search`, with only names, and `"odd_pixels": "search"`. At 803
   they get 201, 201, 200 and 201 px, and from 801 to 804 `c` is 200, 201, 200 and 201. The ticket
   says that `search` gets all 3 px, but SPEC.md keeps identical siblings within a pixel. Which
   should win? The program follows SPEC.md, and gives no warning.
2. **README.md's way around that, "a large `max`", has two catches** that it doesn't mention.
   - The largest, `"max": 1000000000`, counts as the same as no `max`. So `search` above still gets
     201 px at 803. With `"max": 10000` it gets 203.
   - The child stops matching its siblings when the row wraps. Give all four `"min": 160`. At 500,
     `search` is alone on line 2, and `"max": 10000` takes it from 166 px to 500.
3. **The shiver returns once the named child is at its `max`.** In the ticket's navigation bar, give
   `search` `"max": 200`. From 801 to 804, `links` is 267, 268, 267 and 268 px. The ticket doesn't
   list this exception, and a search box is likely to have a `max`.
4. **A child with no `min` can get 0 px.**
   - By being named: take seven children with `"basis": 100`, and then `s` with `"basis": 6`. At
     700, `s` is 5 px, but 0 px if `odd_pixels` names it. That's the ticket's rule, and README.md
     doesn't warn of it.
   - By matching a sibling, as README.md warns: take `a`, `b` (`min` 400), `c` (`min` and `max` 100)
     and `d`. At 400, `d` is 0 px on a line with 300 px spare. The owner has accepted this one.
5. **A neighbor of identical siblings can lose a pixel to each, even with nothing to round.** Take
   `a` (`min` 100), `hero` (`basis` 400, both weights 0), `b`, `c` and `d` (`min` 100), and `e`
   (`min` 196). At 500, `a` is exactly 100 px. The second line is 101, 101, 101 and 197, where
   matching `a` would give 100, 100, 100 and 200. The owner has accepted this for rounding.
