import ./model_widths { expected_widths }
import ./sizings { fixed, stacked }

fn widths(row: Row, width: Pixels) -> List<List<Pixels>> {
  row.lay_out(width).map(line => line.widths)
}

test "a row wraps only once it can't shrink any further" {
  row = Row { children: [Sizing { min: 50, basis: 80 }, Sizing { min: 40, basis: 80 }], gap: 10 }
  expect widths(row, 100) == [[50, 40]]
  expect widths(row, 99) == [[99], [99]]
}

test "each line holds as many children as fit" {
  row = Row { children: List.filled(5, Sizing { min: 40, basis: 40 }), gap: 10 }
  expect widths(row, 140) == [[40, 40, 40], [40, 40]]
  expect widths(row, 139) == [[65, 64], [65, 64], [64]]
}

test "a row that may not wrap overflows" {
  row = Row { children: [fixed(60), fixed(60)], wraps: false }
  expect row.lay_out(100).map(line => line.overflow) == [20]
}

test "a child that's wider than its row overflows on a line of its own" {
  row = Row { children: [fixed(10), fixed(130), fixed(0)] }
  expect row.lay_out(100).map(line => (line.spare, line.overflow)) == [(90, 0), (0, 30), (100, 0)]
}

test "an empty row is one line of spare room" {
  expect Row { children: [], gap: 8 }.lay_out(100).map(line => line.spare) == [100]
}

// With only a few kinds of child, most generated rows have twins on several lines.
table Kind | sizing: Sizing {
  card     | Sizing { min: 1000, basis: 1000 }
  banner   | Sizing { min: 2000, basis: 2500, grow: 2 }
  button   | Sizing { min: 400, basis: 900, max: 1200, shrink: 2 }
  label    | Sizing { basis: 700, shrink: 0 }
  hero     | Sizing { min: 1500, basis: 1800, grow: 5000, shrink: 5000 }
  icon     | fixed(300)
}

test "twins are only held back by a line that's full" (kinds: List<Kind>, gap: u8, extra: u8) {
  row = Row { children: kinds.map(kind => kind.sizing), gap }
  for width in 2000..9000 by 701 {
    fitted = row.lay_out(width + extra)
    full = fitted.filter(line => line.spare == 0)
    for line in fitted {
      for i, child in line.children {
        expect line.widths[i] == child.max or full.any(other => other.children.has(child))
      }
    }
  }
}

// The pixels that a child has gained for each unit of its weight, which is negative if it shrank.
fn stretch(child: Sizing, width: Int) -> F64 {
  F64(width - child.basis) / F64(if width >= child.basis { child.grow } else { child.shrink })
}

// Rounding can move each width by a pixel.
fn is_most_stretched(child: Sizing, width: Pixels, line: Line) -> Bool {
  for i, other in line.children {
    if line.widths[i] == other.smallest() { continue }
    if stretch(other, line.widths[i] - 1) > stretch(child, width + 1) { return false }
  }

  true
}

// The claims don't say which full line sets a twin's width, or how it compares with other twins.
test "a child can only grow by taking from one that's no more stretched" (
  slots: [Kind?; 12],
  gap: u8,
) {
  row = Row { children: slots.filter_map(slot => slot?.sizing), gap }
  for width in 2000..9000 by 233 {
    fitted = row.lay_out(width)
    for line in fitted {
      for i, child in line.children {
        if line.widths[i] == child.max { continue }
        tight = fitted.filter(other => other.spare == 0 and other.children.has(child))
        expect tight.any(other => is_most_stretched(child, line.widths[i], other))
      }
    }
  }
}

fn expect_model_widths(row: Row, width: Pixels) {
  fitted = row.lay_out(width)
  expected = expected_widths(fitted.map(line => line.children), row.gap, width)
  expect fitted.map(line => line.widths.map(pixels => Int(pixels))) == expected
}

type Length = Int where 0 <= it <= 40
type RunSize = Int where 1 <= it <= 8
type KindIndex = Int where 0 <= it < 6

// The large ones are primes, so that a few lines' fractions outgrow any machine integer.
table DrawnWeight | value: units.Weight {
  one             | 1
  zero            | 0
  two             | 2
  three           | 3
  large           | 999_999_929
  larger          | 999_999_937
}

// A run of identical siblings. A field that's none has its default.
data DrawnRun {
  size: RunSize,
  min: Length,
  basis_above_min: Length?,
  max_above_basis: Length?,
  grow: DrawnWeight,
  shrink: DrawnWeight,
}

fn DrawnRun.sizing(self) -> Sizing {
  stacked(@min, @basis_above_min, @max_above_basis, @grow.value, @shrink.value)
}

test "every width is its exact width, rounded once" (
  runs: [DrawnRun; 6],
  strays: [KindIndex?; 4],
  gap: Length?,
  extra: Length,
) {
  children = runs.flat_map(run => List.filled(run.size, run.sizing()))
    + strays.filter_map(index => runs[try index].sizing())
  for width in 0..300 by 37 {
    expect_model_widths(Row { children, gap: gap else 0 }, width + extra)
  }
}

// Each line ends with a twin of the next one's first child, and is a little tighter than that line.
// So each adds about 30 bits to the fractions.
test "widths stay exact through a long chain of lines" {
  children = List.filled_by(3 * 20, i => {
    kind = i - i / 3
    min = 30_000 - 7 * kind
    Sizing { min, basis: min, grow: 999_999_937 - kind * kind }
  })

  expect_model_widths(Row { children }, each(100_000, 100_001))
}

test "a named child takes the odd pixels only if its row is on one line" {
  children = [80, 200, 140, 96].map(min => Sizing { min: Pixels(min), basis: Pixels(min) })
  row = Row { children, gap: 8, odd_pixels: 2 }
  expect widths(row, 543) == [[80, 200, 143, 96]]
  expect widths(row, 539) == [[114, 235, 174], [539]]
}

test "README.md's warnings on naming a small child, and on making it differ, are true" {
  small = List.filled(7, Sizing { basis: 100 }) + [Sizing { basis: 6 }]
  expect widths(Row { children: small }, 700)[0][7] == 5
  expect widths(Row { children: small, odd_pixels: 7 }, 700)[0][7] == 0

  card = Sizing { min: 160, basis: 160 }
  for (max, last) in [(1_000_000_000, 166), (10_000, 500)] {
    children = List.filled(3, card) + [Sizing { ..card, max }]
    expect widths(Row { children, odd_pixels: 3 }, 500)[1][0] == last
  }
}
