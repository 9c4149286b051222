// Collects screen widths as runs, such as 320–480.
import ./units { Pixels }

data Run { first: Pixels, last: Pixels } where first <= last

pub type WidthSet { runs: List<Run> }

pub fn WidthSet.new() -> WidthSet { WidthSet { runs: [] } }

pub fn WidthSet.is_empty(self) -> Bool { @runs.is_empty() }

pub fn WidthSet.has(self, width: Pixels) -> Bool {
  @runs.any(run => run.first <= width <= run.last)
}

// Widths that are added in rising order are joined into the fewest runs.
pub fn WidthSet.add(edit self, width: Pixels) {
  claim every other: Pixels { @has(other) == (other == width or (old self).has(other)) }

  if edit @runs.last() is some(run) and run.first <= width <= run.last + 1 {
    run.last = max(run.last, width)
  } else {
    @runs.push(Run { first: width, last: width })
  }
}

pub WidthSet is Shown {
  fn text(self) -> Text {
    @runs
      .map(run => if run.first == run.last { "{run.first}" } else { "{run.first}–{run.last}" })
      .join(", ")
  }
}

test "neighbors are joined, and repeats change nothing" {
  var widths = WidthSet()
  for width in [0, 1, 1, 2, 4, 6, 7] { widths.add(width) }
  expect "{widths}" == "0–2, 4, 6–7"
}
