import ./sizings { fixed }

const card = Sizing { min: 100, basis: 100 }
const banner = Sizing { min: 200, basis: 200 }

fn widths_and_spare(groups: [List<Sizing>], width: Pixels) -> List<(List<Pixels>, Int)> {
  fit_together(groups, 0, width).map(line => (line.widths, line.spare))
}

test "a card that's alone on the last line matches those above it" {
  expect widths_and_spare([[card, card], [card]], 250) == [([125, 125], 0), ([125], 125)]
  expect widths_and_spare([[card, card], [card]], 251) == [([126, 125], 0), ([125], 126)]
}

test "a neighbor takes the room that a twin gives up" {
  expect widths_and_spare([[card, card, card], [card, banner]], 330)
    == [([110, 110, 110], 0), ([110, 220], 0)]
}

test "it takes that room even if it has a twin of its own" {
  expect widths_and_spare([[banner], [banner, card], [card, card, card]], 330)
    == [([220], 110), ([220, 110], 0), ([110, 110, 110], 0)]
}

// Rounding gives `light` nothing on its first line, though that line isn't the tightest.
test "a twin takes the room that a much heavier neighbor gives up" {
  light = Sizing { min: 100, basis: 100 }
  heavy = Sizing { min: 300, basis: 300, grow: 1000 }
  expect widths_and_spare([[light, heavy], [heavy, fixed(190)], [light]], 500)
    == [([190, 310], 0), ([310, 190], 0), ([190], 310)]
}

test "it shares that room with a neighbor that has no twin" {
  light = Sizing { min: 100, basis: 100 }
  heavy = Sizing { min: 300, basis: 300, grow: 1000 }
  expect widths_and_spare([[light, heavy, Sizing {}], [heavy, fixed(190)], [light]], 500)
    == [([145, 310, 45], 0), ([310, 190], 0), ([145], 355)]
}
