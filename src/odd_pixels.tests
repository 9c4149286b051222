import ./exact_lines { stretch_all }
import ./lines { fit, round }
import ./sizings { stacked }

fn gathered(children: [Sizing], named: Size, width: Pixels) -> List<Pixels> {
  exact = stretch_all(children, 0, width)
  gather(round(exact), exact.rate, named).widths
}

// Three children with a basis of 10, and then `last`. Spread evenly, 3 px go to all but the third.
fn beside_three(last: Sizing, width: Pixels) -> List<Pixels> {
  gathered(List.filled(3, Sizing { basis: 10 }) + [last], 3, width)
}

test "the named child grows or shrinks by all that's left" {
  expect beside_three(Sizing { basis: 20 }, 53) == [10, 10, 10, 23]
  expect beside_three(Sizing { basis: 20 }, 54) == [11, 11, 11, 21]
  expect beside_three(Sizing { basis: 20 }, 47) == [10, 10, 10, 17]
}

test "it takes none if its weight in that direction is 0" {
  expect beside_three(Sizing { basis: 20, grow: 0 }, 52) == [11, 10, 11, 20]
  expect beside_three(Sizing { basis: 20, grow: 0 }, 48) == [10, 10, 10, 18]
  expect beside_three(Sizing { basis: 20, shrink: 0 }, 48) == [9, 10, 9, 20]
}

test "it stops at its limits, and the other odd pixels stay where they were" {
  expect beside_three(Sizing { basis: 20, max: 22 }, 53) == [10, 11, 10, 22]
  expect beside_three(Sizing { basis: 20, max: 22 }, 60) == [13, 12, 13, 22]
  expect beside_three(Sizing { min: 18, basis: 20 }, 47) == [10, 9, 10, 18]
}

test "it stays within a pixel of its twins" {
  twins = List.filled(4, Sizing { basis: 10 })
  expect gathered(twins, 2, 41) == [10, 10, 11, 10]
  expect gathered(twins, 2, 43) == [10, 11, 11, 11]
  expect gathered(twins, 2, 37) == [10, 9, 9, 9]
  expect beside_three(Sizing { basis: 10 }, 43) == [11, 11, 10, 11]
}

test "the largest numbers don't overflow" {
  most = units.max_number
  children = List.filled(20, Sizing { basis: most, shrink: most })
  expect gathered(children + [Sizing { min: 1, basis: most, shrink: most }], 20, 2101)
    == List.filled(20, Pixels(101)) + [81]
}

type Length = Int where 0 <= it <= 12
type SmallWeight = Int where 0 <= it <= 3

data DrawnSizing {
  min: Length,
  basis_above_min: Length,
  max_above_basis: Length?,
  grow: SmallWeight,
  shrink: SmallWeight,
}

// Each child's exact share of `pixels`, with the fraction dropped. This doesn't use a line's rate.
// A child's share is at least n if the shares at the rate that gives it just n don't pass `pixels`.
fn whole_shares(pixels: Int, takers: [(Int, Int)]) -> List<Int> {
  takers.map(((weight, most)) => {
    var share = 0
    while weight > 0
        and share < most
        and takers.sum(((w, m)) => min(w * (share + 1), m * weight)) <= pixels * weight {
      share += 1
    }

    share
  })
}

// The widths on a full line if the named child took every odd pixel, even where that would pass its
// limits or take it more than a pixel from a twin.
fn if_all_were_gathered(children: [Sizing], named: Size, width: Pixels) -> List<Int> {
  free = width - children.sum(child => child.basis)
  takers = children.map(child => {
    if free >= 0 {
      (Int(child.grow), child.max - child.basis)
    } else {
      (Int(child.shrink), child.basis - child.min)
    }
  })

  shares = whole_shares(free.abs(), takers)
  var widths = List.filled_by(children.size, i => children[i].basis + free.sign() * shares[i])
  widths[named] += width - widths.sum()
  widths
}

fn keeps_limits_and_twins(children: [Sizing], widths: [Int]) -> Bool {
  for i, child in children {
    if not (child.min <= widths[i] <= child.max) { return false }
    for j, other in children {
      if child == other and widths[i] > widths[j] + 1 { return false }
    }
  }

  true
}

type KindIndex = Int where 0 <= it < 5

// Drawing from a few kinds gives some children twins.
test "the widths are a model's, wherever those keep the limits and the twins" (
  kinds: [DrawnSizing; 5],
  slots: [KindIndex?; 7],
) {
  children = slots.filter_map(slot => {
    kind = kinds[try slot]
    stacked(kind.min, kind.basis_above_min, kind.max_above_basis, kind.grow, kind.shrink)
  })

  for width in 0..150 {
    spread = fit(children, 0, width)
    free = width - children.sum(child => child.basis)
    for named, child in children {
      widths = gathered(children, named, width).map(w => Int(w))
      weight = if free >= 0 { child.grow } else { child.shrink }
      if weight == 0 or spread.spare > 0 or spread.overflow > 0 {
        expect widths == spread.widths.map(w => Int(w))
        continue
      }

      expected = if_all_were_gathered(children, named, width)
      if keeps_limits_and_twins(children, expected) { expect widths == expected }
      expect keeps_limits_and_twins(children, widths) and widths.sum() == width
      for i in 0..children.size {
        expect i == named or widths[i] == expected[i] or widths[i] == spread.widths[i]
      }
    }
  }
}
