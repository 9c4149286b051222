fn shares(pixels: Pixels, takers: [(Weight, Pixels)], over: Size = 1) -> List<F64> {
  shared = share_out(
    Fraction(Integer(pixels), Integer(over)),
    takers.map(((weight, capacity)) => Taker { weight, capacity }),
  )

  shared.tops.map(top => F64(top.to_int()) / F64(shared.rate.bottom.to_int()))
}

test "pixels are shared by weight" {
  expect shares(90, [(1, 99), (2, 99)]) == [30.0, 60.0]
  expect shares(2, [(1, 9), (3, 9)]) == [0.5, 1.5]
}

test "a fraction of a pixel can be what fills a taker" {
  expect shares(41, [(1, 10), (1, 99)], over: 2) == [10.0, 10.5]
}

test "what one taker turns down can fill the next" {
  expect shares(300, [(1, 10), (1, 120), (1, 999)]) == [10.0, 120.0, 170.0]
}

test "pixels are left over when nobody can take them" {
  expect shares(100, [(1, 10), (0, 99)]) == [10.0, 0.0]
  expect shares(100, []) == []
}

test "the largest numbers don't overflow" {
  takers = List.filled(20, Taker { weight: max_number, capacity: max_number })
  shared = share_out(Fraction.whole(max_number), takers)
  expect shared.tops == List.filled(20, shared.rate.bottom.mul_int(max_number / 20))
}

type SmallWeight = Int where 0 <= it <= 5

// The model has no rounds. It searches for the pixels per unit of weight that use everything up.
test "each share is a model's" (pixels: u8, takers: List<(SmallWeight, u8)>) {
  var low = 0.0, high = 256.0
  for _ in 0..50 {
    rate = (low + high) / 2.0
    var used = 0.0
    for (weight, capacity) in takers { used += min(F64(weight) * rate, F64(capacity)) }
    if used < F64(pixels) { low = rate } else { high = rate }
  }

  actual = shares(pixels, takers.map(((weight, capacity)) => (Weight(weight), Pixels(capacity))))
  for i, (weight, capacity) in takers {
    expect (actual[i] - min(F64(weight) * low, F64(capacity))).abs() < 0.000_001
  }
}
