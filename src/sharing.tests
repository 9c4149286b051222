fn shares(pixels: Pixels, takers: [(Weight, Pixels)]) -> List<Int> {
  share_out(pixels, takers.map(((weight, capacity)) => Taker { weight, capacity })).0
}

test "pixels are shared by weight, and odd ones are spread out" {
  expect shares(90, [(1, 99), (2, 99)]) == [30, 60]
  expect shares(100, [(1, 99), (1, 99), (1, 99)]) == [33, 34, 33]
  expect shares(2, [(1, 9), (1, 9), (1, 9), (1, 9)]) == [1, 0, 1, 0]
}

test "what one taker turns down can fill the next" {
  expect shares(300, [(1, 10), (1, 120), (1, 999)]) == [10, 120, 170]
}

test "pixels are left over when nobody can take them" {
  expect shares(100, [(1, 10), (0, 99)]) == [10, 0]
  expect shares(100, []) == []
}

test "the largest numbers don't overflow" {
  takers = List.filled(20, Taker { weight: max_number, capacity: max_number })
  expect share_out(max_number, takers).0 == List.filled(20, max_number / 20)
}

type SmallWeight = Int where 0 <= it <= 5

// The model has no rounds. It searches for the pixels per unit of weight that use everything up.
test "each share is within a pixel of a model's" (pixels: u8, takers: List<(SmallWeight, u8)>) {
  var low = 0.0, high = 256.0
  for _ in 0..50 {
    rate = (low + high) / 2.0
    var used = 0.0
    for (weight, capacity) in takers { used += min(F64(weight) * rate, F64(capacity)) }
    if used < F64(pixels) { low = rate } else { high = rate }
  }

  actual = share_out(pixels, takers.map(((weight, capacity)) => Taker { weight, capacity })).0
  for i, (weight, capacity) in takers {
    expect (F64(actual[i]) - min(F64(weight) * low, F64(capacity))).abs() < 0.9999
  }
}
