// A product of two drawn Ints is as likely to be large as small.
test "arithmetic matches big's on both sides of an Int's limits" (a: Int, b: Int, c: Int, d: Int) {
  (x, y) = (Integer(a).mul_int(b), Integer(c).mul_int(d))
  (big_x, big_y) = (big.Integer.from_int(a).mul_int(b), big.Integer.from_int(c).mul_int(d))
  expect x.add(y).to_big().value == big_x.add(big_y)
  expect x.sub(y).to_big().value == big_x.sub(big_y)
  expect x.mul(y).to_big().value == big_x.mul(big_y)
  expect x.is_below(y) == (big_x.compare(big_y) < 0)
}

test "a result that fits in an Int is small again" {
  largest = Integer(Int.max_value())
  expect total([largest, largest, Integer(1)]).div_rem(largest) == (Integer(2), Integer(1))
}

test "division rounds down" {
  expect Integer(-7).div_rem(Integer(2)) == (Integer(-4), Integer(1))
}

test "canceling leaves no common factor, however large it was" {
  factor = each(Integer(1), Integer(Int.max_value()).mul_int(1000))
  expect cancel(factor.mul_int(12), factor.mul_int(18)) == (Integer(2), Integer(3))
  expect cancel(Integer(0), factor) == (Integer(0), Integer(1))
}
