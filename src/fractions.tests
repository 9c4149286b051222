fn fraction(top: Int, bottom: Size) -> Fraction { Fraction(Integer(top), Integer(bottom)) }

test "fractions are compared by their values" {
  expect fraction(2, 3).is_below(fraction(3, 4)) and fraction(-3, 4).is_below(fraction(-2, 3))
  expect not fraction(1, 2).is_below(fraction(2, 4)) and not fraction(2, 4).is_below(fraction(1, 2))
}

test "a short fraction is simplified" {
  expect fraction(800, 8).simplified() == Fraction.whole(100)
}

test "the common denominator is the lowest" {
  expect over_common_bottom([fraction(1, 4), Fraction.whole(2), fraction(5, 6), fraction(3, 4)])
    == ([3, 24, 10, 9].map(top => Integer(top)), Integer(12))
}
