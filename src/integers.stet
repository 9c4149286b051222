// Integers of any size, which are quick while they fit in an Int. A big.Integer allocates for every
// result, and nearly all rows have only small numbers.
import big

pub type Integer = small(Int) | large(Frozen<big.Integer>)

pub spec fn Integer.value(self) -> Int {
  match self {
    :small(n) => n
    :large(n) => n.value.value()
  }
}

pub fn Integer.new(n: Int) -> Integer {
  claim result.value() == n

  :small(n)
}

fn from_big(take n: big.Integer) -> Integer {
  claim result.value() == (old n).value()

  if n.to_int() is some(fitted) { :small(fitted) } else { :large(Frozen.of(n)) }
}

fn Integer.to_big(self) -> Frozen<big.Integer> {
  claim result.value.value() == @value()

  match self {
    :small(n) => Frozen.of(big.Integer.from_int(n))
    :large(n) => n
  }
}

pub fn Integer.to_int(self) -> Int {
  claim result == @value()

  if self is :small(n) { n } else { panic("the number is too large for an Int") }
}

pub inline fn Integer.add(self, other: Integer) -> Integer {
  claim result.value() == @value() + other.value()

  if self is :small(a) and other is :small(b) and a.checked_add(b) is some(n) { return :small(n) }
  from_big(@to_big().add(other.to_big().value))
}

pub fn Integer.sub(self, other: Integer) -> Integer {
  claim result.value() == @value() - other.value()

  if self is :small(a) and other is :small(b) and a.checked_sub(b) is some(n) { return :small(n) }
  from_big(@to_big().sub(other.to_big().value))
}

pub inline fn Integer.mul(self, other: Integer) -> Integer {
  claim result.value() == @value() * other.value()

  if self is :small(a) and other is :small(b) and a.checked_mul(b) is some(n) { return :small(n) }
  from_big(@to_big().mul(other.to_big().value))
}

pub inline fn Integer.mul_int(self, n: Int) -> Integer {
  claim result.value() == @value() * n

  @mul(Integer(n))
}

pub inline fn Integer.is_below(self, other: Integer) -> Bool {
  claim result == (@value() < other.value())

  if self is :small(a) and other is :small(b) { return a < b }
  @to_big().compare(other.to_big().value) < 0
}

pub inline fn Integer.is_negative(self) -> Bool {
  claim result == (@value() < 0)

  @is_below(Integer(0))
}

// Returns the quotient, rounded down, and the remainder.
pub fn Integer.div_rem(self, divisor: Integer) -> (Integer, Integer) {
  proved require divisor.value() > 0
  claim result.0.value() * divisor.value() + result.1.value() == @value()
  claim 0 <= result.1.value() < divisor.value()

  if self is :small(a) and divisor is :small(b) {
    return (:small(a.floor_div(b)), :small(a.floor_mod(b)))
  }

  division = @to_big().div_rem_floor(divisor.to_big().value) else panic("the divisor is 0")
  (from_big(division.quotient), from_big(division.remainder))
}

// Panics unless this is a multiple of `divisor`.
pub fn Integer.div_exact(self, divisor: Integer) -> Integer {
  proved require divisor.value() > 0
  claim result.value() * divisor.value() == @value()

  if divisor is :small(1) { return self }
  (quotient, :small(0)) = @div_rem(divisor) else panic("the division has a remainder")
  quotient
}

// Divides both numbers by their greatest common divisor.
pub fn cancel(a: Integer, b: Integer) -> (Integer, Integer) {
  proved require b.value() > 0
  claim result.1.value() > 0 and result.0.value() * b.value() == a.value() * result.1.value()

  var divisor = b, rest = a.div_rem(b).1
  while Integer(0).is_below(rest) {
    decreases rest.value()

    (divisor, rest) = (rest, divisor.div_rem(rest).1)
  }

  (a.div_exact(divisor), b.div_exact(divisor))
}

pub fn total(numbers: [Integer]) -> Integer {
  claim result.value() == numbers.sum(n => n.value())

  var sum = Integer(0)
  for number in numbers { sum = sum.add(number) }

  sum
}
