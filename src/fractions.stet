// Exact fractions, for widths and rates before they're rounded.
import ./integers { Integer }

// It needn't be in its lowest terms, so `==` can be false of two that have the same value.
pub type Fraction { pub readonly top: Integer, pub readonly bottom: Integer }
  claim @bottom.value() > 0

pub fn Fraction.new(take top: Integer, take bottom: Integer) -> Fraction {
  proved require bottom.value() > 0

  Fraction { top, bottom }
}

pub fn Fraction.whole(n: Int) -> Fraction { Fraction(Integer(n), Integer(1)) }

pub fn Fraction.times(self, n: Int) -> Fraction { Fraction(@top.mul_int(n), @bottom) }

pub spec fn Fraction.is_at_most(self, other: Fraction) -> Bool {
  @top.value() * other.bottom.value() <= other.top.value() * @bottom.value()
}

pub spec fn Fraction.equals(self, other: Fraction) -> Bool {
  @is_at_most(other) and other.is_at_most(self)
}

pub proof fn order_is_transitive(a: Fraction, b: Fraction, c: Fraction) {
  about a.is_at_most(b), b.is_at_most(c)
  claim if a.is_at_most(b) and b.is_at_most(c) { a.is_at_most(c) }
}

pub fn Fraction.is_below(self, other: Fraction) -> Bool {
  claim result == not other.is_at_most(self)

  @top.mul(other.bottom).is_below(other.top.mul(@bottom))
}

// Returns it in its lowest terms, unless it's so long that finding those would be slow.
pub fn Fraction.simplified(self) -> Fraction {
  claim result.equals(self)

  if @bottom is :large(_) { return self }
  (top, bottom) = integers.cancel(@top, @bottom)
  Fraction { top, bottom }
}

// Returns the fractions' numerators over a common denominator, and that denominator.
pub fn over_common_bottom(fractions: [Fraction]) -> (List<Integer>, Integer) {
  claim result.0.size == fractions.size and result.1.value() > 0
  claim every i, fraction in fractions { Fraction(result.0[i], result.1).equals(fraction) }

  var common = Integer(1)
  for fraction in fractions {
    if fraction.bottom is not :small(1) and fraction.bottom != common {
      common = common.mul(integers.cancel(common, fraction.bottom).1)
    }
  }

  (fractions.map(fraction => fraction.top.mul(common.div_exact(fraction.bottom))), common)
}
