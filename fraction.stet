// Exact arithmetic for shares and weights. Each division of a sample multiplies a denominator by
// another weight in milligrams, which soon outgrows a machine word, so these use big numbers.
pub module

import big { Nat }

// Percent and Moisture are two ranges of this one type, so either converts to the other.
pub type Hundredths = Decimal(2)
pub type Percent = Hundredths where 0 <= it <= 100

// Water as a share of the wet weight. It isn't built on Percent, or --help and the errors would
// give that type's range.
pub type Moisture = Hundredths where it >= 0, it <= 99.99, "must be below 100"

// 100%, in the units of a Percent.
pub const whole_percent = 10_000

// A fraction that isn't negative. It's not kept in lowest terms, so don't compare two with `==`.
pub data Fraction { top: Nat, bottom: Nat } where not bottom.is_zero()

pub fn nat(n: Int) -> Nat {
  require n >= 0
  claim result.value() == n

  Nat.from_u64(u64(n))
}

pub fn Fraction.of_percent(percent: Percent) -> Fraction {
  claim result.top.value() == percent.units and result.bottom.value() == 10_000

  Fraction { top: nat(percent.units), bottom: nat(whole_percent) }
}

pub fn Fraction.of_whole(take n: Nat) -> Fraction { Fraction { top: n, bottom: nat(1) } }

pub spec fn is_sum(sum: Fraction, a: Fraction, b: Fraction) -> Bool {
  sum.top.value() == a.top.value() * b.bottom.value() + b.top.value() * a.bottom.value()
    and sum.bottom.value() == a.bottom.value() * b.bottom.value()
}

pub fn Fraction.plus(self, other: Fraction) -> Fraction {
  claim is_sum(result, self, other)

  Fraction {
    top: @top.mul(other.bottom).add(other.top.mul(@bottom)),
    bottom: @bottom.mul(other.bottom),
  }
}

pub fn Fraction.times(self, other: Fraction) -> Fraction {
  claim result.top.value() == @top.value() * other.top.value()
  claim result.bottom.value() == @bottom.value() * other.bottom.value()

  Fraction { top: @top.mul(other.top), bottom: @bottom.mul(other.bottom) }
}

pub spec fn at_most(share: Fraction, limit: Percent) -> Bool {
  share.top.value() * 10_000 <= limit.units * share.bottom.value()
}

pub fn Fraction.is_within(self, limit: Percent) -> Bool {
  claim result == at_most(self, limit)

  @top.mul(nat(whole_percent)).compare(@bottom.mul(nat(limit.units))) <= 0
}

// Returns the share in hundredths of a percent, rounded up. Any other rounding could print a
// finding as equal to a limit that it breaks.
pub fn Fraction.shown_percent(self) -> Nat {
  claim every limit: Percent { (result.value() <= limit.units) == at_most(self, limit) }

  division = @top.mul(nat(whole_percent)).div_rem(@bottom) else never
  if division.remainder.is_zero() { division.quotient } else { division.quotient.add(nat(1)) }
}

pub spec fn nearest(top: Int, bottom: Int) -> Int {
  if bottom > 0 { (2 * top + bottom) / (2 * bottom) } else { 0 }
}

// Returns the nearest whole number. A half goes up.
pub fn Fraction.rounded(self) -> Nat {
  claim -@bottom.value() < 2 * (result.value() * @bottom.value() - @top.value()) <= @bottom.value()
  claim result.value() == nearest(@top.value(), @bottom.value())

  division = @top.add(@top).add(@bottom).div_rem(@bottom.add(@bottom)) else never
  division.quotient
}

// A weight that's no more than another is never printed as more.
pub proof fn rounding_keeps_order(a: Fraction, b: Fraction) {
  claim if a.top.value() * b.bottom.value() <= b.top.value() * a.bottom.value() {
    0 <= nearest(a.top.value(), a.bottom.value()) <= nearest(b.top.value(), b.bottom.value())
  }
}
