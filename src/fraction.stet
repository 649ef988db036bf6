// Exact fractions of any size, for shares, votes and stakes.
import big { Nat }

// A fraction that's 0 or more. It's kept in lowest terms, so `==` compares values.
pub type Fraction { pub readonly numerator: Nat, pub readonly denominator: Nat }
  where not denominator.is_zero()

// A fraction as claims see it: schoolbook arithmetic on unlimited numbers, with nothing canceled.
pub spec data Ratio { top: Int, bottom: Int }

pub spec fn Ratio.plus(self, other: Ratio) -> Ratio {
  Ratio { top: @top * other.bottom + other.top * @bottom, bottom: @bottom * other.bottom }
}

pub spec fn Ratio.times(self, other: Ratio) -> Ratio {
  Ratio { top: @top * other.top, bottom: @bottom * other.bottom }
}

pub spec fn Ratio.equals(self, other: Ratio) -> Bool {
  @bottom > 0 and other.bottom > 0 and @top * other.bottom == other.top * @bottom
}

pub spec fn Ratio.exceeds(self, other: Ratio) -> Bool { @top * other.bottom > other.top * @bottom }

pub spec fn Ratio.is_within_whole(self) -> Bool { @top <= @bottom }

pub spec fn Fraction.value(self) -> Ratio {
  claim result.top >= 0, result.bottom > 0

  Ratio { top: @numerator.value(), bottom: @denominator.value() }
}

pub fn Fraction.new(numerator: Nat, denominator: Nat) -> Fraction {
  require not denominator.is_zero()
  claim result.value().equals(Ratio { top: numerator.value(), bottom: denominator.value() })

  common = numerator.gcd(denominator)
  Fraction {
    numerator: divide_exactly(numerator, common),
    denominator: divide_exactly(denominator, common),
  }
}

// The library's `gcd` isn't proved, so this checks that its answer really is a divisor.
fn divide_exactly(number: Nat, divisor: Nat) -> Nat {
  claim result.value() * divisor.value() == number.value()

  division = number.div_rem(divisor) else panic("a common divisor isn't 0")
  if not division.remainder.is_zero() { panic("a common divisor leaves no remainder") }
  division.quotient
}

pub fn of(numerator: u64, denominator: u64) -> Fraction {
  require denominator > 0

  Fraction(Nat.from_u64(numerator), Nat.from_u64(denominator))
}

pub fn zero() -> Fraction {
  claim result.value() == Ratio { top: 0, bottom: 1 }

  Fraction { numerator: Nat.from_u64(0), denominator: Nat.from_u64(1) }
}

pub fn whole() -> Fraction {
  claim result.value() == Ratio { top: 1, bottom: 1 }

  Fraction { numerator: Nat.from_u64(1), denominator: Nat.from_u64(1) }
}

pub fn Fraction.is_zero(self) -> Bool { @numerator.is_zero() }

pub fn Fraction.plus(self, other: Fraction) -> Fraction {
  claim result.value().equals(@value().plus(other.value()))

  numerator = @numerator.mul(other.denominator).add(other.numerator.mul(@denominator))
  Fraction(numerator, @denominator.mul(other.denominator))
}

pub fn Fraction.times(self, other: Fraction) -> Fraction {
  claim result.value().equals(@value().times(other.value()))

  Fraction(@numerator.mul(other.numerator), @denominator.mul(other.denominator))
}

pub fn Fraction.exceeds(self, other: Fraction) -> Bool {
  claim result == @value().exceeds(other.value())

  @numerator.mul(other.denominator).compare(other.numerator.mul(@denominator)) > 0
}

// Returns text such as "2/3", or "1" for a whole number.
pub fn Fraction.exact_text(self) -> Text {
  if @denominator == Nat.from_u64(1) { "{@numerator}" } else { "{@numerator}/{@denominator}" }
}

pub proof fn sum_keeps_order(a: Ratio, b: Ratio, c: Ratio, d: Ratio) {
  require a.bottom > 0, b.bottom > 0, c.bottom > 0, d.bottom > 0
  require not a.exceeds(b), not c.exceeds(d)
  claim not a.plus(c).exceeds(b.plus(d))
}

pub proof fn stays_within_whole(value: Ratio, same: Ratio, limit: Ratio) {
  require value.equals(same), not same.exceeds(limit), limit.bottom > 0, limit.is_within_whole()
  claim value.is_within_whole()
}

pub proof fn sum_keeps_value(a: Ratio, b: Ratio, c: Ratio, d: Ratio) {
  require a.equals(b), c.equals(d)
  claim a.plus(c).equals(b.plus(d))
}

pub proof fn product_keeps_value(a: Ratio, b: Ratio, factor: Ratio) {
  require a.equals(b), factor.bottom > 0
  claim a.times(factor).equals(b.times(factor))
}

pub proof fn product_distributes(a: Ratio, b: Ratio, factor: Ratio) {
  require a.bottom > 0, b.bottom > 0, factor.bottom > 0
  claim a.plus(b).times(factor).equals(a.times(factor).plus(b.times(factor)))
}

pub proof fn last_terms_swap(a: Ratio, b: Ratio, c: Ratio) {
  claim a.plus(b).plus(c) == a.plus(c).plus(b)
}
