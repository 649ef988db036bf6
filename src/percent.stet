// Fractions as people write and read them. This is the only module that rounds.
import big { Nat }
import system
import ./fraction { Fraction }

// Reads "60%", "12.5%" or "1/3". A bare number is refused, since "1" could be 1% or the whole.
pub fn parse(text: Str) -> Fraction? {
  if text.strip_suffix("%") is some(number) { return parse_percentage(number.trim()) }

  (top, bottom) = text.cut('/')
  denominator = try parse_digits((try bottom).trim())
  if denominator.is_zero() { return none }
  Fraction(try parse_digits(top.trim()), denominator)
}

fn parse_percentage(number: Str) -> Fraction? {
  (units, after_point) = number.cut('.')
  if units.is_empty() or after_point == "" { return none }
  decimals = after_point else ""
  Fraction(try parse_digits("{units}{decimals}"), Nat.from_u64(10).pow(decimals.size + 2))
}

fn parse_digits(digits: Str) -> Nat? { Nat.parse_decimal(digits, system.no_limit) }

// Returns a percentage with at most two decimals. A rounded one is marked, so that 50.001% can't be
// taken for exactly half, and it never reads as nothing or as the whole.
pub fn text(value: Fraction) -> Text {
  rounded = basis_points(value)
  digits = rounded.decimal().pad_start(3, '0')
  units = digits[..digits.size - 2]
  decimals = digits[digits.size - 2..]

  if fits_two_decimals(value) {
    "{units}.{decimals}".trim_suffix("0").trim_suffix(".0") + "%"
  } else if rounded.is_zero() {
    "<0.01%"
  } else if rounded == Nat.from_u64(10_000) {
    if value.exceeds(fraction.whole()) { ">100%" } else { ">99.99%" }
  } else {
    "≈{units}.{decimals}%"
  }
}

// Returns a percentage if that needs no rounding, and otherwise a fraction.
pub fn exact_text(value: Fraction) -> Text {
  if fits_two_decimals(value) { text(value) } else { value.exact_text() }
}

fn fits_two_decimals(value: Fraction) -> Bool {
  Fraction(basis_points(value), Nat.from_u64(10_000)) == value
}

// Returns the nearest number of hundredths of a percent. A tie rounds up.
fn basis_points(value: Fraction) -> Nat {
  claim -value.value().bottom
    < 2 * (result.value() * value.value().bottom - 10_000 * value.value().top)
    <= value.value().bottom

  doubled = value.numerator.mul(Nat.from_u64(20_000)).add(value.denominator)
  division =
    doubled.div_rem(value.denominator.mul(Nat.from_u64(2))) else panic("a denominator isn't 0")
  division.quotient
}
