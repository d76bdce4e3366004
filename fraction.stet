// Exact fractions of any size.

import big { Integer }

// A fraction is kept in lowest terms, so `==` compares values.
pub type Fraction { pub readonly numerator: Integer, pub readonly denominator: Integer }
  where denominator.sign() > 0

Fraction is Equal

pub Fraction is Shown {
  fn text(self) -> Text {
    if @denominator.to_int() == 1 { "{@numerator}" } else { "{@numerator}/{@denominator}" }
  }
}

// The fraction's value is above / below.
internal spec fn Fraction.equals(self, above: Int, below: Int) -> Bool {
  @numerator.value() * below == above * @denominator.value()
}

spec fn Fraction.above(self) -> Int { @numerator.value() }

spec fn Fraction.below(self) -> Int { @denominator.value() }

pub fn Fraction.new(numerator: Int, denominator: Int = 1) -> Fraction {
  require denominator != 0
  claim result.equals(numerator, denominator)

  Fraction.reduced(Integer.from_int(numerator), Integer.from_int(denominator))
}

// Returns none if the denominator is zero.
pub fn Fraction.of(numerator: Integer, denominator: Integer) -> Fraction? {
  claim (result is none) == (denominator.value() == 0)
  claim if result is some(fraction) { fraction.equals(numerator.value(), denominator.value()) }

  if denominator.is_zero() { none } else { Fraction.reduced(numerator, denominator) }
}

// Reads a whole number, a fraction or a decimal, such as "7", "-2/3" or "0.125". A number may have
// at most `max_digits` digits, since reading takes longer than in proportion to them.
pub fn Fraction.parse(text: Str, max_digits: Size = big.max_decimal_digits) -> Fraction? {
  if text.cut('/') is (above, some(below)) {
    denominator = try big.Nat.parse_decimal(below, max_digits)
    return Fraction.of(try Integer.parse_decimal(above, max_digits), denominator.to_integer())
  }

  (whole, after_point) = text.cut('.')
  places = after_point else ""
  if not places.bytes.all(byte => byte.is_digit()) { return none }
  digits = try Integer.parse_decimal("{whole}{places}", max_digits)
  Fraction.of(digits, Integer.from_int(10).pow(places.size))
}

pub fn Fraction.add(self, other: Fraction) -> Fraction {
  claim result.equals(@above() * other.below() + other.above() * @below(), @below() * other.below())

  numerator = @numerator.mul(other.denominator).add(other.numerator.mul(@denominator))
  Fraction.reduced(numerator, @denominator.mul(other.denominator))
}

pub fn Fraction.sub(self, other: Fraction) -> Fraction {
  claim result.equals(@above() * other.below() - other.above() * @below(), @below() * other.below())

  @add(Fraction { numerator: other.numerator.neg(), denominator: other.denominator })
}

pub fn Fraction.mul(self, other: Fraction) -> Fraction {
  claim result.equals(@above() * other.above(), @below() * other.below())

  Fraction.reduced(@numerator.mul(other.numerator), @denominator.mul(other.denominator))
}

// Returns none if the divisor is zero.
pub fn Fraction.div(self, divisor: Fraction) -> Fraction? {
  claim if result is some(quotient) {
    divisor.above() != 0 and quotient.equals(@above() * divisor.below(), @below() * divisor.above())
  } else {
    divisor.above() == 0
  }

  Fraction.of(@numerator.mul(divisor.denominator), @denominator.mul(divisor.numerator))
}

// Returns -1, 0 or 1, as this fraction is less than, equal to or greater than the other.
pub fn Fraction.compare(self, other: Fraction) -> Int {
  claim result == (@above() * other.below() - other.above() * @below()).sign()

  @numerator.mul(other.denominator).compare(other.numerator.mul(@denominator))
}

// Returns the nearest float, or none if that would be infinite.
pub fn Fraction.to_float(self) -> F64? { @numerator.divide_to_float(@denominator) }

internal fn Fraction.reduced(numerator: Integer, denominator: Integer) -> Fraction {
  require not denominator.is_zero()
  claim result.equals(numerator.value(), denominator.value())

  factor = common_factor(numerator, denominator).mul_int(denominator.sign())
  Fraction {
    numerator: divide_exactly(numerator, factor),
    denominator: divide_exactly(denominator, factor),
  }
}

// Returns the greatest common divisor, which is never negative.
internal fn common_factor(a: Integer, b: Integer) -> Integer {
  claim result.value() >= 0

  a.magnitude.gcd(b.magnitude).to_integer()
}

// Divides a number by one of its factors. The library's gcd isn't proved, so this looks at the
// remainder, and nothing can be rounded unnoticed.
internal fn divide_exactly(number: Integer, factor: Integer) -> Integer {
  claim result.value() * factor.value() == number.value() and factor.value() != 0

  division = number.div_rem_truncated(factor) else panic("a common factor isn't zero")
  if not division.remainder.is_zero() { panic("a common factor leaves no remainder") }
  division.quotient
}
