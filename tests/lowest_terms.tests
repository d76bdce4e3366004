// The library's gcd isn't proved, so nor is it that numbers are in lowest terms. `==` and the limit
// on bits both rely on that.

import big { Integer }
import bounces { Direction, Fraction, Point }

// Makes a factor of up to 2,560 bits. It's odd, so it isn't zero.
fn factor_of(limbs: [u64]) -> Integer {
  big.Nat.from_limbs(limbs.first_items(40)).to_integer().mul_int(2).add_int(1)
}

fn fraction(numerator: Integer, denominator: Integer) -> Fraction {
  Fraction.of(numerator, denominator) else panic("the denominator isn't zero")
}

test "a common factor of any size is taken out" (common: List<u64>, base: List<u64>, twos: u8) {
  // Neighbors have no factor in common.
  low = factor_of(base)
  high = low.add_int(1)
  factor = factor_of(common).shl(twos)

  reduced = fraction(low.mul(factor), high.mul(factor).neg())
  expect reduced.numerator == low.neg() and reduced.denominator == high

  direction = Direction.of(low.mul(factor), high.mul(factor).neg())
  expect direction.x() == low and direction.y() == high.neg()

  // The least common denominator is `whole`, and not the product of the two.
  whole = high.mul(factor)
  one = Integer.from_int(1)
  expect Point.of(fraction(one, factor), fraction(one, whole)).bits()
    == whole.magnitude.bit_length()
}
