// Points of the plane, with exact fractions for coordinates.

import big { Integer }
import ./fraction { Fraction, common_factor, divide_exactly }
import ./meaning {
  Arrow, arrow, cancel, extent, gap, larger_has_more_bits, largest_in, scaled, spot, weight,
}
import ./vector { Vector }

// The coordinates share their least common denominator, so `==` compares positions.
pub type Point { internal readonly numerators: Vector, internal readonly denominator: Integer }
  where denominator.sign() > 0

Point is Equal

pub Point is Shown {
  fn text(self) -> Text { "({@x()}, {@y()})" }
}

// Returns the point (x / over, y / over).
pub fn Point.new(x: Int, y: Int, over: Int = 1) -> Point {
  require over != 0
  claim scaled(spot(result).numerators, over) == scaled(Arrow { x, y }, weight(result))

  Point.of(Fraction(x, over), Fraction(y, over))
}

pub fn Point.of(x: Fraction, y: Fraction) -> Point {
  claim x.equals(result.numerators.x.value(), weight(result))
  claim y.equals(result.numerators.y.value(), weight(result))

  numerators = Vector { x: x.numerator.mul(y.denominator), y: y.numerator.mul(x.denominator) }
  point = Point.reduced(numerators, x.denominator.mul(y.denominator))
  proof {
    cancel(
      point.numerators.x.value() * x.denominator.value(),
      x.numerator.value() * weight(point),
      y.denominator.value(),
    )
    cancel(
      point.numerators.y.value() * y.denominator.value(),
      y.numerator.value() * weight(point),
      x.denominator.value(),
    )
  }

  point
}

internal fn Point.reduced(numerators: Vector, denominator: Integer) -> Point {
  require denominator.sign() > 0
  claim scaled(spot(result).numerators, denominator.value())
    == scaled(arrow(numerators), weight(result))

  factor = common_factor(numerators.common_factor(), denominator)
  Point {
    numerators: numerators.divide_exactly(factor),
    denominator: divide_exactly(denominator, factor),
  }
}

pub fn Point.x(self) -> Fraction {
  claim result.equals(@numerators.x.value(), weight(self))

  Fraction.reduced(@numerators.x, @denominator)
}

pub fn Point.y(self) -> Fraction {
  claim result.equals(@numerators.y.value(), weight(self))

  Fraction.reduced(@numerators.y, @denominator)
}

// Returns the size of the largest number in the coordinates, when they're written over their least
// common denominator.
pub fn Point.bits(self) -> Int {
  claim result == big.bit_size(largest_in(self))

  proof larger_has_more_bits(extent(arrow(@numerators)), weight(self))
  max(@numerators.bits(), @denominator.magnitude.bit_length())
}

// Returns `other` minus this point, multiplied by both denominators to make it whole.
internal fn Point.toward(self, other: Point) -> Vector {
  claim arrow(result) == gap(spot(self), spot(other))

  other.numerators.times(@denominator).sub(@numerators.times(other.denominator))
}
