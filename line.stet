// Endless straight lines, each with a left side and a right side.

import big { Integer }
import ./fraction { common_factor, divide_exactly }
import ./point { Point }
import ./vector { Vector }

// The points p for which normal . p = offset. The normal points to the left side.
internal data Line { normal: Vector, offset: Integer }

// Returns the line through a point, heading the way of `step`.
internal fn Line.new(through: Point, step: Vector) -> Line {
  left = step.left()
  Line { normal: left.times(through.denominator), offset: left.dot(through.numerators) }
}

// Returns how far a point is to the left, multiplied by its denominator and the normal's length.
internal fn Line.height(self, point: Point) -> Integer {
  @normal.dot(point.numerators).sub(@offset.mul(point.denominator))
}

// Returns 1 for a point on the left, -1 for one on the right and 0 for one on the line.
internal fn Line.side(self, point: Point) -> Int { @height(point).sign() }

// Returns the point between `a` and `b` that's on the line. One of them may be on it.
internal fn Line.crossing(self, a: Point, b: Point) -> Point {
  proved require @side(a) != @side(b)

  // The crossing is an average of the two, in which each weighs as much as the other's height.
  a_weight = @height(b).abs()
  b_weight = @height(a).abs()
  Point.reduced(
    a.numerators.times(a_weight).add(b.numerators.times(b_weight)),
    a.denominator.mul(a_weight).add(b.denominator.mul(b_weight)),
  )
}

// Returns the line in lowest terms, in which `==` tells whether two are the same.
internal fn Line.reduced(self) -> Line {
  require not @normal.is_zero()

  factor = common_factor(@normal.common_factor(), @offset)
  Line { normal: @normal.divide_exactly(factor), offset: divide_exactly(@offset, factor) }
}
