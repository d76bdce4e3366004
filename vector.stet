// Pairs of whole numbers. Points and directions are made of these, so that geometry only has to
// multiply and add, and to reduce its answer once at the end.

import big { Integer }
import ./fraction { common_factor, divide_exactly }
import ./meaning { arrow, cross, sum, dot, extent, larger_has_more_bits, scaled }

internal data Vector { x: Integer, y: Integer }

internal fn Vector.new(x: Int, y: Int) -> Vector {
  Vector { x: Integer.from_int(x), y: Integer.from_int(y) }
}

internal fn Vector.is_zero(self) -> Bool { @x.is_zero() and @y.is_zero() }

internal fn Vector.add(self, other: Vector) -> Vector {
  claim arrow(result) == sum(arrow(self), arrow(other))

  Vector { x: @x.add(other.x), y: @y.add(other.y) }
}

internal fn Vector.sub(self, other: Vector) -> Vector {
  Vector { x: @x.sub(other.x), y: @y.sub(other.y) }
}

internal fn Vector.times(self, factor: Integer) -> Vector {
  claim arrow(result) == scaled(arrow(self), factor.value())

  Vector { x: @x.mul(factor), y: @y.mul(factor) }
}

// Returns the vector turned a quarter turn counterclockwise.
internal fn Vector.left(take self) -> Vector { Vector { x: @y.neg(), y: @x } }

internal fn Vector.dot(self, other: Vector) -> Integer {
  claim result.value() == dot(arrow(self), arrow(other))

  @x.mul(other.x).add(@y.mul(other.y))
}

// This is positive if `other` points to the left of this vector, and zero if they're parallel.
internal fn Vector.cross(self, other: Vector) -> Integer {
  claim result.value() == cross(arrow(self), arrow(other))

  @x.mul(other.y).sub(@y.mul(other.x))
}

internal fn Vector.common_factor(self) -> Integer { common_factor(@x, @y) }

internal fn Vector.divide_exactly(self, factor: Integer) -> Vector {
  Vector { x: divide_exactly(@x, factor), y: divide_exactly(@y, factor) }
}

internal fn Vector.bits(self) -> Int {
  claim result == big.bit_size(extent(arrow(self)))

  proof larger_has_more_bits(@x.value().abs(), @y.value().abs())
  max(@x.magnitude.bit_length(), @y.magnitude.bit_length())
}
