// Directions in the plane, with exact slopes.

import big { Integer }
import ./meaning {
  Arrow, arrow, coincide, extent, gap, heading, same_way, scaled, spot, turns_left,
}
import ./point { Point }
import ./vector { Vector }

// A direction has no speed. It's kept as its shortest whole step, so (2, 4) == (1, 2).
pub type Direction { internal readonly step: Vector } where not step.is_zero()

Direction is Equal

pub Direction is Shown {
  fn text(self) -> Text { "({@step.x}, {@step.y})" }
}

pub data NoDirection {}

pub NoDirection is Shown {
  fn text(self) -> Text { "a step of (0, 0) has no direction" }
}

pub fn Direction.new(x: Int, y: Int) -> Direction fails NoDirection {
  claim if x == 0 and y == 0 {
    fails
  } else {
    succeeds and same_way(heading(result), Arrow { x, y })
  }

  Direction.of(Integer.from_int(x), Integer.from_int(y))
}

pub fn Direction.of(x: Integer, y: Integer) -> Direction fails NoDirection {
  spec way = Arrow { x: x.value(), y: y.value() }
  claim if way.x == 0 and way.y == 0 { fails } else { succeeds and same_way(heading(result), way) }

  step = Vector { x, y }
  if step.is_zero() { fail NoDirection {} }
  Direction.reduced(step)
}

pub fn Direction.between(from: Point, to: Point) -> Direction fails NoDirection {
  claim fails == coincide(spot(from), spot(to))
  claim if succeeds { same_way(heading(result), gap(spot(from), spot(to))) }

  step = from.toward(to)
  Direction.of(step.x, step.y)
}

internal fn Direction.reduced(step: Vector) -> Direction {
  require not step.is_zero()
  spec factor = step.common_factor().value()
  claim factor > 0 and scaled(heading(result), factor) == arrow(step)
  claim same_way(heading(result), arrow(step))

  Direction { step: step.divide_exactly(step.common_factor()) }
}

pub fn Direction.x(self) -> Integer { @step.x }

pub fn Direction.y(self) -> Integer { @step.y }

pub fn Direction.reversed(self) -> Direction {
  claim heading(result) == scaled(heading(self), -1)

  Direction { step: Vector { x: @step.x.neg(), y: @step.y.neg() } }
}

// Returns the size of the larger of x and y.
pub fn Direction.bits(self) -> Int {
  claim result == big.bit_size(extent(heading(self)))

  @step.bits()
}

// Returns the approximate angle in radians, counterclockwise from the x axis, from -pi to pi.
pub fn Direction.angle(self) -> F64 {
  // Either number may be too large for a float, but its share of their total isn't.
  total = @step.x.abs().add(@step.y.abs())
  x = @step.x.divide_to_float(total) else panic("a share is at most 1")
  y = @step.y.divide_to_float(total) else panic("a share is at most 1")
  y.atan2(x)
}

// Returns true if `other` is counterclockwise of this direction, by less than a half turn.
pub fn Direction.is_before(self, other: Direction) -> Bool {
  claim result == turns_left(self, other)

  @step.cross(other.step).sign() > 0
}

// This gives the same answer as `==`, but a proof can use it without trusting the library's gcd.
internal fn Direction.is_same_way(self, other: Direction) -> Bool {
  claim result == same_way(heading(self), heading(other))

  @step.cross(other.step).is_zero() and @step.dot(other.step).sign() > 0
}
