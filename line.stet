// Endless straight lines, each with a left side and a right side.

part proofs/line

import big { Integer }
import ./direction { Direction }
import ./meaning {
  Spot, adds_up, arrow, blend_lies_between, cross, dot, gap, gap_reverses, gaps_add, heading,
  is_ahead, is_blend, is_end_or_inside, is_in_line, is_in_line_with, is_in_order, is_inside,
  lies_on, parallel_signs, same_way_signs, sight, spot, step_of, weighted_sum,
}
import ./point { Point }
import ./ray { Ray }
import ./segment { Segment }
import ./vector { Vector }

// The points p for which normal . p = offset. The normal points to the left side.
internal data Line { normal: Vector, offset: Integer }

internal spec fn Line.height_of(self, point: Spot) -> Int {
  dot(arrow(@normal), point.numerators) - @offset.value() * point.weight
}

internal spec fn Line.holds(self, segment: Segment) -> Bool {
  @height_of(spot(segment.from)) == 0 and @height_of(spot(segment.to)) == 0
}

// This is the line that the segment is a part of.
internal spec fn Line.runs_through(self, segment: Segment) -> Bool {
  every point: Spot { (@height_of(point) == 0) == is_in_line_with(point, segment) }
}

// Returns the line through a point, heading the way of `step`.
internal fn Line.new(through: Point, step: Vector) -> Line {
  claim every place: Spot {
    result.height_of(place) == cross(arrow(step), gap(spot(through), place))
  }

  left = step.left()
  Line { normal: left.times(through.denominator), offset: left.dot(through.numerators) }
}

internal fn Line.direction(self) -> Direction {
  Direction.reduced(Vector { x: @normal.y, y: @normal.x.neg() })
}

internal fn Line.reversed(self) -> Line {
  Line { normal: Vector { x: @normal.x.neg(), y: @normal.y.neg() }, offset: @offset.neg() }
}

// Returns the sum of multiples of two lines. It's parallel to both, or runs through their crossing.
internal fn Line.mix(self, weight: Integer, other: Line, other_weight: Integer) -> Line {
  Line {
    normal: @normal.times(weight).add(other.normal.times(other_weight)),
    offset: @offset.mul(weight).add(other.offset.mul(other_weight)),
  }
}

// Returns how far a point is to the left, multiplied by its denominator and the normal's length.
internal fn Line.height(self, point: Point) -> Integer {
  claim result.value() == @height_of(spot(point))

  @normal.dot(point.numerators).sub(@offset.mul(point.denominator))
}

// Returns 1 for a point on the left, -1 for one on the right and 0 for one on the line.
internal fn Line.side(self, point: Point) -> Int {
  claim result == @height_of(spot(point)).sign()

  @height(point).sign()
}

// Returns the point between `a` and `b` that's on the line. One of them may be on it.
internal fn Line.crossing(self, a: Point, b: Point) -> Point {
  proved require @side(a) != @side(b)
  claim @height_of(spot(result)) == 0
  claim lies_on(spot(result), Segment { from: a, to: b })

  // The crossing is an average of the two, in which each weighs as much as the other's height.
  a_weight = @height(b).abs()
  b_weight = @height(a).abs()
  point = Point.reduced(
    a.numerators.times(a_weight).add(b.numerators.times(b_weight)),
    a.denominator.mul(a_weight).add(b.denominator.mul(b_weight)),
  )

  proof {
    blend_lies_between(spot(point), a, a_weight.value(), b, b_weight.value())
    blend_is_on_line(self, spot(point), spot(a), a_weight.value(), spot(b), b_weight.value())
  }

  point
}
