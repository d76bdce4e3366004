// Maps of the plane that keep angles: a shift, a turn and a change of scale, with or without a
// reflection. One of these takes the ball across a wall, and lays a copy of the room behind it.

import ./direction { Direction }
import ./point { Point }
import ./segment { Segment }
import ./vector { Vector }

// The map that lays `source` on `target`, end for end. It takes the left of one to the left of the
// other, or to the right if it's mirrored.
internal data Transform { source: Segment, target: Segment, is_mirrored: Bool }

internal fn Transform.identity() -> Transform {
  unit = Segment { from: Point(0, 0), to: Point(1, 0) }
  Transform { source: unit, target: unit, is_mirrored: false }
}

internal fn Transform.direction(self, direction: Direction) -> Direction {
  Direction.reduced(@turn(direction.step))
}

internal fn Transform.point(self, point: Point) -> Point {
  // The image is target.from + offset / (divisor * target.from.denominator). The denominators here
  // cancel those that `step` and `toward` multiply by.
  step = @source.step()
  offset = @turn(@source.from.toward(point)).times(@source.to.denominator)
  divisor = step.dot(step).mul(@target.to.denominator).mul(point.denominator)
  Point.reduced(
    @target.from.numerators.times(divisor).add(offset),
    @target.from.denominator.mul(divisor),
  )
}

internal fn Transform.segment(self, segment: Segment) -> Segment {
  Segment { from: @point(segment.from), to: @point(segment.to) }
}

// Splits a vector into its parts along and across the source, and puts them together again along
// and across the target.
fn Transform.turn(self, vector: Vector) -> Vector {
  source = @source.step()
  target = @target.step()
  along = target.times(source.dot(vector))
  across = target.left().times(source.cross(vector))
  if @is_mirrored { along.sub(across) } else { along.add(across) }
}
