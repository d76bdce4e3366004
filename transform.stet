// Maps of the plane that keep angles: a shift, a turn and a change of scale, with or without a
// reflection. One of these takes the ball across a wall, and lays a copy of the room behind it.

import ./direction { Direction }
import ./meaning {
  Arrow, angle, arrow, assembled, cross, dot, heading, is_on_its_line, lies_on, parts_give_angle,
  same_angle, same_share, share_is_kept, spot, step_of,
}
import ./point { Point }
import ./segment { Segment }
import ./vector { Vector }

// The map that lays `source` on `target`, end for end. It takes the left of one to the left of the
// other, or to the right if it's mirrored.
internal data Transform { source: Segment, target: Segment, is_mirrored: Bool }

internal fn Transform.identity() -> Transform {
  unit = Segment { from: Point(0, 0), to: Point(1, 0) }
  Transform { source: unit, target: unit, is_mirrored: false }
}

internal fn Transform.direction(self, direction: Direction) -> Direction {
  claim same_angle(angle(@source, direction), angle(@target, result), @is_mirrored)

  step = @turn(direction.step)
  image = Direction.reduced(step)
  proof {
    spec before = angle(@source, direction)
    spec parts = if @is_mirrored { Arrow { x: before.x, y: -before.y } } else { before }
    parts_give_angle(step_of(@target), parts, heading(image), step.common_factor().value())
  }

  image
}

internal fn Transform.point(self, point: Point) -> Point {
  claim if lies_on(spot(point), @source) { same_share(point, @source, result, @target) }

  // The image is target.from + offset / (divisor * target.from.denominator). The denominators here
  // cancel those that `step` and `toward` multiply by.
  step = @source.step()
  turned = @turn(@source.from.toward(point))
  offset = turned.times(@source.to.denominator)
  divisor = step.dot(step).mul(@target.to.denominator).mul(point.denominator)
  image = Point.reduced(
    @target.from.numerators.times(divisor).add(offset),
    @target.from.denominator.mul(divisor),
  )

  proof if lies_on(spot(point), @source) {
    is_on_its_line(spot(point), @source)
    share_is_kept(point, @source, image, @target, arrow(turned), arrow(offset), divisor.value())
  }

  image
}

internal fn Transform.segment(self, segment: Segment) -> Segment {
  Segment { from: @point(segment.from), to: @point(segment.to) }
}

// Splits a vector into its parts along and across the source, and puts them together again along
// and across the target.
fn Transform.turn(self, vector: Vector) -> Vector {
  spec u = step_of(@source)
  spec left = if @is_mirrored { -cross(u, arrow(vector)) } else { cross(u, arrow(vector)) }
  claim arrow(result) == assembled(step_of(@target), Arrow { x: dot(u, arrow(vector)), y: left })

  source = @source.step()
  target = @target.step()
  along = target.times(source.dot(vector))
  across = target.left().times(source.cross(vector))
  if @is_mirrored { along.sub(across) } else { along.add(across) }
}
