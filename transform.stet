// Maps of the plane that keep angles: a shift, a turn and a change of scale, with or without a
// reflection. One of these takes the ball across a wall, and lays a copy of the room behind it.

import ./direction { Direction }
import ./meaning {
  Arrow, Similarity, angle, arrow, assembled, cross, divides_at_its_share, dot, gap, heading,
  is_offset, laying, laying_fits, laying_is_identity, laying_turns, lies_on, parts_give_angle,
  same_angle, same_share, share, spot, step_of,
}
import ./point { Point }
import ./segment { Segment }
import ./vector { Vector }

// The map that lays `source` on `target`, end for end. It takes the left of one to the left of the
// other, or to the right if it's mirrored.
internal data Transform { source: Segment, target: Segment, is_mirrored: Bool }

internal spec fn Transform.map(self) -> Similarity { laying(@source, @target, @is_mirrored) }

internal fn Transform.identity() -> Transform {
  claim result.map().is_identity()

  unit = Segment { from: Point(0, 0), to: Point(1, 0) }
  proof laying_is_identity(unit)
  Transform { source: unit, target: unit, is_mirrored: false }
}

internal fn Transform.direction(self, direction: Direction) -> Direction {
  claim same_angle(angle(@source, direction), angle(@target, result), @is_mirrored)

  step = @turn(direction.step)
  image = Direction.reduced(step)
  proof {
    spec before = angle(@source, direction)
    spec parts = if @is_mirrored { Arrow { x: before.x, y: -before.y } } else { before }
    parts_give_angle(step_of(@target), parts, heading(image), step.common_factor().value())
  }

  image
}

internal fn Transform.point(self, point: Point) -> Point {
  claim @map().maps(spot(point), spot(result))
  claim if lies_on(spot(point), @source) { same_share(point, @source, result, @target) }

  // The image is target.from + offset / (divisor * target.from.denominator). The denominators here
  // cancel those that `step` and `toward` multiply by.
  step = @source.step()
  turned = @turn(@source.from.toward(point))
  offset = turned.times(@source.to.denominator)
  divisor = step.dot(step).mul(@target.to.denominator).mul(point.denominator)
  image = Point.reduced(
    @target.from.numerators.times(divisor).add(offset),
    @target.from.denominator.mul(divisor),
  )

  proof {
    is_offset(spot(image), spot(@target.from), arrow(offset), divisor.value())
    laying_turns(@source, @target, @is_mirrored, gap(spot(@source.from), spot(point)))
    if lies_on(spot(point), @source) {
      divides_at_its_share(point, @source)
      laying_fits(@source, @target, @is_mirrored)
      @map().keeps_share(
        @source,
        @target,
        spot(point),
        spot(image),
        share(point, @source).x,
        share(point, @source).y,
      )
    }
  }

  image
}

internal fn Transform.segment(self, segment: Segment) -> Segment {
  claim @map().maps_wall(segment, result)

  Segment { from: @point(segment.from), to: @point(segment.to) }
}

// Splits a vector into its parts along and across the source, and puts them together again along
// and across the target.
fn Transform.turn(self, vector: Vector) -> Vector {
  spec u = step_of(@source)
  spec left = if @is_mirrored { -cross(u, arrow(vector)) } else { cross(u, arrow(vector)) }
  claim arrow(result) == assembled(step_of(@target), Arrow { x: dot(u, arrow(vector)), y: left })

  source = @source.step()
  target = @target.step()
  along = target.times(source.dot(vector))
  across = target.left().times(source.cross(vector))
  if @is_mirrored { along.sub(across) } else { along.add(across) }
}
