// Shares of a wall's length, which say how far along it a point is.
//
// The share y / (x + y) is written as the direction (x, y). Then a stretch of the wall is a range
// of directions, whose simplest one has the smallest denominator.

import ./aim_range { AimRange }
import ./direction { Direction }
import ./point { Point }
import ./segment { Segment }
import ./vector { Vector }

// Returns the point whose share has the smallest denominator, of those strictly between two points
// of a wall. The two have to be in the wall's order.
internal fn simplest_point(from: Point, to: Point, wall: Segment) -> Point {
  shares = AimRange { from: share_of(from, wall), to: share_of(to, wall) }
  point_at(shares.simplest().step, wall)
}

fn share_of(point: Point, wall: Segment) -> Direction {
  along = wall.step()
  Direction.reduced(Vector {
    x: along.dot(point.toward(wall.to)).mul(wall.from.denominator),
    y: along.dot(wall.from.toward(point)).mul(wall.to.denominator),
  })
}

internal fn point_at(share: Vector, wall: Segment) -> Point {
  from_weight = share.x.mul(wall.to.denominator)
  to_weight = share.y.mul(wall.from.denominator)
  Point.reduced(
    wall.from.numerators.times(from_weight).add(wall.to.numerators.times(to_weight)),
    wall.from.denominator.mul(from_weight).add(wall.to.denominator.mul(to_weight)),
  )
}
