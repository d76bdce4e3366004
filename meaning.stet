// The geometry that claims are written in. It works on the values of the numbers, and calls none of
// the code that it describes.

part similarity, proofs/meaning, proofs/sight, proofs/similarity

import big
import ./direction { Direction }
import ./point { Point }
import ./ray { Ray }
import ./segment { Segment }
import ./vector { Vector }

internal spec data Arrow { x: Int, y: Int }

internal spec fn arrow(vector: Vector) -> Arrow {
  Arrow { x: vector.x.value(), y: vector.y.value() }
}

internal spec fn heading(direction: Direction) -> Arrow {
  claim result.x != 0 or result.y != 0

  arrow(direction.step)
}

internal spec fn weight(point: Point) -> Int {
  claim result > 0

  point.denominator.value()
}

// Any point with fractions for coordinates, including those that the code never works out.
internal spec data Spot { numerators: Arrow, weight: Int } where weight > 0

internal spec fn spot(point: Point) -> Spot {
  Spot { numerators: arrow(point.numerators), weight: weight(point) }
}

// b - a, multiplied by both points' denominators.
internal spec fn gap(a: Spot, b: Spot) -> Arrow {
  Arrow {
    x: b.numerators.x * a.weight - a.numerators.x * b.weight,
    y: b.numerators.y * a.weight - a.numerators.y * b.weight,
  }
}

internal spec fn step_of(segment: Segment) -> Arrow { gap(spot(segment.from), spot(segment.to)) }

internal spec fn sum(u: Arrow, v: Arrow) -> Arrow { Arrow { x: u.x + v.x, y: u.y + v.y } }

internal spec fn scaled(u: Arrow, factor: Int) -> Arrow {
  Arrow { x: u.x * factor, y: u.y * factor }
}

// The larger of the two numbers, without its sign.
internal spec fn extent(u: Arrow) -> Int { max(u.x.abs(), u.y.abs()) }

// The largest number that a point is written with.
internal spec fn largest_in(point: Point) -> Int {
  max(extent(arrow(point.numerators)), weight(point))
}

internal spec fn dot(u: Arrow, v: Arrow) -> Int { u.x * v.x + u.y * v.y }

internal spec fn cross(u: Arrow, v: Arrow) -> Int { u.x * v.y - u.y * v.x }

// The ways from the segment's start to the point, and from there to its end, agree.
internal spec fn lies_on(point: Spot, segment: Segment) -> Bool {
  before = gap(spot(segment.from), point)
  after = gap(point, spot(segment.to))
  cross(before, after) == 0 and dot(before, after) >= 0
}

// The point is on the segment, and isn't one of its ends.
internal spec fn is_inside(point: Spot, segment: Segment) -> Bool {
  same_way(gap(spot(segment.from), point), gap(point, spot(segment.to)))
}

// The two are at the same place, whether or not they're written in the same numbers.
internal spec fn coincide(a: Spot, b: Spot) -> Bool { gap(a, b) == Arrow { x: 0, y: 0 } }

internal spec fn has_length(segment: Segment) -> Bool {
  not coincide(spot(segment.from), spot(segment.to))
}

// The point is on the endless line that the segment is a part of.
internal spec fn is_in_line_with(point: Spot, segment: Segment) -> Bool {
  cross(step_of(segment), gap(spot(segment.from), point)) == 0
}

internal spec fn is_end(point: Spot, segment: Segment) -> Bool {
  coincide(spot(segment.from), point) or coincide(point, spot(segment.to))
}

// A corner is an end of a wall, or a point on two walls.
internal spec fn is_at_corner(point: Point, walls: [Segment]) -> Bool {
  (any wall in walls { is_end(spot(point), wall) }) or any j in 0..walls.size {
    lies_on(spot(point), walls[j]) and any i in 0..j { lies_on(spot(point), walls[i]) }
  }
}

// The two point the same way, whatever their lengths.
internal spec fn same_way(u: Arrow, v: Arrow) -> Bool { cross(u, v) == 0 and dot(u, v) > 0 }

// b is counterclockwise of a, by less than a half turn.
internal spec fn turns_left(a: Direction, b: Direction) -> Bool {
  opaque
  cross(heading(a), heading(b)) > 0
}

internal spec fn is_in_line(point: Spot, ray: Ray) -> Bool {
  cross(heading(ray.direction), gap(spot(ray.origin), point)) == 0
}

internal spec fn comes_before(a: Spot, b: Spot, ray: Ray) -> Bool {
  dot(heading(ray.direction), gap(a, b)) > 0
}

internal spec fn is_ahead(point: Spot, ray: Ray) -> Bool {
  is_in_line(point, ray) and comes_before(spot(ray.origin), point, ray)
}

// The point is ahead, or is the ray's origin.
internal spec fn is_on_course(point: Spot, ray: Ray) -> Bool {
  is_in_line(point, ray) and not comes_before(point, spot(ray.origin), ray)
}

internal spec fn runs_along(ray: Ray, wall: Segment) -> Bool {
  is_in_line(spot(wall.from), ray) and is_in_line(spot(wall.to), ray)
}

// The ray cuts across the wall at this point, which is between the wall's ends.
internal spec fn crosses(point: Spot, wall: Segment, ray: Ray) -> Bool {
  is_inside(point, wall) and is_ahead(point, ray) and not runs_along(ray, wall)
}

// The ball would touch the wall at this point, if nothing stopped it first.
internal spec fn is_in_the_way(point: Spot, wall: Segment, ray: Ray) -> Bool {
  is_ahead(point, ray)
    and lies_on(point, wall)
    and (is_end(point, wall) or not runs_along(ray, wall))
}

// The ball doesn't touch the wall before it gets to `stop`, or ever if there's no stop.
internal spec fn is_reached_first(stop: Point?, wall: Segment, ray: Ray) -> Bool {
  every place: Spot {
    if is_in_the_way(place, wall, ray) {
      stop is some(end) and not comes_before(place, spot(end), ray)
    }
  }
}

// The ball doesn't touch the wall until it's past `stop`.
internal spec fn is_clear_of(stop: Point, wall: Segment, ray: Ray) -> Bool {
  every place: Spot {
    if is_in_the_way(place, wall, ray) { comes_before(spot(stop), place, ray) }
  }
}

// The cosine and sine of the angle from a wall to a direction, both times some positive number.
internal spec fn angle(wall: Segment, direction: Direction) -> Arrow {
  along = step_of(wall)
  Arrow { x: dot(along, heading(direction)), y: cross(along, heading(direction)) }
}

// The two angles are equal, or if `is_mirrored`, equal and opposite.
internal spec fn same_angle(a: Arrow, b: Arrow, is_mirrored: Bool) -> Bool {
  same_way(flipped(a, is_mirrored), b)
}

// The point is segment.from + (numerator / denominator) * (segment.to - segment.from).
internal spec fn divides(point: Spot, segment: Segment, numerator: Int, denominator: Int) -> Bool {
  denominator > 0
    and scaled(gap(spot(segment.from), point), denominator * weight(segment.to))
      == scaled(step_of(segment), numerator * point.weight)
}

// How far along a segment a point is, as the fraction x / y.
internal spec fn share(point: Point, segment: Segment) -> Arrow {
  along = step_of(segment)
  Arrow {
    x: dot(along, gap(spot(segment.from), spot(point))) * weight(segment.to),
    y: dot(along, along) * weight(point),
  }
}

// If a is source.from + t * (source.to - source.from), then b is the same of target, for the same
// t.
internal spec fn same_share(a: Point, source: Segment, b: Point, target: Segment) -> Bool {
  divides(spot(b), target, share(a, source).x, share(a, source).y)
}
