// Straight shots that are all parallel, or all in line with one center.

import ./aim_range { AimRange, Shadow }
import ./direction { Direction }
import ./line { Line }
import ./point { Point }
import ./ray { Ray }
import ./segment { Segment }
import ./vector { Vector }

// The shots between two edges, which are named as the ball sees them. Each shot's line is x times
// the left edge plus y times the right, and the direction (x, y) is called its place.
internal data Fan { left: Line, right: Line }

// Returns the fan between two shots that leave a wall on the same side.
internal fn Fan.between(a: Ray, b: Ray) -> Fan {
  first = Line(a.origin, a.direction.step)
  second = Line(b.origin, b.direction.step)
  if second.side(a.origin) > 0 {
    Fan { left: first, right: second }
  } else {
    Fan { left: second, right: first }
  }
}

// Returns the shot from a point between the edges.
internal fn Fan.shot_from(self, origin: Point) -> Ray {
  Ray { origin, direction: @line_at(@place_of(origin)).direction() }
}

// Returns the places in a range whose shots touch a segment. Shots that close in on a center are
// followed only up to it, and a segment that touches the center is passed over.
internal fn Fan.shadow(self, segment: Segment, range: AimRange) -> Shadow? {
  var first = @place_of(segment.from), last = @place_of(segment.to)
  turn = first.cross(last).sign()
  if turn == 0 and first.dot(last).sign() <= 0 { return none }
  if turn < 0 { swap(edit first, edit last) }

  // The segment's places turn counterclockwise from first to last, by less than a half turn.
  starts_before = range.from.step.cross(first).sign() < 0
  if starts_before and range.from.step.cross(last).sign() < 0 { return none }
  if not starts_before and first.cross(range.to.step).sign() < 0 { return none }
  Shadow {
    from: if starts_before { range.from } else { Direction.reduced(first) },
    to: if last.cross(range.to.step).sign() < 0 { range.to } else { Direction.reduced(last) },
  }
}

// Returns a step along the place of the shot through a point. One of its numbers is negative if the
// point is outside the edges, and both are if it's past the center.
fn Fan.place_of(self, point: Point) -> Vector {
  Vector { x: @right.height(point), y: @left.height(point).neg() }
}

internal fn Fan.line_at(self, place: Vector) -> Line { @left.mix(place.x, @right, place.y) }
