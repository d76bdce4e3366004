// Straight shots that are all parallel, or all in line with one center.

import ./line { Line }
import ./point { Point }
import ./ray { Ray }
import ./vector { Vector }

// The shots between two edges, which are named as the ball sees them. Each shot's line is x times
// the left edge plus y times the right, and the direction (x, y) is called its place.
internal data Fan { left: Line, right: Line }

// Returns the fan between two shots that leave a wall on the same side.
internal fn Fan.between(a: Ray, b: Ray) -> Fan {
  first = Line(a.origin, a.direction.step)
  second = Line(b.origin, b.direction.step)
  if second.side(a.origin) > 0 {
    Fan { left: first, right: second }
  } else {
    Fan { left: second, right: first }
  }
}

// Returns the shot from a point between the edges.
internal fn Fan.shot_from(self, origin: Point) -> Ray {
  Ray { origin, direction: @line_at(@place_of(origin)).direction() }
}

// Returns the place of the shot through a point between the edges, in any terms.
fn Fan.place_of(self, point: Point) -> Vector {
  Vector { x: @right.height(point), y: @left.height(point).neg() }
}

fn Fan.line_at(self, place: Vector) -> Line { @left.mix(place.x, @right, place.y) }
