// A ball's straight flight, and the first wall that it touches.

import ./direction { Direction }
import ./line { Line }
import ./point { Point }
import ./segment { Segment }

// Where the ball is, and which way it's going.
pub data Ray { origin: Point, direction: Direction }

internal data Touch { wall: Size, point: Point }

// Returns the nearest point ahead at which the ray touches a wall. The origin isn't ahead, so a
// ball can leave the wall that it's on. A ball that runs along a wall touches only that wall's
// ends.
internal fn Ray.first_touch(self, walls: [Segment]) -> Touch? {
  course = Line(@origin, @direction.step)
  var nearest: Touch? = none
  for wall, segment in walls {
    point = @touch(course, segment) else continue
    if nearest is some(found) and not @is_before(point, found.point) { continue }
    nearest = Touch { wall, point }
  }

  nearest
}

// `course` is the ray's own line, which is worked out once for all the walls.
fn Ray.touch(self, course: Line, wall: Segment) -> Point? {
  from_side = course.side(wall.from)
  to_side = course.side(wall.to)
  if from_side == 0 and to_side == 0 { return @nearest_end(wall) }
  if from_side == to_side or not @approaches(wall.line()) { return none }
  course.crossing(wall.from, wall.to)
}

fn Ray.nearest_end(self, wall: Segment) -> Point? {
  if @is_before(wall.to, wall.from) {
    @first_ahead(wall.to, wall.from)
  } else {
    @first_ahead(wall.from, wall.to)
  }
}

fn Ray.first_ahead(self, near: Point, far: Point) -> Point? {
  if @is_before(@origin, near) { near } else if @is_before(@origin, far) { far } else { none }
}

fn Ray.approaches(self, line: Line) -> Bool {
  line.side(@origin) * line.normal.dot(@direction.step).sign() < 0
}

// Returns true if `a` is less far along the ray than `b` is.
fn Ray.is_before(self, a: Point, b: Point) -> Bool { @direction.step.dot(a.toward(b)).sign() > 0 }
