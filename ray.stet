// A ball's straight flight, and the first wall that it touches.

import ./direction { Direction }
import ./line { Line }
import ./meaning {
  Spot, comes_before, cross, cut_is_found, cut_is_unique, gap, gap_reverses, heading, is_in_the_way,
  is_on_course, is_reached_first, meets_only_ends, nearer_is_reached_first, runs_along, spot,
  step_of,
}
import ./point { Point }
import ./segment { Segment }

// Where the ball is, and which way it's going.
pub data Ray { origin: Point, direction: Direction }

pub Ray is Shown {
  fn text(self) -> Text { "{@origin} heading {@direction}" }
}

internal data Touch { wall: Size, point: Point }

// Returns the nearest point ahead at which the ray touches a wall. The origin isn't ahead, so a
// ball can leave the wall that it's on. A ball that runs along a wall touches only that wall's
// ends.
internal fn Ray.first_touch(self, walls: [Segment]) -> Touch? {
  claim if result is some(touch) {
    touch.wall < walls.size and is_in_the_way(spot(touch.point), walls[touch.wall], self)
  }

  claim every wall in walls { is_reached_first(result?.point, wall, self) }

  course = Line(@origin, @direction.step)
  var nearest: Touch? = none
  for wall, segment in walls {
    invariant every earlier in walls[..wall] { is_reached_first(nearest?.point, earlier, self) }

    point = @touch(course, segment) else continue
    if nearest is some(found) and not @is_before(point, found.point) {
      proof nearer_is_reached_first(found.point, point, segment, self)
      continue
    }

    proof if nearest is some(found) {
      gap_reverses(heading(@direction), spot(point), spot(found.point))
      prove every earlier in walls[..wall] { is_reached_first(point, earlier, self) } by {
        nearer_is_reached_first(point, found.point, earlier, self)
      }
    }

    nearest = Touch { wall, point }
  }

  nearest
}

// Returns true if the ball is at the point at some time before it gets to `end`, now included.
internal fn Ray.passes(self, point: Point, end: Point) -> Bool {
  claim result == (is_on_course(spot(point), self) and comes_before(spot(point), spot(end), self))

  @direction.step.cross(@origin.toward(point)).is_zero()
    and not @is_before(point, @origin)
    and @is_before(point, end)
}

// `course` is the ray's own line, which is worked out once for all the walls.
fn Ray.touch(self, course: Line, wall: Segment) -> Point? {
  proved require every place: Spot {
    course.height_of(place) == cross(heading(@direction), gap(spot(@origin), place))
  }

  claim if result is some(point) { is_in_the_way(spot(point), wall, self) }
  claim is_reached_first(result, wall, self)

  from_side = course.side(wall.from)
  to_side = course.side(wall.to)
  if from_side == 0 and to_side == 0 { return @nearest_end(wall) }
  if from_side == to_side or not @approaches(wall) {
    prove every place: Spot { not is_in_the_way(place, wall, self) } by {
      cut_is_found(place, wall, self)
    }

    return none
  }

  crossing = course.crossing(wall.from, wall.to)
  proof cut_is_found(spot(crossing), wall, self)
  prove every place: Spot {
    if is_in_the_way(place, wall, self) { not comes_before(place, spot(crossing), self) }
  } by {
    cut_is_unique(place, spot(crossing), wall, self)
  }

  crossing
}

fn Ray.nearest_end(self, wall: Segment) -> Point? {
  proved require runs_along(self, wall)
  claim if result is some(point) { is_in_the_way(spot(point), wall, self) }
  claim is_reached_first(result, wall, self)

  proof meets_only_ends(self, wall)
  if @is_before(wall.to, wall.from) {
    @first_ahead(wall.to, wall.from)
  } else {
    @first_ahead(wall.from, wall.to)
  }
}

fn Ray.first_ahead(self, near: Point, far: Point) -> Point? {
  if @is_before(@origin, near) { near } else if @is_before(@origin, far) { far } else { none }
}

// Returns true if the ray is heading toward the wall's line.
fn Ray.approaches(self, wall: Segment) -> Bool {
  spec along = step_of(wall)
  claim result
    == (cross(along, gap(spot(wall.from), spot(@origin))).sign()
        * cross(along, heading(@direction)).sign()
      < 0)

  step = wall.step()
  step.cross(wall.from.toward(@origin)).sign() * step.cross(@direction.step).sign() < 0
}

// Returns true if `a` is less far along the ray than `b` is.
fn Ray.is_before(self, a: Point, b: Point) -> Bool {
  claim result == comes_before(spot(a), spot(b), self)

  @direction.step.dot(a.toward(b)).sign() > 0
}
