// The rules of tracing. The claims on `aims`, `closed_orbits` and `cycles` build on them too.

part of room

// The ball as it flies toward hit number `index`.
spec fn ray_before(start: Ray, hits: [Hit], index: Int) -> Ray {
  if 0 < index <= hits.size { hits[index - 1].leaving } else { start }
}

// The ball gets to a wall at this point, with no wall before it.
spec fn Room.is_first_touch(self, ray: Ray, point: Point) -> Bool {
  any wall in @walls { is_in_the_way(spot(point), wall, ray) }
    and every wall in @walls { is_reached_first(point, wall, ray) }
}

spec fn Room.is_next_hit(self, ray: Ray, hit: Hit) -> Bool {
  hit.wall < @walls.size
    and lies_on(spot(hit.point), @walls[hit.wall])
    and @is_first_touch(ray, hit.point)
    and @is_bounce(hit.wall, hit.point, ray.direction, hit.leaving)
}

// The ball touches the wall no later than it gets to `end`.
spec fn obstructs(wall: Segment, ball: Ray, end: Spot) -> Bool {
  any point: Spot {
    lies_on(point, wall) and is_ahead(point, ball) and not comes_before(end, point, ball)
  }
}

// The ball crosses that wall at `end`, and touches no other until then.
spec fn Room.is_clear_shot(self, ball: Ray, target: Int, end: Spot) -> Bool {
  0 <= target < @walls.size
    and crosses(end, @walls[target], ball)
    and every i, wall in @walls { i == target or not obstructs(wall, ball, end) }
}

// Before it touches any wall, the ball is exactly at the start, going exactly the same way.
spec fn Room.comes_back(self, ray: Ray, start: Ray) -> Bool {
  same_way(heading(ray.direction), heading(start.direction))
    and is_on_course(spot(start.origin), ray)
    and every wall in @walls { is_clear_of(start.origin, wall, ray) }
}

// The number of binary digits in the largest of the eight numbers that a hit is written with.
spec fn bits_of(hit: Hit) -> Int {
  leaving = max(largest_in(hit.leaving.origin), extent(heading(hit.leaving.direction)))
  big.bit_size(max(largest_in(hit.point), leaving))
}

// The next hit, in the numbers that `trace` would return for it. Any hit can be written in numbers
// that are too large, so a claim about just some way of writing it would say nothing.
spec fn Room.hit_after(self, ray: Ray) -> Hit? {
  touch = try ray.first_touch(@walls)
  Hit {
    wall: touch.wall,
    point: touch.point,
    leaving: @bounce(touch.wall, touch.point, ray.direction),
  }
}

// There's a wall ahead, and the ball won't meet it at a corner.
spec fn Room.goes_on(self, ray: Ray) -> Bool {
  any point: Point {
    @is_first_touch(ray, point) and not is_at_corner(point, @walls)
  }
}

spec fn is_cut_short(orbit: Orbit) -> Bool { orbit.ending is :bounce_limit | :fraction_limit }

// These are a ball's first hits, by the rules that `trace` is proved to follow. They may go round a
// closed orbit any number of times.
spec fn Room.is_path(self, start: Ray, hits: [Hit]) -> Bool {
  every i, hit in hits {
    @is_next_hit(ray_before(start, hits, i), hit)
      and not is_at_corner(hit.point, @walls)
      and @is_under_way(start, hits, i)
  }
}

// After that many hits, no portal has put the ball out at a corner.
spec fn Room.is_under_way(self, start: Ray, hits: [Hit], count: Int) -> Bool {
  count == 0 or not is_at_corner(ray_before(start, hits, count).origin, @walls)
}

// Each hit follows from the one before, and the ball had no reason to stop before the last of them.
spec fn Room.are_traced(self, start: Ray, hits: [Hit]) -> Bool {
  every i, hit in hits {
    @leads_to_hit(ray_before(start, hits, i), hit)
      and @is_under_way(start, hits, i)
      and (i == 0 or not @comes_back(ray_before(start, hits, i), start))
  }
}

// The ball has a clear shot at this hit, which isn't at a corner.
spec fn Room.leads_to_hit(self, ray: Ray, hit: Hit) -> Bool {
  @is_next_hit(ray, hit)
    and @hit_after(ray) == hit
    and @is_clear_shot(ray, hit.wall, spot(hit.point))
    and not is_at_corner(hit.point, @walls)
}

// The orbit keeps all of tracing's rules in this room, apart from those about the limits.
spec fn Room.is_traced(self, orbit: Orbit) -> Bool {
  last = ray_before(orbit.start, orbit.hits, orbit.hits.size)
  if not @are_traced(orbit.start, orbit.hits) { return false }
  if not @is_under_way(orbit.start, orbit.hits, orbit.hits.size) {
    return orbit.ending == :corner(last.origin)
  }

  if orbit.hits.size > 0 and @comes_back(last, orbit.start) { return orbit.ending is :closed }
  match orbit.ending {
    :closed => false
    :corner(point) => is_at_corner(point, @walls)
      and @is_first_touch(last, point)
      and last.first_touch(@walls)?.point == point
    :escaped => (every wall in @walls { is_reached_first(none, wall, last) })
      and last.first_touch(@walls) is none
    :bounce_limit | :fraction_limit => @goes_on(last)
      and last.first_touch(@walls) is some(touch)
      and not is_at_corner(touch.point, @walls)
  }
}

// The hits after the first `done` are within the limits, and one more would pass any limit that the
// ending names.
spec fn Room.keeps_limits(self, orbit: Orbit, done: Int, limits: Limits) -> Bool {
  added = orbit.hits.size - done
  last = ray_before(orbit.start, orbit.hits, orbit.hits.size)
  0 <= added <= limits.bounces
    and (every i, hit in orbit.hits { i < done or bits_of(hit) <= limits.bits })
    and match orbit.ending {
      :bounce_limit => added == limits.bounces
      :fraction_limit => added < limits.bounces
        and @hit_after(last) is some(hit)
        and @is_next_hit(last, hit)
        and bits_of(hit) > limits.bits
      :closed | :corner(_) | :escaped => true
    }
}
