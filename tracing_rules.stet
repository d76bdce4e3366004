// The rules of tracing, each stated once.
//
// `is_traced` and `keeps_limits` are all that `trace` and `carry_on` promise about a path. They're
// apart because an orbit stays traced, while each call that adds to it has limits of its own.
// `is_path` is the part of `is_traced` that's about the hits alone, on which the claims about
// `aims`, `closed_orbits` and `cycles` build.

part of room

// The orbit keeps all of tracing's rules in this room, apart from those about the limits.
spec fn Room.is_traced(self, orbit: Orbit) -> Bool {
  @is_path(orbit.start, orbit.hits)
    and @is_first_round(orbit.start, orbit.hits)
    and @has_true_ending(orbit)
    and @is_in_traced_numbers(orbit)
}

// The hits after the first `done` are within the limits, and one more would pass any limit that the
// ending names.
spec fn Room.keeps_limits(self, orbit: Orbit, done: Int, limits: Limits) -> Bool {
  added = orbit.hits.size - done
  last = ray_before(orbit.start, orbit.hits, orbit.hits.size)
  0 <= added <= limits.bounces
    and (every i, hit in orbit.hits { i < done or bits_of(hit) <= limits.bits })
    and match orbit.ending {
      :bounce_limit => added == limits.bounces
      :fraction_limit => added < limits.bounces
        and @hit_after(last) is some(hit)
        and @is_next_hit(last, hit)
        and bits_of(hit) > limits.bits
      :closed | :corner(_) | :escaped => true
    }
}

// These are a ball's first hits. They may stop anywhere, or go round a closed orbit many times.
spec fn Room.is_path(self, start: Ray, hits: [Hit]) -> Bool {
  every i, hit in hits {
    @is_under_way(start, hits, i) and @leads_to_hit(ray_before(start, hits, i), hit)
  }
}

// The ball doesn't come back to its start before the last of these hits.
spec fn Room.is_first_round(self, start: Ray, hits: [Hit]) -> Bool {
  every i in 1..hits.size { not @comes_back(hits[i - 1].leaving, start) }
}

spec fn Room.has_true_ending(self, orbit: Orbit) -> Bool {
  last = ray_before(orbit.start, orbit.hits, orbit.hits.size)

  // A path ends where a portal puts the ball out at a corner.
  if not @is_under_way(orbit.start, orbit.hits, orbit.hits.size) {
    return orbit.ending == :corner(last.origin)
  }

  // Otherwise it's called closed just if the ball comes back.
  if orbit.hits.size > 0 and @comes_back(last, orbit.start) { return orbit.ending is :closed }
  match orbit.ending {
    :closed => false
    :corner(point) => is_at_corner(point, @walls) and @is_first_touch(last, point)
    :escaped => every wall in @walls { is_reached_first(none, wall, last) }
    :bounce_limit | :fraction_limit => @goes_on(last)
  }
}

// The ball as it flies toward hit number `index`.
spec fn ray_before(start: Ray, hits: [Hit], index: Int) -> Ray {
  if 0 < index <= hits.size { hits[index - 1].leaving } else { start }
}

// After that many hits, no portal has put the ball out at a corner.
spec fn Room.is_under_way(self, start: Ray, hits: [Hit], count: Int) -> Bool {
  count == 0 or not is_at_corner(ray_before(start, hits, count).origin, @walls)
}

// The ball bounces next at this hit, which isn't at a corner. On its way it touches no other wall
// at all, not even by running along it.
spec fn Room.leads_to_hit(self, ray: Ray, hit: Hit) -> Bool {
  @is_next_hit(ray, hit)
    and not is_at_corner(hit.point, @walls)
    and @is_clear_shot(ray, hit.wall, spot(hit.point))
}

// The ball gets to a wall at this point, with no wall before it.
spec fn Room.is_first_touch(self, ray: Ray, point: Point) -> Bool {
  any wall in @walls { is_in_the_way(spot(point), wall, ray) }
    and every wall in @walls { is_reached_first(point, wall, ray) }
}

spec fn Room.is_next_hit(self, ray: Ray, hit: Hit) -> Bool {
  hit.wall < @walls.size
    and lies_on(spot(hit.point), @walls[hit.wall])
    and @is_first_touch(ray, hit.point)
    and @is_bounce(hit.wall, hit.point, ray.direction, hit.leaving)
}

// The ball touches the wall no later than it gets to `end`.
spec fn obstructs(wall: Segment, ball: Ray, end: Spot) -> Bool {
  any point: Spot {
    lies_on(point, wall) and is_ahead(point, ball) and not comes_before(end, point, ball)
  }
}

// The ball crosses that wall at `end`, and touches no other until then.
spec fn Room.is_clear_shot(self, ball: Ray, target: Int, end: Spot) -> Bool {
  0 <= target < @walls.size
    and crosses(end, @walls[target], ball)
    and every i, wall in @walls { i == target or not obstructs(wall, ball, end) }
}

// Before it touches any wall, the ball is exactly at the start, going exactly the same way.
spec fn Room.comes_back(self, ray: Ray, start: Ray) -> Bool {
  same_way(heading(ray.direction), heading(start.direction))
    and is_on_course(spot(start.origin), ray)
    and every wall in @walls { is_clear_of(start.origin, wall, ray) }
}

// There's a wall ahead, and the ball won't meet it at a corner.
spec fn Room.goes_on(self, ray: Ray) -> Bool {
  any point: Point {
    @is_first_touch(ray, point) and not is_at_corner(point, @walls)
  }
}

spec fn is_cut_short(orbit: Orbit) -> Bool { orbit.ending is :bounce_limit | :fraction_limit }

// The number of binary digits in the largest of the eight numbers that a hit is written with.
spec fn bits_of(hit: Hit) -> Int {
  leaving = max(largest_in(hit.leaving.origin), extent(heading(hit.leaving.direction)))
  big.bit_size(max(largest_in(hit.point), leaving))
}

// A point can be written in many ways, and the geometry above doesn't choose one. These last three
// terms say that an orbit has the numbers that the code works out, so that two can be compared by
// `==` and a hit can be measured. They're the only ones here that call the code.
spec fn Room.is_in_traced_numbers(self, orbit: Orbit) -> Bool {
  last = ray_before(orbit.start, orbit.hits, orbit.hits.size)
  is_under_way = @is_under_way(orbit.start, orbit.hits, orbit.hits.size)
  @are_in_traced_numbers(orbit.start, orbit.hits)
    and if is_under_way and orbit.ending is :corner(point) {
      last.first_touch(@walls)?.point == point
    } else {
      true
    }
}

spec fn Room.are_in_traced_numbers(self, start: Ray, hits: [Hit]) -> Bool {
  every i, hit in hits { @hit_after(ray_before(start, hits, i)) == hit }
}

// The next hit, in the numbers that `trace` would return for it. Any hit can be written in numbers
// that are too large, so a claim about just some way of writing it would say nothing.
spec fn Room.hit_after(self, ray: Ray) -> Hit? {
  touch = try ray.first_touch(@walls)
  Hit {
    wall: touch.wall,
    point: touch.point,
    leaving: @bounce(touch.wall, touch.point, ray.direction),
  }
}
