// The terms that the claims on `trace` use.

part of room

// The ball as it flies toward hit number `index`.
spec fn ray_before(start: Ray, hits: [Hit], index: Int) -> Ray {
  if 0 < index <= hits.size { hits[index - 1].leaving } else { start }
}

// The ball gets to a wall at this point, with no wall before it.
spec fn Room.is_first_touch(self, ray: Ray, point: Point) -> Bool {
  any wall in @walls { is_in_the_way(spot(point), wall, ray) }
    and every wall in @walls { is_reached_first(point, wall, ray) }
}

spec fn Room.is_next_hit(self, ray: Ray, hit: Hit) -> Bool {
  hit.wall < @walls.size
    and lies_on(spot(hit.point), @walls[hit.wall])
    and @is_first_touch(ray, hit.point)
    and @is_bounce(hit.wall, hit.point, ray.direction, hit.leaving)
}

// The ball touches the wall no later than it gets to `end`.
spec fn obstructs(wall: Segment, ball: Ray, end: Spot) -> Bool {
  any point: Spot {
    lies_on(point, wall) and is_ahead(point, ball) and not comes_before(end, point, ball)
  }
}

// The ball crosses that wall at `end`, and touches no other until then.
spec fn Room.is_clear_shot(self, ball: Ray, target: Int, end: Spot) -> Bool {
  0 <= target < @walls.size
    and crosses(end, @walls[target], ball)
    and every i, wall in @walls { i == target or not obstructs(wall, ball, end) }
}

// Before it touches any wall, the ball is exactly at the start, going exactly the same way.
spec fn Room.comes_back(self, ray: Ray, start: Ray) -> Bool {
  same_way(heading(ray.direction), heading(start.direction))
    and is_on_course(spot(start.origin), ray)
    and every wall in @walls { is_clear_of(start.origin, wall, ray) }
}

// The number of binary digits in the largest of the eight numbers that a hit is written with.
spec fn bits_of(hit: Hit) -> Int {
  leaving = max(largest_in(hit.leaving.origin), extent(heading(hit.leaving.direction)))
  big.bit_size(max(largest_in(hit.point), leaving))
}

// The next hit, in the numbers that `trace` would return for it. Any hit can be written in numbers
// that are too large, so a claim about just some way of writing it would say nothing.
spec fn Room.hit_after(self, ray: Ray) -> Hit? {
  touch = try ray.first_touch(@walls)
  Hit {
    wall: touch.wall,
    point: touch.point,
    leaving: @bounce(touch.wall, touch.point, ray.direction),
  }
}

// There's a wall ahead, and the ball won't meet it at a corner.
spec fn Room.goes_on(self, ray: Ray) -> Bool {
  any point: Point {
    @is_first_touch(ray, point) and not is_at_corner(point, @walls)
  }
}
