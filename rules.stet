// The terms that the claims on `trace` use.

part of room

// The ball as it flies toward hit number `index`.
spec fn ray_before(start: Ray, hits: [Hit], index: Int) -> Ray {
  if 0 < index <= hits.size { hits[index - 1].leaving } else { start }
}

// The ball gets to a wall at this point, with no wall before it.
spec fn Room.is_first_touch(self, ray: Ray, point: Point) -> Bool {
  any wall in @walls { is_in_the_way(point, wall, ray) }
    and every wall in @walls { is_reached_first(point, wall, ray) }
}

spec fn Room.is_next_hit(self, ray: Ray, hit: Hit) -> Bool {
  hit.wall < @walls.size
    and lies_on(hit.point, @walls[hit.wall])
    and @is_first_touch(ray, hit.point)
    and @is_bounce(hit.wall, hit.point, ray.direction, hit.leaving)
}

// Before it touches any wall, the ball is exactly at the start, going exactly the same way.
spec fn Room.comes_back(self, ray: Ray, start: Ray) -> Bool {
  same_way(heading(ray.direction), heading(start.direction))
    and is_on_course(start.origin, ray)
    and every wall in @walls { is_clear_of(start.origin, wall, ray) }
}
