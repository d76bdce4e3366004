// Facts about a ball in a room, which the proofs of its claims use.

part of room

// The hits keep the parts of `is_traced` that aren't about the ending, and the ball is in flight.
spec fn Room.is_traced_so_far(self, start: Ray, hits: [Hit]) -> Bool {
  @is_path(start, hits)
    and @is_first_round(start, hits)
    and @are_in_traced_numbers(start, hits)
    and @is_under_way(start, hits, hits.size)
}

// A ball that comes back to its start has its first hit ahead of it again.
proof fn Room.cannot_escape(self, ray: Ray, start: Ray, first_hit: Point) {
  require @comes_back(ray, start), @is_first_touch(start, first_hit)
  claim not every wall in @walls { is_reached_first(none, wall, ray) }

  prove every wall in @walls {
    if is_in_the_way(spot(first_hit), wall, start) { is_in_the_way(spot(first_hit), wall, ray) }
  } by {
    stays_in_the_way(spot(first_hit), wall, start, ray)
  }
}

proof fn Room.paths_agree(self, start: Ray, first: [Hit], second: [Hit], count: Int) {
  require 0 <= count <= min(first.size, second.size)
  require @are_in_traced_numbers(start, first), @are_in_traced_numbers(start, second)
  claim every i in 0..count { first[i] == second[i] }

  if count > 0 { @paths_agree(start, first, second, count - 1) }
}

// The rules and the limits leave just one orbit for each start.
proof fn Room.orbits_agree(self, a: Orbit, b: Orbit, limits: Limits) {
  require a.start == b.start, @is_traced(a), @is_traced(b)
  require @keeps_limits(a, 0, limits), @keeps_limits(b, 0, limits)
  claim a == b

  @paths_agree(a.start, a.hits, b.hits, min(a.hits.size, b.hits.size))
  @is_not_shorter(a, b, limits)
  @is_not_shorter(b, a, limits)
  if a.ending is :corner(point) {
    @stops_at_corner(ray_before(a.start, a.hits, a.hits.size), point)
  }

  if b.ending is :corner(point) {
    @stops_at_corner(ray_before(b.start, b.hits, b.hits.size), point)
  }
}

// If a ball's first touch is at a corner, then it is however that point is written.
proof fn Room.stops_at_corner(self, ray: Ray, corner: Point) {
  claim if @is_first_touch(ray, corner) and is_at_corner(corner, @walls) { not @goes_on(ray) }

  prove every point: Point {
    if @is_first_touch(ray, corner) and @is_first_touch(ray, point) {
      is_at_corner(point, @walls) == is_at_corner(corner, @walls)
    }
  } by {
    spec (a, b) = (spot(corner), spot(point))
    level_points_coincide(a, b, ray)
    prove every wall in @walls {
      lies_on(a, wall) == lies_on(b, wall) and is_end(a, wall) == is_end(b, wall)
    } by {
      lie_alike(a, b, wall)
    }
  }
}

// Whatever ends one orbit would end the other at the same hit.
proof fn Room.is_not_shorter(self, a: Orbit, b: Orbit, limits: Limits) {
  require a.start == b.start, @is_traced(a), @is_traced(b)
  require @keeps_limits(a, 0, limits), @keeps_limits(b, 0, limits)
  require every i in 0..min(a.hits.size, b.hits.size) { a.hits[i] == b.hits[i] }
  claim a.hits.size >= b.hits.size

  if a.hits.size < b.hits.size {
    prove ray_before(a.start, a.hits, a.hits.size) == ray_before(b.start, b.hits, a.hits.size)
    prove @leads_to_hit(ray_before(a.start, a.hits, a.hits.size), b.hits[a.hits.size])
  }
}

// A traced path that has no reason to stop is still one with its next hit.
proof fn Room.one_more_hit(self, start: Ray, hits: [Hit], hit: Hit) {
  spec last = ray_before(start, hits, hits.size)
  spec longer = hits + [hit]

  require @is_traced_so_far(start, hits), hits.size == 0 or not @comes_back(last, start)
  require @leads_to_hit(last, hit), @hit_after(last) == hit

  claim @is_path(start, longer) and @is_first_round(start, longer)
  claim @are_in_traced_numbers(start, longer)
}

// A ball that has a next hit has a clear shot at that wall.
proof fn Room.hit_is_clear_shot(self, ball: Ray, hit: Hit) {
  require @is_next_hit(ball, hit), not is_at_corner(hit.point, @walls)
  claim @is_clear_shot(ball, hit.wall, spot(hit.point))

  spec end = spot(hit.point)

  prove every i, wall in @walls { i == hit.wall or not obstructs(wall, ball, end) } by {
    prove every point: Spot {
      not (lies_on(point, wall) and is_ahead(point, ball) and not comes_before(end, point, ball))
    } by {
      stop_is_on_wall(hit.point, point, wall, ball)
    }
  }
}

// A ball with a clear shot at a wall first touches that wall and no other, and not at a corner.
proof fn Room.clear_shot_is_hit(self, ball: Ray, target: Int, point: Point) {
  require @is_headed_for(ball, target), @is_first_touch(ball, point)
  claim every i, wall in @walls { lies_on(spot(point), wall) == (i == target) }
  claim not is_at_corner(point, @walls)

  spec touch = spot(point)
  spec is_only_on_target = is_inside(touch, @walls[target])
    and every i, wall in @walls { lies_on(touch, wall) == (i == target) }
  prove every end: Spot {
    if @is_clear_shot(ball, target, end) { is_only_on_target }
  } by {
    is_end_or_inside(end, @walls[target])
    cuts_coincide(end, touch, @walls[target], ball)
    lie_alike(end, touch, @walls[target])
  }

  prove every wall in @walls { not is_end(touch, wall) } by { is_end_or_inside(touch, wall) }
}

proof fn Room.neither_escapes_nor_stops(self, ball: Ray, target: Int) {
  require @is_headed_for(ball, target)
  claim not is_reached_first(none, @walls[target], ball)
  claim every point: Point {
    if @is_first_touch(ball, point) { not is_at_corner(point, @walls) }
  } by {
    @clear_shot_is_hit(ball, target, point)
  }
}
