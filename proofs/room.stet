// Facts about a ball in a room, which the proofs of its claims use.

part of room

// A ball that comes back to its start has its first hit ahead of it again.
proof fn Room.cannot_escape(self, ray: Ray, start: Ray, first_hit: Point) {
  require @comes_back(ray, start), @is_first_touch(start, first_hit)
  claim not every wall in @walls { is_reached_first(none, wall, ray) }

  prove every wall in @walls {
    if is_in_the_way(first_hit, wall, start) { is_in_the_way(first_hit, wall, ray) }
  } by {
    stays_in_the_way(first_hit, wall, start, ray)
  }
}
