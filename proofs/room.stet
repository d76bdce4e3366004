// Facts about a ball in a room, which the proofs of its claims use.

part of room

// A ball that comes back to its start has its first hit ahead of it again.
proof fn Room.cannot_escape(self, ray: Ray, start: Ray, first_hit: Point) {
  require @comes_back(ray, start), @is_first_touch(start, first_hit)
  claim not every wall in @walls { is_reached_first(none, wall, ray) }

  prove every wall in @walls {
    if is_in_the_way(spot(first_hit), wall, start) { is_in_the_way(spot(first_hit), wall, ray) }
  } by {
    stays_in_the_way(spot(first_hit), wall, start, ray)
  }
}

proof fn Room.paths_agree(self, start: Ray, first: [Hit], second: [Hit], count: Int) {
  require 0 <= count <= min(first.size, second.size)
  require every i, hit in first { @hit_after(ray_before(start, first, i)) == hit }
  require every i, hit in second { @hit_after(ray_before(start, second, i)) == hit }
  claim every i in 0..count { first[i] == second[i] }

  if count > 0 { @paths_agree(start, first, second, count - 1) }
}
