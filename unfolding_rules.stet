// The terms that the claims on `unfold` and `aims` use. The claims on `closed_orbits` and `cycles`
// share those about a sequence of walls.

part of room

spec fn Room.has_walls(self, sequence: [Int]) -> Bool {
  every wall in sequence { 0 <= wall < @walls.size }
}

// The walls are the room's, after one shift, turn and change of scale, and perhaps a reflection.
spec fn Room.is_copy(self, walls: [Segment], is_mirrored: Bool) -> Bool {
  any map: Similarity {
    map.is_proper() and map.is_mirrored == is_mirrored and map.maps_walls(@walls, walls)
  }
}

// Each mirror or flipped portal among the first `count` walls turns the room over.
spec fn Room.is_mirrored_after(self, sequence: [Int], count: Int) -> Bool {
  if not (0 < count <= sequence.size) { return false }
  @is_mirrored_after(sequence, count - 1)
    != (@exits.get(sequence[count - 1])?.is_flipped else false)
}

spec fn is_laid_on(a: Segment, b: Segment) -> Bool {
  coincide(spot(a.from), spot(b.from)) and coincide(spot(a.to), spot(b.to))
}

// The wall's exit in the next copy lies on that wall of this one, end for end.
spec fn Room.is_joined(self, walls: [Segment], wall: Int, next: [Segment]) -> Bool {
  walls.get(wall) is some(entrance)
    and @exit_among(next, wall) is some(exit)
    and is_laid_on(exit, entrance)
}

spec fn fit_in(walls: [Segment], bits: Int) -> Bool {
  every wall in walls {
    big.bit_size(largest_in(wall.from)) <= bits and big.bit_size(largest_in(wall.to)) <= bits
  }
}

// The ball meets that wall next, and not at a corner.
spec fn Room.is_headed_for(self, ball: Ray, target: Int) -> Bool {
  any end: Spot { @is_clear_shot(ball, target, end) }
}

// The path begins with the first `count` walls of the sequence.
spec fn begins_with(hits: [Hit], sequence: [Int], count: Int) -> Bool {
  count <= min(hits.size, sequence.size) and every i in 0..count { hits[i].wall == sequence[i] }
}

// The path has the first `count` walls of the sequence as far as it goes. If it doesn't go that
// far, then the ball is on its way to the next of them.
spec fn Room.keeps_to(self, start: Ray, hits: [Hit], sequence: [Int], count: Int) -> Bool {
  if hits.size >= count { return begins_with(hits, sequence, count) }
  begins_with(hits, sequence, hits.size)
    and @is_under_way(start, hits, hits.size)
    and sequence.get(hits.size) is some(next)
    and @is_headed_for(ray_before(start, hits, hits.size), next)
}

// A shot in the ranges keeps to the sequence, and one that hits the whole sequence is in them.
spec fn Room.is_judged_right(
  self,
  ranges: [AimRange],
  shot: Ray,
  hits: [Hit],
  sequence: [Int],
) -> Bool {
  if not @is_path(shot, hits) { return true }
  if is_among(shot.direction, ranges) {
    @keeps_to(shot, hits, sequence, sequence.size)
  } else {
    not begins_with(hits, sequence, sequence.size)
  }
}

spec fn Room.are_aims(self, ranges: [AimRange], origin: Point, sequence: [Int]) -> Bool {
  every direction: Direction {
    every hits: List<Hit> {
      @is_judged_right(ranges, Ray { origin, direction }, hits, sequence)
    }
  }
}
