// The terms that the claims on `unfold` and `aims` use.

part of room

spec fn Room.has_walls(self, sequence: [Int]) -> Bool {
  every wall in sequence { 0 <= wall < @walls.size }
}

// The walls are the room's, after one shift, turn and change of scale, and perhaps a reflection.
spec fn Room.is_copy(self, walls: [Segment], is_mirrored: Bool) -> Bool {
  any map: Similarity {
    map.is_proper() and map.is_mirrored == is_mirrored and map.maps_walls(@walls, walls)
  }
}

// Each mirror or flipped portal among the first `count` walls turns the room over.
spec fn Room.is_mirrored_after(self, sequence: [Int], count: Int) -> Bool {
  if not (0 < count <= sequence.size) { return false }
  @is_mirrored_after(sequence, count - 1)
    != (@exits.get(sequence[count - 1])?.is_flipped else false)
}

spec fn is_laid_on(a: Segment, b: Segment) -> Bool {
  coincide(spot(a.from), spot(b.from)) and coincide(spot(a.to), spot(b.to))
}

// The wall's exit in the next copy lies on that wall of this one, end for end.
spec fn Room.is_joined(self, walls: [Segment], wall: Int, next: [Segment]) -> Bool {
  walls.get(wall) is some(entrance)
    and @exit_among(next, wall) is some(exit)
    and is_laid_on(exit, entrance)
}

spec fn fit_in(walls: [Segment], bits: Int) -> Bool {
  every wall in walls {
    big.bit_size(largest_in(wall.from)) <= bits and big.bit_size(largest_in(wall.to)) <= bits
  }
}
