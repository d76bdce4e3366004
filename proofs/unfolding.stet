// Why the room's copies fit together.

part of room

// `next` lays the wall's exit where `map` lays the wall.
spec fn Room.is_behind(self, map: Similarity, wall: Int, next: Transform) -> Bool {
  0 <= wall < @walls.size
    and @exit_among(@walls, wall) == next.source
    and map.maps_wall(@walls[wall], next.target)
    and next.is_mirrored == (map.is_mirrored != @exits[wall].is_flipped)
}

proof fn Room.stays_proper(self, map: Similarity, wall: Int, next: Transform) {
  require map.is_proper(), @is_behind(map, wall, next)
  claim next.map().is_proper() and next.map().maps_wall(next.source, next.target)
  claim has_length(next.target)

  map.turns_gap(
    spot(@walls[wall].from),
    spot(next.target.from),
    spot(@walls[wall].to),
    spot(next.target.to),
  )
  laying_is_proper(next.source, next.target, next.is_mirrored)
  laying_fits(next.source, next.target, next.is_mirrored)
}

proof fn Room.starts_in_place(self, map: Similarity, walls: [Segment]) {
  require map.is_identity(), map.maps_walls(@walls, walls)
  claim every i, wall in @walls { is_laid_on(walls[i], wall) } by {
    map.leaves_alone(spot(wall.from), step_of(wall))
    images_are_laid_alike(map, wall, walls[i], wall)
  }
}

proof fn images_are_laid_alike(map: Similarity, wall: Segment, a: Segment, b: Segment) {
  require map.is_proper(), map.maps_wall(wall, a), map.maps_wall(wall, b)
  claim is_laid_on(a, b)

  // Each end has just one image.
  map.image_is_unique(spot(wall.from), spot(a.from), spot(b.from))
  map.image_is_unique(spot(wall.to), spot(a.to), spot(b.to))
}

// The next map lays the wall's exit on the wall of this copy.
proof fn Room.lays_exit(self, map: Similarity, walls: [Segment], wall: Int, next: Transform) {
  require map.is_proper(), map.maps_walls(@walls, walls), @is_behind(map, wall, next)
  claim next.map().is_proper() and next.map().maps_wall(next.source, walls[wall])

  @stays_proper(map, wall, next)
  images_are_laid_alike(map, @walls[wall], next.target, walls[wall])

  // Each end of the target is at that end of the copy's wall.
  next.map().maps_alike(spot(next.source.from), spot(next.target.from), spot(walls[wall].from))
  next.map().maps_alike(spot(next.source.to), spot(next.target.to), spot(walls[wall].to))
}

proof fn Room.copies_join(
  self,
  map: Similarity,
  walls: [Segment],
  wall: Int,
  next: Transform,
  next_walls: [Segment],
) {
  require map.is_proper(), map.maps_walls(@walls, walls), @is_behind(map, wall, next)
  require next.map().maps_walls(@walls, next_walls)
  claim @is_joined(walls, wall, next_walls) and @is_copy(next_walls, next.is_mirrored)

  @lays_exit(map, walls, wall, next)
  if @exit_among(next_walls, wall) is some(exit) {
    images_are_laid_alike(next.map(), next.source, exit, walls[wall])
  }
}
