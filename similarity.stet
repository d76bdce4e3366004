// Maps of the plane that keep shapes, as claims describe them.

part of meaning

// Takes `from` to `to`. Around that, it reflects in the x axis if it's mirrored, and then turns and
// stretches by `rotor` over `scale`, as a complex number would.
internal spec data Similarity { from: Spot, to: Spot, rotor: Arrow, scale: Int, is_mirrored: Bool }

// It doesn't shrink the plane to a point.
internal spec fn Similarity.is_proper(self) -> Bool {
  @scale > 0 and @rotor != Arrow { x: 0, y: 0 }
}

// It leaves everything where it is.
internal spec fn Similarity.is_identity(self) -> Bool {
  @scale > 0 and @rotor == Arrow { x: @scale, y: 0 } and @from == @to and not @is_mirrored
}

internal spec fn flipped(u: Arrow, is_mirrored: Bool) -> Arrow {
  if is_mirrored { Arrow { x: u.x, y: -u.y } } else { u }
}

// The arrow that has parts.x along v, and parts.y across it to the left.
internal spec fn assembled(v: Arrow, parts: Arrow) -> Arrow {
  Arrow { x: v.x * parts.x - v.y * parts.y, y: v.y * parts.x + v.x * parts.y }
}

internal spec fn Similarity.turned(self, u: Arrow) -> Arrow {
  assembled(@rotor, flipped(u, @is_mirrored))
}

internal spec fn Similarity.maps(self, point: Spot, image: Spot) -> Bool {
  opaque

  scaled(gap(@to, image), @scale * point.weight) == scaled(@turned(gap(@from, point)), image.weight)
}

internal spec fn Similarity.maps_wall(self, wall: Segment, image: Segment) -> Bool {
  @maps(spot(wall.from), spot(image.from)) and @maps(spot(wall.to), spot(image.to))
}

internal spec fn Similarity.maps_walls(self, walls: [Segment], images: [Segment]) -> Bool {
  images.size == walls.size and every i in 0..walls.size { @maps_wall(walls[i], images[i]) }
}

// The map that lays one segment on another, end for end.
internal spec fn laying(source: Segment, target: Segment, is_mirrored: Bool) -> Similarity {
  u = step_of(source)
  Similarity {
    from: spot(source.from),
    to: spot(target.from),
    rotor: scaled(assembled(step_of(target), flipped(u, not is_mirrored)), weight(source.to)),
    scale: dot(u, u) * weight(target.to),
    is_mirrored,
  }
}
