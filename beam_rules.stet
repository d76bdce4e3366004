// The terms that the claims on a beam use.

part of beam

internal spec fn Beam.shot(self, aim: Direction) -> Ray { Ray { origin: @origin, direction: aim } }

spec fn Beam.way_to(self, point: Point) -> Arrow { gap(spot(@origin), spot(point)) }

// `from` and `to` point at the segment's ends, in counterclockwise order. An end that's at the
// origin has no direction, so the other end stands in for it.
spec fn Beam.is_shadow_of(self, from: Direction, to: Direction, segment: Segment) -> Bool {
  a = @way_to(if coincide(spot(@origin), spot(segment.from)) { segment.to } else { segment.from })
  b = @way_to(if coincide(spot(@origin), spot(segment.to)) { segment.from } else { segment.to })
  not turns_left(to, from)
    and ((same_way(heading(from), a) and same_way(heading(to), b))
      or (same_way(heading(from), b) and same_way(heading(to), a)))
}

spec fn Beam.casts(self, segment: Segment, shadow: Shadow?) -> Bool {
  if shadow is some(cast) { return @is_shadow_of(cast.from, cast.to, segment) }
  coincide(spot(@origin), spot(segment.from)) and coincide(spot(@origin), spot(segment.to))
}
