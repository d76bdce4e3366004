// How a segment looks from a point.

part of meaning

// The way from a ray's origin to a point.
internal spec fn sight(ray: Ray, point: Spot) -> Arrow { gap(spot(ray.origin), point) }

// From anywhere, and measured across any arrow, a point of a segment is seen between its ends.
internal proof fn is_seen_between(n: Arrow, eye: Spot, point: Spot, segment: Segment) {
  spec from = cross(n, gap(eye, spot(segment.from)))
  spec to = cross(n, gap(eye, spot(segment.to)))
  spec seen = cross(n, gap(eye, point))
  claim if is_inside(point, segment) { adds_up(seen, from, to) }
  claim if coincide(spot(segment.from), point) { seen.sign() == from.sign() }
  claim if coincide(point, spot(segment.to)) { seen.sign() == to.sign() }
  claim lies_on(point, segment) == (is_end(point, segment) or is_inside(point, segment))

  is_end_or_inside(point, segment)
  gaps_add(n, eye, spot(segment.from), point)
  gaps_add(n, eye, point, spot(segment.to))
  if is_inside(point, segment) {
    same_way_signs(n, gap(spot(segment.from), point), gap(point, spot(segment.to)))
  }
}

// The segment's ends are on opposite sides of the ray's line.
internal spec fn straddles(segment: Segment, ray: Ray) -> Bool {
  from = cross(heading(ray.direction), sight(ray, spot(segment.from)))
  to = cross(heading(ray.direction), sight(ray, spot(segment.to)))
  from < 0 < to or to < 0 < from
}

// Where a segment that straddles a ray's line meets it.
internal spec fn cut(segment: Segment, ray: Ray) -> Spot {
  opaque

  a = spot(segment.from)
  b = spot(segment.to)
  if not straddles(segment, ray) { return a }
  m = cross(heading(ray.direction), sight(ray, b)).abs()
  n = cross(heading(ray.direction), sight(ray, a)).abs()
  blend(a, m, b, n)
}

spec fn blend(a: Spot, m: Int, b: Spot, n: Int) -> Spot {
  require m > 0, n > 0

  Spot {
    numerators: sum(scaled(a.numerators, m), scaled(b.numerators, n)),
    weight: a.weight * m + b.weight * n,
  }
}

proof fn blend_is_seen(d: Arrow, eye: Spot, a: Spot, m: Int, b: Spot, n: Int) {
  require m > 0, n > 0
  claim cross(d, gap(eye, blend(a, m, b, n)))
    == cross(d, gap(eye, a)) * m + cross(d, gap(eye, b)) * n
  claim is_blend(blend(a, m, b, n), a, m, b, n)
}

internal proof fn cut_is_inside(segment: Segment, ray: Ray) {
  require straddles(segment, ray)
  claim is_inside(cut(segment, ray), segment) and is_in_line(cut(segment, ray), ray)

  spec d = heading(ray.direction)
  spec m = cross(d, sight(ray, spot(segment.to))).abs()
  spec n = cross(d, sight(ray, spot(segment.from))).abs()
  spec point = blend(spot(segment.from), m, spot(segment.to), n)
  blend_is_seen(d, spot(ray.origin), spot(segment.from), m, spot(segment.to), n)
  blend_lies_between(point, segment.from, m, segment.to, n)
  prove is_in_line(point, ray)
  is_seen_between(d, spot(ray.origin), point, segment)
}

// The arrow is counterclockwise of a and clockwise of b, which are less than a half turn apart.
internal spec fn points_between(u: Arrow, a: Arrow, b: Arrow) -> Bool {
  cross(a, b) > 0 and cross(a, u) > 0 and cross(u, b) > 0
}

// A ray crosses a segment exactly if it points between the segment's ends.
internal proof fn crosses_between_ends(segment: Segment, ray: Ray) {
  spec d = heading(ray.direction)
  spec a = sight(ray, spot(segment.from))
  spec b = sight(ray, spot(segment.to))
  spec is_aimed = points_between(d, a, b) or points_between(d, b, a)
  claim is_aimed == any point: Spot { crosses(point, segment, ray) }

  prove every point: Spot {
    if crosses(point, segment, ray) { is_aimed }
  } by {
    is_ahead_if_aimed(point, segment, ray)
  }

  if is_aimed {
    cut_is_inside(segment, ray)
    is_ahead_if_aimed(cut(segment, ray), segment, ray)
  }
}

proof fn is_ahead_if_aimed(point: Spot, segment: Segment, ray: Ray) {
  require is_inside(point, segment), is_in_line(point, ray), not runs_along(ray, segment)

  spec d = heading(ray.direction)
  spec a = sight(ray, spot(segment.from))
  spec b = sight(ray, spot(segment.to))
  claim is_ahead(point, ray) == (points_between(d, a, b) or points_between(d, b, a))

  is_seen_between(d, spot(ray.origin), point, segment)
  is_seen_between(a, spot(ray.origin), point, segment)
  parallel_signs(a, d, sight(ray, point))
  cross_reverses(a, a)
}

internal proof fn cross_reverses(u: Arrow, v: Arrow) { claim cross(u, v) == -cross(v, u) }

// Within a part of a wall, crossing the part is the same as crossing the wall.
internal proof fn crosses_part(point: Spot, part: Segment, wall: Segment, ray: Ray) {
  require lies_on(spot(part.from), wall), lies_on(spot(part.to), wall)
  require is_inside(point, part), is_inside(point, wall), is_in_line(point, ray)
  claim runs_along(ray, part) == runs_along(ray, wall)

  spec d = heading(ray.direction)
  is_seen_between(d, spot(ray.origin), spot(part.from), wall)
  is_seen_between(d, spot(ray.origin), spot(part.to), wall)
  if runs_along(ray, part) and not runs_along(ray, wall) {
    is_end_or_inside(point, part)
    cuts_coincide(spot(part.from), point, wall, ray)
  }
}

internal proof fn cuts_coincide(a: Spot, b: Spot, wall: Segment, ray: Ray) {
  require lies_on(a, wall), is_in_line(a, ray), lies_on(b, wall), is_in_line(b, ray)
  require not runs_along(ray, wall)
  claim coincide(a, b)

  cut_is_unique(a, b, wall, ray)
  cut_is_unique(b, a, wall, ray)
  level_points_coincide(a, b, ray)
}

internal proof fn level_points_coincide(a: Spot, b: Spot, ray: Ray) {
  require is_in_line(a, ray),
    is_in_line(b, ray),
    not comes_before(a, b, ray),
    not comes_before(b, a, ray)
  claim coincide(a, b)

  gaps_add(heading(ray.direction), spot(ray.origin), a, b)
  has_cross_or_dot(heading(ray.direction), gap(a, b))
}

// If a ball gets to `stop` before a wall is in its way, it can only have met that wall at `stop`.
internal proof fn stop_is_on_wall(stop: Point, point: Spot, wall: Segment, ray: Ray) {
  spec end = spot(stop)

  require is_reached_first(stop, wall, ray), is_ahead(end, ray)
  require lies_on(point, wall), is_ahead(point, ray), not comes_before(end, point, ray)

  claim lies_on(end, wall)

  spec d = heading(ray.direction)
  spec (o, a, b) = (spot(ray.origin), spot(wall.from), spot(wall.to))
  if runs_along(ray, wall) {
    // The wall's far end is in the way, so it's no nearer than the stop.
    prove is_ahead(a, ray) == is_in_the_way(a, wall, ray)
      and is_ahead(b, ray) == is_in_the_way(b, wall, ray)
    prove not (is_ahead(a, ray) and comes_before(a, end, ray))
      and not (is_ahead(b, ray) and comes_before(b, end, ray))
    gaps_add(d, o, a, b)
    gaps_add(d, o, a, end)
    is_in_order(d, point, wall)
    is_in_order(d, end, wall)
    gaps_add(d, o, a, point)
    gaps_add(d, o, point, b)
    gaps_add(d, a, point, end)
    gaps_add(d, end, point, b)
    gap_reverses(d, point, end)
    gap_reverses(d, b, end)
  } else {
    prove is_in_the_way(point, wall, ray)
    level_points_coincide(point, end, ray)
    lie_alike(point, end, wall)
  }
}

internal proof fn is_off_what_it_crosses(point: Spot, wall: Segment, ray: Ray) {
  require crosses(point, wall, ray)
  claim not lies_on(spot(ray.origin), wall)

  if lies_on(spot(ray.origin), wall) { cut_is_unique(spot(ray.origin), point, wall, ray) }
}
