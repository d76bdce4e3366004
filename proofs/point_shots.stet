// Why PointShots keeps just the shots that get through.

part of point_shots

// Arrows can stand in for others that point the same way.
proof fn looks_the_same(from: Arrow, to: Arrow, a: Arrow, b: Arrow, u: Arrow) {
  require same_way(from, a), same_way(to, b)
  claim points_between(u, from, to) == points_between(u, a, b)
  claim cross(from, to).sign() == cross(a, b).sign()

  same_way_signs(u, from, a)
  same_way_signs(u, to, b)
  same_way_signs(to, from, a)
  same_way_signs(a, to, b)
}

proof fn PointShots.crosses_within_shadow(self, shadow: Shadow?, segment: Segment, aim: Direction) {
  require @casts(segment, shadow)
  claim (shadow is some(ends)
      and turns_left(ends.from, ends.to)
      and turns_left(ends.from, aim)
      and turns_left(aim, ends.to))
    == any point: Spot { crosses(point, segment, @shot(aim)) }

  spec a = @way_to(segment.from)
  spec b = @way_to(segment.to)
  spec d = heading(aim)
  crosses_between_ends(segment, @shot(aim))
  cross_reverses(a, b)
  cross_reverses(a, a)
  cross_reverses(b, b)
  if shadow is some(ends) {
    spec from = heading(ends.from)
    spec to = heading(ends.to)
    cross_reverses(from, to)
    if same_way(from, a) and same_way(to, b) { looks_the_same(from, to, a, b, d) }
    if same_way(from, b) and same_way(to, a) { looks_the_same(from, to, b, a, d) }
    if same_way(from, a) and same_way(to, a) { looks_the_same(from, to, a, a, d) }
    if same_way(from, b) and same_way(to, b) { looks_the_same(from, to, b, b, d) }
    prove points_between(d, from, to) == (points_between(d, a, b) or points_between(d, b, a))
  }
}

// A wall that's seen edge on can't be crossed.
proof fn PointShots.sees_one_side(self, wall: Segment) {
  spec side = cross(step_of(wall), gap(spot(wall.from), spot(@origin)))
  claim @faces(Segment { from: wall.to, to: wall.from }) == (side < 0)
  claim every aim: Direction {
    every point: Spot {
      if crosses(point, wall, @shot(aim)) { side != 0 }
    }
  } by {
    cut_is_found(point, wall, @shot(aim))
  }

  gaps_add(step_of(wall), spot(wall.from), spot(wall.to), spot(@origin))
  prove step_of(Segment { from: wall.to, to: wall.from }) == scaled(step_of(wall), -1)
}

// The point is in the range's wedge, which has its edges and the origin.
spec fn PointShots.is_within(self, point: Spot, range: AimRange) -> Bool {
  way = gap(spot(@origin), point)
  cross(heading(range.from), way) >= 0 and cross(way, heading(range.to)) >= 0
}

// In a range's wedge, all that's in line with one of its shots is ahead, except for the origin.
proof fn PointShots.sees_ahead(self, point: Spot, range: AimRange, aim: Direction) {
  require range.includes(aim), is_in_line(point, @shot(aim))

  spec way = gap(spot(@origin), point)
  claim cross(heading(range.from), way).sign() == dot(heading(aim), way).sign()
  claim cross(way, heading(range.to)).sign() == dot(heading(aim), way).sign()
  claim coincide(spot(@origin), point) == (dot(heading(aim), way) == 0)

  parallel_signs(heading(range.from), heading(aim), way)
  parallel_signs(heading(range.to), heading(aim), way)
  cross_reverses(way, heading(range.to))
  cross_reverses(heading(aim), heading(range.to))
  has_cross_or_dot(heading(aim), way)
}

proof fn PointShots.shadow_is_within(
  self,
  from: Direction,
  to: Direction,
  segment: Segment,
  range: AimRange,
) {
  require @is_shadow_of(from, to, segment)
  require @is_within(spot(segment.from), range), @is_within(spot(segment.to), range)
  claim range.spans(from) and range.spans(to)

  @points_within(from, spot(segment.from), range)
  @points_within(from, spot(segment.to), range)
  @points_within(to, spot(segment.from), range)
  @points_within(to, spot(segment.to), range)
}

proof fn PointShots.points_within(self, aim: Direction, point: Spot, range: AimRange) {
  require @is_within(point, range)

  spec way = gap(spot(@origin), point)
  claim if same_way(heading(aim), way) { range.spans(aim) }

  if same_way(heading(aim), way) {
    same_way_signs(heading(range.from), heading(aim), way)
    same_way_signs(heading(range.to), heading(aim), way)
  }
}

// In a range's wedge, a segment shades just the shots that touch it.
proof fn PointShots.shades_what_it_touches(
  self,
  shadow: Shadow?,
  segment: Segment,
  range: AimRange,
  aim: Direction,
) {
  require @casts(segment, shadow), range.includes(aim)
  require @is_within(spot(segment.from), range), @is_within(spot(segment.to), range)

  spec shot = @shot(aim)
  spec a = spot(segment.from)
  spec b = spot(segment.to)
  claim (shadow is some(cast) and cast.shades(aim))
    == any point: Spot { lies_on(point, segment) and is_ahead(point, shot) }

  @touches_within(segment, range, aim)
  if is_in_line(a, shot) { @sees_ahead(a, range, aim) }
  if is_in_line(b, shot) { @sees_ahead(b, range, aim) }
  if shadow is some(cast) {
    spec d = heading(aim)
    spec u = if coincide(spot(@origin), a) { sight(shot, b) } else { sight(shot, a) }
    spec v = if coincide(spot(@origin), b) { sight(shot, a) } else { sight(shot, b) }
    @shadow_is_within(cast.from, cast.to, segment, range)
    range.orders(cast.to, aim, cast.from)
    if same_way(heading(cast.from), u) { same_way_signs(d, heading(cast.from), u) }
    if same_way(heading(cast.from), v) { same_way_signs(d, heading(cast.from), v) }
    if same_way(heading(cast.to), u) { same_way_signs(d, heading(cast.to), u) }
    if same_way(heading(cast.to), v) { same_way_signs(d, heading(cast.to), v) }
  }
}

proof fn PointShots.touches_within(self, segment: Segment, range: AimRange, aim: Direction) {
  require range.includes(aim)
  require @is_within(spot(segment.from), range), @is_within(spot(segment.to), range)

  spec shot = @shot(aim)
  spec a = spot(segment.from)
  spec b = spot(segment.to)
  spec is_touched = straddles(segment, shot) or is_ahead(a, shot) or is_ahead(b, shot)
  claim is_touched == any point: Spot { lies_on(point, segment) and is_ahead(point, shot) }

  prove lies_on(a, segment) and lies_on(b, segment)
  prove every point: Spot {
    if lies_on(point, segment) and is_ahead(point, shot) { is_touched }
  } by {
    is_seen_between(heading(aim), spot(@origin), point, segment)
    is_seen_between(heading(range.from), spot(@origin), point, segment)
    @sees_ahead(point, range, aim)
    if is_in_line(a, shot) { @sees_ahead(a, range, aim) }
    if is_in_line(b, shot) { @sees_ahead(b, range, aim) }
  }

  if straddles(segment, shot) {
    spec point = cut(segment, shot)
    cut_is_inside(segment, shot)
    @sees_ahead(point, range, aim)
    is_seen_between(heading(range.from), spot(@origin), point, segment)
    is_seen_between(heading(range.to), spot(@origin), point, segment)
    cross_reverses(heading(range.to), sight(shot, a))
    range.has_width(sight(shot, a))
    prove lies_on(point, segment) and is_ahead(point, shot)
  }
}

// A shot is within a window's bounds from the origin until it crosses the wall.
proof fn PointShots.leaves_bounds(
  self,
  bounds: [Line],
  window: AimRange,
  wall: Segment,
  aim: Direction,
  end: Spot,
  point: Spot,
) {
  require @faces(wall),
    @are_bounds(bounds, window, wall),
    window.includes(aim),
    crosses(end, wall, @shot(aim))
  require is_ahead(point, @shot(aim))
  claim (every bound in bounds { bound.height_of(point) >= 0 })
    == not comes_before(end, point, @shot(aim))

  @sees_ahead(point, window, aim)
  is_on_its_line(end, wall)
  bounds[2].divides(@shot(aim), end, point)
  gap_reverses(heading(aim), end, point)
  prove bounds[0].height_of(point) > 0 and bounds[1].height_of(point) > 0
  prove bounds[2].height_of(spot(@origin)) > 0
}

// The ends of a clipped wall are points of that wall, within the bounds.
proof fn PointShots.ends_are_kept(self, wall: Segment, bounds: [Line], part: Segment) {
  require every point: Spot { @clips(wall, bounds, part, point) }
  claim lies_on(spot(part.from), wall) and lies_on(spot(part.to), wall)
  claim every bound in bounds {
    bound.height_of(spot(part.from)) >= 0 and bound.height_of(spot(part.to)) >= 0
  }

  prove lies_on(spot(part.from), part) and lies_on(spot(part.to), part)
}

proof fn PointShots.shades_what_it_blocks(
  self,
  shadow: Shadow?,
  obstacle: Segment?,
  other: Segment,
  bounds: [Line],
  window: AimRange,
  wall: Segment,
) {
  require @faces(wall), @are_bounds(bounds, window, wall)
  require every point: Spot { @clips(other, bounds, obstacle, point) }
  require if obstacle is some(part) { @casts(part, shadow) } else { shadow is none }
  claim if shadow is some(cast) { window.spans_shadow(cast) }
  claim every aim: Direction {
    every end: Spot {
      if window.includes(aim) and crosses(end, wall, @shot(aim)) {
        (shadow is some(cast) and cast.shades(aim)) == @blocks(other, aim, end)
      }
    }
  } by {
    prove every point: Spot {
      if is_ahead(point, @shot(aim)) {
        (obstacle is some(part) and lies_on(point, part))
          == (@is_exposed(point, other) and not comes_before(end, point, @shot(aim)))
      }
    } by {
      @leaves_bounds(bounds, window, wall, aim, end, point)
    }

    if obstacle is some(part) { @shades_what_it_touches(shadow, part, window, aim) }
  }

  if obstacle is some(part) {
    @ends_are_kept(other, bounds, part)
    prove bounds[0].height_of(spot(part.from)) >= 0 and bounds[1].height_of(spot(part.from)) >= 0
    if shadow is some(cast) { @shadow_is_within(cast.from, cast.to, part, window) }
  }
}

proof fn PointShots.crosses_either_way(self, wall: Segment, other: Segment) {
  require wall == other or wall == Segment { from: other.to, to: other.from }
  claim every aim: Direction {
    every point: Spot {
      crosses(point, wall, @shot(aim)) == crosses(point, other, @shot(aim))
    }
  }
}

// The shots cross the part of a wall that they reach just where they cross the wall itself.
proof fn PointShots.reaches(
  self,
  reached: Segment?,
  wall: Segment,
  hull: AimRange?,
  edges: [Line],
) {
  require @is_in(hull), every point: Spot { @clips(wall, edges, reached, point) }
  require if hull is some(whole) { @are_sides(edges, whole) } else { edges.is_empty() }
  claim if reached is some(part) and hull is some(whole) {
    @is_within(spot(part.from), whole) and @is_within(spot(part.to), whole)
  }

  claim every aim: Direction {
    every point: Spot {
      if @has(aim) {
        (reached is some(part) and crosses(point, part, @shot(aim)))
          == (crosses(point, wall, @shot(aim)) and @is_past_gate(point))
      }
    }
  } by {
    if hull is some(whole) {
      whole.includes_its_parts(@ranges, aim)
      @sees_ahead(point, whole, aim)
    }

    if reached is some(part) and is_inside(point, part) {
      crosses_part(point, part, wall, @shot(aim))
    }
  }

  if reached is some(part) { @ends_are_kept(wall, edges, part) }
}
