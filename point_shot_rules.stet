// The terms that the claims on PointShots use.

part of point_shots

internal spec fn PointShots.shot(self, aim: Direction) -> Ray {
  Ray { origin: @origin, direction: aim }
}

internal spec fn PointShots.has(self, aim: Direction) -> Bool {
  @gate is none or is_among(aim, @ranges)
}

// Past the gate, the shot crosses walls[target] at `end`, before it touches any other wall.
internal spec fn PointShots.is_next_hit(
  self,
  aim: Direction,
  walls: [Segment],
  target: Int,
  end: Spot,
) -> Bool {
  0 <= target < walls.size
    and crosses(end, walls[target], @shot(aim))
    and @is_past_gate(end)
    and not @is_blocked(aim, end, walls, target)
}

internal spec fn PointShots.gets_to(self, aim: Direction, walls: [Segment], target: Int) -> Bool {
  any end: Spot { @is_next_hit(aim, walls, target, end) }
}

// These shots have the same origin as the earlier ones, and their gate is that wall's line.
internal spec fn PointShots.is_after(self, earlier: PointShots, wall: Segment) -> Bool {
  @origin == earlier.origin and @gate is some(gate) and gate.runs_through(wall)
}

spec fn PointShots.is_in(self, hull: AimRange?) -> Bool {
  if hull is some(whole) {
    @gate is not none and whole.spans_in_order(@ranges)
  } else {
    @gate is none
  }
}

spec fn PointShots.way_to(self, point: Point) -> Arrow { gap(spot(@origin), spot(point)) }

// `from` and `to` point at the segment's ends, in counterclockwise order. An end that's at the
// origin has no direction, so the other end stands in for it.
spec fn PointShots.is_shadow_of(self, from: Direction, to: Direction, segment: Segment) -> Bool {
  a = @way_to(if coincide(spot(@origin), spot(segment.from)) { segment.to } else { segment.from })
  b = @way_to(if coincide(spot(@origin), spot(segment.to)) { segment.from } else { segment.to })
  not turns_left(to, from)
    and ((same_way(heading(from), a) and same_way(heading(to), b))
      or (same_way(heading(from), b) and same_way(heading(to), a)))
}

spec fn PointShots.casts(self, segment: Segment, shadow: Shadow?) -> Bool {
  if shadow is some(cast) { return @is_shadow_of(cast.from, cast.to, segment) }
  coincide(spot(@origin), spot(segment.from)) and coincide(spot(@origin), spot(segment.to))
}

// The origin is on the wall's left.
spec fn PointShots.faces(self, wall: Segment) -> Bool {
  cross(step_of(wall), gap(spot(wall.from), spot(@origin))) > 0
}

internal spec fn PointShots.is_past_gate(self, point: Spot) -> Bool {
  if @gate is some(gate) { gate.height_of(point) > 0 } else { true }
}

// The point is on a part of the wall that the shots have yet to pass. It may be right at the gate,
// unless the whole wall is in line with that.
internal spec fn PointShots.is_exposed(self, point: Spot, wall: Segment) -> Bool {
  lies_on(point, wall)
    and if @gate is some(gate) { gate.height_of(point) >= 0 and not gate.holds(wall) } else { true }
}

// The shot touches the wall after it gets to the gate, and no later than it gets to `end`.
internal spec fn PointShots.blocks(self, wall: Segment, aim: Direction, end: Spot) -> Bool {
  any point: Spot {
    @is_exposed(point, wall)
      and is_ahead(point, @shot(aim))
      and not comes_before(end, point, @shot(aim))
  }
}

internal spec fn PointShots.is_blocked(
  self,
  aim: Direction,
  end: Spot,
  walls: [Segment],
  target: Int,
) -> Bool {
  any i in 0..walls.size { i != target and @blocks(walls[i], aim, end) }
}

// The part has the wall's exposed points that aren't to the right of any bound. Those that are
// clear of the gate, the bounds and the wall's ends aren't its ends either.
spec fn PointShots.clips(self, wall: Segment, bounds: [Line], part: Segment?, point: Spot) -> Bool {
  is_on_part = part is some(kept) and lies_on(point, kept)
  is_inside_part = part is some(kept) and is_inside(point, kept)
  is_open = is_inside(point, wall) and @is_past_gate(point)
  is_on_part == (@is_exposed(point, wall) and every bound in bounds { bound.height_of(point) >= 0 })
    and (not is_inside_part or is_open)
    and (is_inside_part or not is_open or any bound in bounds { bound.height_of(point) <= 0 })
}

spec fn PointShots.are_sides(self, lines: [Line], range: AimRange) -> Bool {
  lines.size == 2 and every point: Spot {
    lines[0].height_of(point) == cross(heading(range.from), gap(spot(@origin), point))
      and lines[1].height_of(point) == cross(gap(spot(@origin), point), heading(range.to))
  }
}

// The lines enclose the triangle between the origin and a window on a wall.
spec fn PointShots.are_bounds(self, lines: [Line], window: AimRange, wall: Segment) -> Bool {
  lines.size == 3 and @are_sides(lines[..2], window) and every point: Spot {
    lines[2].height_of(point) == cross(step_of(wall), gap(spot(wall.from), point))
  }
}
