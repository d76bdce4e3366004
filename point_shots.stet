// The straight shots from one point that have got through a series of unfolded walls.
//
// `aims` uses these, and the proof of its answer rests on the shots having one origin. For shots
// that start all along a wall, see fan_shots.stet and wall_shots.stet.

part point_shot_rules, proofs/point_shots

import ./aim_range { AimRange, Shadow, are_in_order, hull_of, intersection, is_among, is_shaded }
import ./direction { Direction }
import ./line { Line }
import ./meaning {
  Arrow, Spot, coincide, comes_before, cross, cross_reverses, crosses, crosses_between_ends,
  crosses_part, cut, cut_is_found, cut_is_inside, dot, gap, gap_reverses, gaps_add,
  has_cross_or_dot, heading, is_ahead, is_in_line, is_in_line_either_way, is_inside, is_on_its_line,
  is_seen_between, lies_on, parallel_signs, points_between, same_way, same_way_signs, scaled, sight,
  spot, step_of, straddles, turns_left,
}
import ./point { Point }
import ./ray { Ray }
import ./segment { Segment }

// `gate` is the line of the last wall that the shots went through, with the origin on its right.
// Until there's a gate, they go every way and `ranges` is empty.
internal type PointShots {
  internal readonly origin: Point,
  internal readonly gate: Line?,
  internal readonly ranges: List<AimRange>,
}
  claim @ranges.is_empty() == (@gate is none)
  claim if @gate is some(gate) { gate.height_of(spot(@origin)) < 0 and are_in_order(@ranges) }

internal fn PointShots.new(origin: Point) -> PointShots {
  PointShots { origin, gate: none, ranges: [] }
}

// Returns the shots whose next hit is walls[target], or none if there aren't any. `walls` is the
// copy of the room that lies behind the gate.
internal fn PointShots.through(take self, walls: [Segment], target: Size) -> PointShots? {
  proved require target < walls.size
  claim every aim: Direction {
    (result is some(next) and next.has(aim))
      == ((old self).has(aim) and (old self).gets_to(aim, walls, target))
  }

  claim if result is some(next) { next.is_after(old self, walls[target]) }

  wall = try @facing(walls[target])
  proof @crosses_either_way(wall, walls[target])
  hull = @hull()
  window = try @window_on(wall, hull)
  lit = window.without(@shadows(walls, target, wall, window))

  // Of these shots, those that are lit are the ones that get to the target.
  prove every aim: Direction {
    if @has(aim) { is_among(aim, lit) == @gets_to(aim, walls, target) }
  }

  proof if hull is some(whole) { whole.spans_all_in(window, lit) }

  ranges = if @gate is none { lit } else { intersection(@ranges, lit) }

  if ranges.is_empty() { return none }

  proof @sees_one_side(Segment { from: wall.to, to: wall.from })
  proof is_in_line_either_way(wall)
  PointShots { origin: @origin, gate: wall.reversed().line(), ranges }
}

// Returns the narrowest range that all the shots lie in, or none if they go every way.
fn PointShots.hull(self) -> AimRange? {
  claim @is_in(result)

  if @ranges.is_empty() { none } else { hull_of(@ranges) }
}

// Returns the shots of the hull that cross a wall after the gate, whatever is in their way.
fn PointShots.window_on(self, wall: Segment, hull: AimRange?) -> AimRange? {
  proved require @is_in(hull)
  claim if result is some(window) and hull is some(whole) {
    whole.spans(window.from) and whole.spans(window.to)
  }

  claim every aim: Direction {
    if @has(aim) {
      (result is some(window) and window.includes(aim))
        == any point: Spot { crosses(point, wall, @shot(aim)) and @is_past_gate(point) }
    }
  }

  edges = if hull is some(whole) { @sides(whole) } else { [] }
  reached = @clip(wall, edges)
  proof @reaches(reached, wall, hull, edges)
  part = try reached
  window = try @window(part)
  proof if hull is some(whole) { @shadow_is_within(window.from, window.to, part, whole) }
  window
}

// A shot fails if it touches any other wall between the gate and the target, which is `wall`.
fn PointShots.shadows(
  self,
  walls: [Segment],
  target: Size,
  wall: Segment,
  window: AimRange,
) -> List<Shadow> {
  proved require @faces(wall)
  claim every shadow in result { window.spans_shadow(shadow) }
  claim every aim: Direction {
    every end: Spot {
      if window.includes(aim) and crosses(end, wall, @shot(aim)) {
        is_shaded(aim, result) == @is_blocked(aim, end, walls, target)
      }
    }
  }

  bounds = @sides(window) + [wall.line()]

  var shadows = List<Shadow>()
  for index, other in walls {
    if index == target { continue }
    if @shadow_within(other, bounds, proof_only((window, wall))) is some(shadow) {
      shadows.push(shadow)
    }
  }

  shadows
}

// Returns the shadow of the part of `other` that's within the bounds of a window on a wall.
fn PointShots.shadow_within(
  self,
  other: Segment,
  bounds: [Line],
  view: ProofOnly<(AimRange, Segment)>,
) -> Shadow? {
  spec window = view.0
  spec wall = view.1
  proved require @faces(wall), @are_bounds(bounds, window, wall)
  claim if result is some(shadow) { window.spans_shadow(shadow) }
  claim every aim: Direction {
    every end: Spot {
      if window.includes(aim) and crosses(end, wall, @shot(aim)) {
        (result is some(shadow) and shadow.shades(aim)) == @blocks(other, aim, end)
      }
    }
  }

  obstacle = @clip(other, bounds)
  shadow = if obstacle is some(part) { @shadow(part) } else { none }
  proof @shades_what_it_blocks(shadow, obstacle, other, bounds, window, wall)
  shadow
}

// Returns the wall headed so that the origin is on its left, or none if it's seen edge on.
fn PointShots.facing(self, wall: Segment) -> Segment? {
  claim if result is some(faced) {
    @faces(faced) and (faced == wall or faced == Segment { from: wall.to, to: wall.from })
  }

  claim if result is none {
    every aim: Direction {
      every point: Spot { not crosses(point, wall, @shot(aim)) }
    }
  }

  side = wall.line().side(@origin)
  proof @sees_one_side(wall)
  if side > 0 { wall } else if side < 0 { wall.reversed() } else { none }
}

// Returns the part of a wall that's neither before the gate nor to the right of any bound.
fn PointShots.clip(self, wall: Segment, bounds: [Line]) -> Segment? {
  claim every point: Spot { @clips(wall, bounds, result, point) }

  var part = if @gate is some(gate) { try wall.past(gate) } else { wall }
  for done, bound in bounds {
    invariant every point: Spot { @clips(wall, bounds[..done], part, point) }

    part = try part.left_of(bound)
  }

  part
}

// Returns the two lines that a range's shots lie to the left of.
fn PointShots.sides(self, range: AimRange) -> List<Line> {
  claim @are_sides(result, range)

  [Line(@origin, range.from.step), Line(@origin, range.to.reversed().step)]
}

// Returns the shots that hit a segment between its ends, or none if it's a single point.
fn PointShots.window(self, segment: Segment) -> AimRange? {
  claim if result is some(range) { @is_shadow_of(range.from, range.to, segment) }
  claim every aim: Direction {
    (result is some(range) and range.includes(aim))
      == any point: Spot { crosses(point, segment, @shot(aim)) }
  }

  span = @shadow(segment)
  prove every aim: Direction {
    (span is some(ends)
        and turns_left(ends.from, ends.to)
        and turns_left(ends.from, aim)
        and turns_left(aim, ends.to))
      == any point: Spot { crosses(point, segment, @shot(aim)) }
  } by {
    @crosses_within_shadow(span, segment, aim)
  }

  Shadow { from, to } = try span
  if from == to { none } else { AimRange { from, to } }
}

// A wall that starts at the origin only blocks the shot that runs along it.
fn PointShots.shadow(self, segment: Segment) -> Shadow? {
  claim @casts(segment, result)

  ends = [segment.from, segment.to].filter(end => end != @origin)
  a = Direction.reduced(@origin.toward(try ends.first()))
  b = Direction.reduced(@origin.toward(try ends.last()))
  if b.is_before(a) { Shadow { from: b, to: a } } else { Shadow { from: a, to: b } }
}
