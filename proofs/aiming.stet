// Why a straight shot through the room's copies hits what a bouncing ball does.

part of room

// A ball in the room, and the one of `shots` that stands for it in the copy that `map` lays. The
// ball's origin is laid at `entry`.
spec data Shot { ball: Ray, map: Similarity, shots: PointShots, aim: Direction, entry: Spot }

spec fn Shot.line(self) -> Ray { @shots.shot(@aim) }

// The ball is laid on the shot, at its origin or where it passes the gate.
spec fn Shot.is_in_step(self) -> Bool {
  @map.is_proper()
    and @map.turns(heading(@ball.direction), heading(@aim))
    and @map.maps(spot(@ball.origin), @entry)
    and if @shots.gate is some(gate) {
      is_ahead(@entry, @line())
        and gate.height_of(@entry) == 0
        and gate.height_of(spot(@shots.origin)) < 0
    } else {
      coincide(spot(@shots.origin), @entry)
    }
}

// The ball is leaving this wall, whose line is laid on the gate.
spec fn Shot.leaves(self, wall: Segment, gate: Line) -> Bool {
  is_inside(spot(@ball.origin), wall) and every point: Spot {
    every image: Spot {
      if @map.maps(point, image) { (gate.height_of(image) == 0) == is_in_line_with(point, wall) }
    }
  }
}

spec fn Room.has_shot(self, shot: Shot) -> Bool {
  shot.is_in_step()
    and if shot.shots.gate is some(gate) {
      any wall in @walls { shot.leaves(wall, gate) }
    } else {
      true
    }
}

proof fn Shot.sees_alike(self, point: Spot, image: Spot) {
  require @is_in_step(), @map.maps(point, image)
  claim is_in_line(point, @ball) == is_in_line(image, @line())
  claim is_ahead(point, @ball) == (is_ahead(image, @line()) and @shots.is_past_gate(image))
  claim if @shots.gate is some(gate) {
    coincide(spot(@ball.origin), point) == (is_ahead(image, @line()) and gate.height_of(image) == 0)
  }

  spec d = heading(@aim)
  @map.turns_gap(spot(@ball.origin), @entry, point, image)
  @map.keeps_signs(heading(@ball.direction), d, sight(@ball, point), gap(@entry, image))
  gaps_add(d, spot(@shots.origin), @entry, image)
  gap_reverses(d, @entry, image)
  has_cross_or_dot(d, gap(@entry, image))
  if @shots.gate is some(gate) and is_in_line(image, @line()) {
    gate.divides(@line(), @entry, image)
  }
}

proof fn Shot.crosses_alike(self, wall: Segment, wall_image: Segment, point: Spot, image: Spot) {
  require @is_in_step(), @map.maps_wall(wall, wall_image), @map.maps(point, image)
  claim crosses(point, wall, @ball)
    == (crosses(image, wall_image, @line()) and @shots.is_past_gate(image))

  @map.keeps_place(wall, wall_image, point, image)
  @sees_alike(point, image)
  @sees_alike(spot(wall.from), spot(wall_image.from))
  @sees_alike(spot(wall.to), spot(wall_image.to))
}

// The wall touches the ball as it comes out of the gate, and isn't in line with that.
spec fn Shot.is_met_at_gate(self, wall: Segment, wall_image: Segment) -> Bool {
  @shots.gate is some(gate) and lies_on(spot(@ball.origin), wall) and not gate.holds(wall_image)
}

proof fn Shot.is_blocked_alike(
  self,
  wall: Segment,
  wall_image: Segment,
  end: Spot,
  end_image: Spot,
) {
  require @is_in_step(),
    @map.maps_wall(wall, wall_image),
    @map.maps(end, end_image),
    is_ahead(end, @ball)

  spec is_blocked = @shots.blocks(wall_image, @aim, end_image)
  spec is_stopped = obstructs(wall, @ball, end) or @is_met_at_gate(wall, wall_image)
  claim is_blocked == is_stopped

  prove every point: Spot {
    if @stops_at(point, wall, wall_image, end) { is_blocked }
  } by {
    @stops_alike(wall, wall_image, end, end_image, point, @map.image(point))
  }

  prove @is_met_at_gate(wall, wall_image) == @stops_at(spot(@ball.origin), wall, wall_image, end)
  prove every image: Spot {
    if @is_blocked_at(image, wall_image, end_image) { is_stopped }
  } by {
    @map.has_source(image)
    @stops_alike(wall, wall_image, end, end_image, @map.source_of(image), image)
  }
}

spec fn Shot.stops_at(self, point: Spot, wall: Segment, wall_image: Segment, end: Spot) -> Bool {
  (lies_on(point, wall) and is_ahead(point, @ball) and not comes_before(end, point, @ball))
    or (coincide(spot(@ball.origin), point) and @is_met_at_gate(wall, wall_image))
}

spec fn Shot.is_blocked_at(self, image: Spot, wall_image: Segment, end_image: Spot) -> Bool {
  @shots.is_exposed(image, wall_image)
    and is_ahead(image, @line())
    and not comes_before(end_image, image, @line())
}

proof fn Shot.stops_alike(
  self,
  wall: Segment,
  wall_image: Segment,
  end: Spot,
  end_image: Spot,
  point: Spot,
  image: Spot,
) {
  require @is_in_step(),
    @map.maps_wall(wall, wall_image),
    @map.maps(end, end_image),
    is_ahead(end, @ball)
  require @map.maps(point, image)
  claim @stops_at(point, wall, wall_image, end) == @is_blocked_at(image, wall_image, end_image)

  spec d = heading(@ball.direction)
  @map.keeps_place(wall, wall_image, point, image)
  @sees_alike(point, image)
  @map.turns_gap(end, end_image, point, image)
  @map.keeps_signs(d, heading(@aim), gap(end, point), gap(end_image, image))
  if @shots.gate is some(gate) { gate.is_between_heights(image, wall_image) }
  if coincide(spot(@ball.origin), point) {
    lie_alike(spot(@ball.origin), point, wall)
    gaps_add(d, spot(@ball.origin), end, point)
  }
}

// The ball comes out of the gate at a corner exactly if some wall meets it there.
proof fn Room.finds_corner_at_gate(self, shot: Shot, walls: [Segment]) {
  require @has_shot(shot), shot.map.maps_walls(@walls, walls)

  spec is_met = any i in 0..@walls.size { shot.is_met_at_gate(@walls[i], walls[i]) }
  spec is_stopped = shot.shots.gate is not none and is_at_corner(shot.ball.origin, @walls)
  claim is_met == is_stopped

  spec here = spot(shot.ball.origin)
  if shot.shots.gate is some(gate) {
    prove every exit, left in @walls {
      if shot.leaves(left, gate) { is_met == is_stopped }
    } by {
      prove every i, wall in @walls {
        shot.is_met_at_gate(wall, walls[i]) == (i != exit and lies_on(here, wall))
      } by {
        prove gate.holds(walls[i])
          == (is_in_line_with(spot(wall.from), left) and is_in_line_with(spot(wall.to), left))
        prove is_in_line_with(spot(left.from), left) and is_in_line_with(spot(left.to), left)
      }

      @is_corner_if_on_another(shot.ball.origin, exit)
    }
  }
}

proof fn Room.is_corner_if_on_another(self, point: Point, wall: Int) {
  require 0 <= wall < @walls.size, is_inside(spot(point), @walls[wall])
  claim is_at_corner(point, @walls)
    == any i in 0..@walls.size { i != wall and lies_on(spot(point), @walls[i]) }
}

// The ball has started, or has come out of its last wall, and isn't stopped at a corner there.
spec fn Room.lets_go(self, shot: Shot) -> Bool {
  shot.shots.gate is none or not is_at_corner(shot.ball.origin, @walls)
}

proof fn Room.is_clear_alike(
  self,
  shot: Shot,
  walls: [Segment],
  target: Int,
  end: Spot,
  end_image: Spot,
) {
  require @has_shot(shot), shot.map.maps_walls(@walls, walls), shot.map.maps(end, end_image)
  require 0 <= target < @walls.size
  claim (@lets_go(shot) and @is_clear_shot(shot.ball, target, end))
    == shot.shots.is_next_hit(shot.aim, walls, target, end_image)

  shot.crosses_alike(@walls[target], walls[target], end, end_image)
  if crosses(end, @walls[target], shot.ball) {
    @finds_corner_at_gate(shot, walls)
    is_off_what_it_crosses(end, @walls[target], shot.ball)
    prove every i, wall in @walls {
      shot.shots.blocks(walls[i], shot.aim, end_image)
        == (obstructs(wall, shot.ball, end) or shot.is_met_at_gate(wall, walls[i]))
    } by {
      shot.is_blocked_alike(wall, walls[i], end, end_image)
    }
  }
}

// The shot gets to a wall of the copy exactly if the ball goes on to that wall of the room.
proof fn Room.gets_there_alike(self, shot: Shot, walls: [Segment], target: Int) {
  require @has_shot(shot), shot.map.maps_walls(@walls, walls), 0 <= target < @walls.size

  spec goes_on = @lets_go(shot) and @is_headed_for(shot.ball, target)
  spec gets_there = shot.shots.gets_to(shot.aim, walls, target)
  claim goes_on == gets_there

  prove every end: Spot {
    if @lets_go(shot) and @is_clear_shot(shot.ball, target, end) { gets_there }
  } by {
    @is_clear_alike(shot, walls, target, end, shot.map.image(end))
  }

  prove every image: Spot {
    if shot.shots.is_next_hit(shot.aim, walls, target, image) { goes_on }
  } by {
    shot.map.has_source(image)
    @is_clear_alike(shot, walls, target, shot.map.source_of(image), image)
  }
}

// A ball that bounces leaves from the point, and in the direction, that the next copy lays on the
// same straight shot.
proof fn Room.bounces_straight_on(self, shot: Shot, walls: [Segment], hit: Hit, next: Transform) {
  require shot.is_in_step(), shot.map.maps_walls(@walls, walls), @is_next_hit(shot.ball, hit)
  require @is_behind(shot.map, hit.wall, next)
  claim next.map().maps(spot(hit.leaving.origin), shot.map.image(spot(hit.point)))
  claim next.map().turns(heading(hit.leaving.direction), heading(shot.aim))

  spec entrance = @walls[hit.wall]
  spec (point, origin) = (spot(hit.point), spot(hit.leaving.origin))
  spec part = share(hit.point, entrance)
  @stays_proper(shot.map, hit.wall, next)
  divides_at_its_share(hit.point, entrance)
  shot.map.keeps_share(entrance, next.target, point, shot.map.image(point), part.x, part.y)
  next.map().keeps_share(next.source, next.target, origin, next.map().image(origin), part.x, part.y)
  share_is_unique(next.map().image(origin), shot.map.image(point), next.target, part.x, part.y)
  next.map().maps_alike(origin, next.map().image(origin), shot.map.image(point))

  shot.map.keeps_angle(entrance, next.target, shot.ball.direction, shot.aim)
  angles_match(
    angle(entrance, shot.ball.direction),
    angle(next.source, hit.leaving.direction),
    angle(next.target, shot.aim),
    @exits[hit.wall].is_flipped,
    shot.map.is_mirrored,
  )
  laying_keeps_angle(next.source, next.target, next.is_mirrored, hit.leaving.direction, shot.aim)
}

proof fn Room.stays_in_step(
  self,
  shot: Shot,
  walls: [Segment],
  hit: Hit,
  next: Transform,
  shots: PointShots,
) {
  require shot.is_in_step(), shot.map.maps_walls(@walls, walls), @is_next_hit(shot.ball, hit)
  require crosses(spot(hit.point), @walls[hit.wall], shot.ball),
    @is_behind(shot.map, hit.wall, next)
  require shots.is_after(shot.shots, walls[hit.wall])

  spec entry = shot.map.image(spot(hit.point))
  spec after = Shot { ball: hit.leaving, map: next.map(), shots, aim: shot.aim, entry }
  claim @has_shot(after)

  spec (exit, image) = (@walls[@exits[hit.wall].wall], walls[hit.wall])
  @lays_exit(shot.map, walls, hit.wall, next)
  @bounces_straight_on(shot, walls, hit, next)
  shot.crosses_alike(@walls[hit.wall], image, spot(hit.point), entry)
  is_on_its_line(entry, image)

  next.map().keeps_place(next.source, image, spot(hit.leaving.origin), entry)
  is_inside_either_way(spot(hit.leaving.origin), exit)
  is_in_line_either_way(exit)
  if shots.gate is some(gate) {
    prove every point: Spot {
      every laid: Spot {
        if next.map().maps(point, laid) {
          (gate.height_of(laid) == 0) == is_in_line_with(point, exit)
        }
      }
    } by {
      next.map().keeps_place(next.source, image, point, laid)
    }

    prove after.leaves(exit, gate)
  }
}

// What's known of one shot's path, after the shots have gone through `count` walls of the sequence.
spec fn Room.tracks(
  self,
  shots: PointShots,
  map: Similarity,
  aim: Direction,
  hits: [Hit],
  sequence: [Int],
  count: Int,
) -> Bool {
  opaque

  start = shots.shot(aim)
  if not @is_path(start, hits) { return true }
  ball = ray_before(start, hits, count)
  (not shots.has(aim) or @keeps_to(start, hits, sequence, count))
    and if begins_with(hits, sequence, count) {
      shots.has(aim) and any entry: Spot { @has_shot(Shot { ball, map, shots, aim, entry }) }
    } else {
      true
    }
}

spec fn Room.tracks_all(
  self,
  shots: PointShots,
  map: Similarity,
  sequence: [Int],
  count: Int,
) -> Bool {
  (shots.gate is none) == (count == 0) and every aim: Direction {
    every hits: List<Hit> { @tracks(shots, map, aim, hits, sequence, count) }
  }
}

proof fn Room.tracks_at_first(self, shots: PointShots, map: Similarity, sequence: [Int]) {
  require shots.gate is none, map.is_identity()
  claim @tracks_all(shots, map, sequence, 0)

  prove every aim: Direction {
    every hits: List<Hit> { @tracks(shots, map, aim, hits, sequence, 0) }
  } by {
    map.leaves_alone(spot(shots.origin), heading(aim))
    prove @has_shot(Shot { ball: shots.shot(aim), map, shots, aim, entry: spot(shots.origin) })
  }
}

// A shot that gets through one more wall has a path that keeps to it, and no other shot has.
proof fn Room.keeps_to_one_more(
  self,
  shots: PointShots,
  map: Similarity,
  aim: Direction,
  hits: [Hit],
  sequence: [Int],
  count: Int,
  walls: [Segment],
) {
  spec start = shots.shot(aim)

  require @is_path(start, hits), @tracks(shots, map, aim, hits, sequence, count)
  require (shots.gate is none) == (count == 0),
    0 <= count < sequence.size,
    @has_walls(sequence),
    map.maps_walls(@walls, walls)

  spec target = sequence[count]
  spec gets_through = shots.has(aim) and shots.gets_to(aim, walls, target)
  claim if gets_through { @keeps_to(start, hits, sequence, count + 1) }
  claim if begins_with(hits, sequence, count + 1) { gets_through }

  spec ball = ray_before(start, hits, count)
  spec goes_on = @is_under_way(start, hits, count) and @is_headed_for(ball, target)
  if begins_with(hits, sequence, count) {
    prove every entry: Spot {
      if @has_shot(Shot { ball, map, shots, aim, entry }) { gets_through == goes_on }
    } by {
      @gets_there_alike(Shot { ball, map, shots, aim, entry }, walls, target)
    }

    if count < hits.size {
      @hit_is_clear_shot(ball, hits[count])
      if goes_on { @clear_shot_is_hit(ball, target, hits[count].point) }
    }
  }
}

proof fn Room.tracks_one_more(
  self,
  shots: PointShots,
  map: Similarity,
  sequence: [Int],
  count: Int,
  walls: [Segment],
  next_shots: PointShots,
  next: Transform,
) {
  require @tracks_all(shots, map, sequence, count),
    0 <= count < sequence.size,
    @has_walls(sequence),
    map.maps_walls(@walls, walls)
  require @is_behind(map, sequence[count], next), next_shots.is_after(shots, walls[sequence[count]])
  require every aim: Direction {
    next_shots.has(aim) == (shots.has(aim) and shots.gets_to(aim, walls, sequence[count]))
  }

  claim @tracks_all(next_shots, next.map(), sequence, count + 1)

  prove every aim: Direction {
    every hits: List<Hit> {
      @tracks(next_shots, next.map(), aim, hits, sequence, count + 1)
    }
  } by {
    spec start = shots.shot(aim)
    @keeps_to_one_more(shots, map, aim, hits, sequence, count, walls)
    if begins_with(hits, sequence, count + 1) {
      spec (ball, hit) = (ray_before(start, hits, count), hits[count])
      spec after = Shot {
        ball: hit.leaving,
        map: next.map(),
        shots: next_shots,
        aim,
        entry: map.image(spot(hit.point)),
      }

      prove every entry: Spot {
        if @has_shot(Shot { ball, map, shots, aim, entry }) { @has_shot(after) }
      } by {
        @stays_in_step(Shot { ball, map, shots, aim, entry }, walls, hit, next, next_shots)
      }

      prove @has_shot(after)
    }
  }
}

// If no shot gets through some wall of the sequence, then no path begins with all of it.
proof fn Room.has_no_aims(
  self,
  shots: PointShots,
  map: Similarity,
  sequence: [Int],
  count: Int,
  walls: [Segment],
) {
  require @tracks_all(shots, map, sequence, count),
    0 <= count < sequence.size,
    @has_walls(sequence),
    map.maps_walls(@walls, walls)
  require every aim: Direction {
    not (shots.has(aim) and shots.gets_to(aim, walls, sequence[count]))
  }

  claim @are_aims([], shots.origin, sequence)

  prove every aim: Direction {
    every hits: List<Hit> {
      if @is_path(shots.shot(aim), hits) { not begins_with(hits, sequence, sequence.size) }
    }
  } by {
    @keeps_to_one_more(shots, map, aim, hits, sequence, count, walls)
  }
}

proof fn Room.has_all_aims(self, shots: PointShots, map: Similarity, sequence: [Int]) {
  require @tracks_all(shots, map, sequence, sequence.size), sequence.size > 0
  claim @are_aims(shots.ranges, shots.origin, sequence)

  prove every aim: Direction {
    every hits: List<Hit> {
      @is_judged_right(shots.ranges, shots.shot(aim), hits, sequence)
    }
  }
}
