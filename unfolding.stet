// Reflects the room instead of the ball, which turns a bouncing path into a straight line.

part of room

pub type UnfoldError =
  // `aims` or `closed_orbits` was given no walls. Every shot would do, which is more than a range
  // or a family can hold. `unfold` and `cycles` never fail with this.
  | empty_sequence
  | no_such_wall(Int)
  // The copy of the room that lies behind this many walls needs more bits than the limit.
  | fraction_limit(Int)

pub UnfoldError is Shown {
  fn text(self) -> Text {
    match self {
      :empty_sequence => "there are no walls to aim at"
      :no_such_wall(wall) => "the room has no wall {wall}"
      :fraction_limit(count) => "the fractions outgrow the limit `bits` after {count} walls"
    }
  }
}

// Returns the room's walls, and then a copy of them for each wall in the sequence, laid behind that
// wall of the copy before. A shot that hits those walls is a straight line through the copies.
pub fn Room.unfold(self, sequence: [Int], bits: Size = default_bits) -> List<List<Segment>>
    fails UnfoldError {
  claim (fails :no_such_wall(_)) == not @has_walls(sequence)
  claim if fails :no_such_wall(wall) { sequence.has(wall) and not (0 <= wall < @walls.size) }
  claim never fails :empty_sequence

  // Each copy has the room's shape, within the limit, and is joined to the one before.
  claim if succeeds {
    result.size == sequence.size + 1
      and (every i, wall in @walls { is_laid_on(result[0][i], wall) })
      and (every step, walls in result {
        @is_copy(walls, @is_mirrored_after(sequence, step)) and fit_in(walls, bits)
      })
      and every step, wall in sequence { @is_joined(result[step], wall, result[step + 1]) }
  }

  @check_sequence(sequence)

  var unfolding = Unfolding()
  var copies: List<List<Segment>> = [unfolding.walls(self, bits)]
  proof @starts_in_place(unfolding.placement.map(), copies[0])
  for done, wall in sequence {
    invariant unfolding.placement.is_mirrored == @is_mirrored_after(sequence, done)
    invariant every step, walls in copies {
      @is_copy(walls, @is_mirrored_after(sequence, step)) and fit_in(walls, bits)
    }

    // The latest copy is the room, as the placement lays it.
    invariant unfolding.placement.map().maps_walls(@walls, copies[done])

    spec before = unfolding.placement.map()
    unfolding.cross(self, wall)
    copies.push(unfolding.walls(self, bits))
    proof @copies_join(before, copies[done], wall, unfolding.placement, copies[done + 1])
  }

  copies
}

// Returns all the directions from `origin` in which a ball's first hits are just the walls of the
// sequence. The ranges are in counterclockwise order, and there are none if the shot can't be made.
pub fn Room.aims(self, origin: Point, sequence: [Int], bits: Size = default_bits) -> List<AimRange>
    fails UnfoldError {
  claim terminates
  claim (fails :empty_sequence) == sequence.is_empty()
  claim (fails :no_such_wall(_)) == not @has_walls(sequence)
  claim if fails :no_such_wall(wall) { sequence.has(wall) and not (0 <= wall < @walls.size) }

  // Every aim in a range hits those walls, and no aim that does is left out.
  claim if succeeds { @are_aims(result, origin, sequence) }
  claim if succeeds { result.is_empty() or are_in_order(result) }

  if sequence.is_empty() { fail :empty_sequence }
  @check_sequence(sequence)

  var unfolding = Unfolding(), shots = PointShots(origin)
  proof @tracks_at_first(shots, unfolding.placement.map(), sequence)
  for done, wall in sequence {
    invariant unfolding.placement.map().is_proper() and shots.origin == origin

    // These are just the shots that hit the walls so far, and each is in step with its ball.
    invariant @tracks_all(shots, unfolding.placement.map(), sequence, done)

    spec (before, map) = (shots, unfolding.placement.map())
    walls = unfolding.walls(self, bits)
    shots = shots.through(walls, wall) else {
      proof @has_no_aims(before, map, sequence, done, walls)
      return []
    }

    unfolding.cross(self, wall)
    proof @tracks_one_more(before, map, sequence, done, walls, shots, unfolding.placement)
  }

  proof @has_all_aims(shots, unfolding.placement.map(), sequence)
  shots.ranges
}

// Aiming and tracing agree. A shot that's traced through all the walls is in a range, and one
// that's in a range hits no other wall first, and neither escapes nor stops at a corner on the way.
pub proof fn aims_agree_with_trace(
  room: Room,
  shot: Ray,
  sequence: [Int],
  bits: Size,
  limits: Limits,
) {
  claim if room.aims(shot.origin, sequence, bits) returns ranges
      and room.trace(shot, limits) returns orbit {
    if is_among(shot.direction, ranges) {
      begins_with(orbit.hits, sequence, min(orbit.hits.size, sequence.size))
        and (orbit.hits.size >= sequence.size
          or orbit.ending is :closed | :bounce_limit | :fraction_limit)
    } else {
      not begins_with(orbit.hits, sequence, sequence.size)
    }
  }

  if room.aims(shot.origin, sequence, bits) returns ranges
      and room.trace(shot, limits) returns orbit {
    prove room.is_judged_right(ranges, shot, orbit.hits, sequence)
    if is_among(shot.direction, ranges) and orbit.hits.size < sequence.size {
      room.neither_escapes_nor_stops(
        ray_before(shot, orbit.hits, orbit.hits.size),
        sequence[orbit.hits.size],
      )
    }
  }
}

fn Room.check_sequence(self, sequence: [Int]) fails UnfoldError {
  claim if @has_walls(sequence) { succeeds } else { fails :no_such_wall(_) }

  if sequence.first_where(wall => not (0 <= wall < @walls.size)) is some(wall) {
    fail :no_such_wall(wall)
  }
}

// Where the room's latest copy lies, after some number of walls have been crossed.
data Unfolding { placement: Transform, crossed: Int }

fn Unfolding.new() -> Unfolding {
  claim result.placement.map().is_identity()

  Unfolding { placement: Transform.identity(), crossed: 0 }
}

// Moves on to the next copy, whose exit lies on this copy's wall.
fn Unfolding.cross(edit self, room: Room, wall: Size) {
  proved require @placement.map().is_proper(), wall < room.walls.size
  claim room.is_behind(old @placement.map(), wall, @placement) and @placement.map().is_proper()

  spec before = @placement.map()
  passage = room.passage(wall)
  @placement = Transform {
    source: passage.target,
    target: @placement.segment(passage.source),
    is_mirrored: @placement.is_mirrored != passage.is_mirrored,
  }

  proof room.stays_proper(before, wall, @placement)
  @crossed += 1
}

fn Unfolding.walls(self, room: Room, bits: Size) -> List<Segment> fails UnfoldError {
  claim if succeeds {
    @placement.map().maps_walls(room.walls, result) and fit_in(result, bits)
  } else {
    fails :fraction_limit(_)
  }

  walls = room.walls.map(wall => @placement.segment(wall))
  if walls.any(wall => max(wall.from.bits(), wall.to.bits()) > bits) {
    fail :fraction_limit(@crossed)
  }

  walls
}
