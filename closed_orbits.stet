// Finds the closed orbits that play a cycle of walls.

part of room

// Returns all the starts from which a ball hits just these walls, and leaves the last of them as it
// started. They lie on that wall, or on its partner if it's a portal, and are in order along it.
pub fn Room.closed_orbits(self, cycle: [Int], bits: Size = default_bits) -> List<Family>
    fails UnfoldError {
  claim (fails :empty_sequence) == cycle.is_empty()
  claim (fails :no_such_wall(_)) == not @has_walls(cycle)
  claim if fails :no_such_wall(wall) { cycle.has(wall) and not (0 <= wall < @walls.size) }
  claim if succeeds {
    every family in result { @plays(family.simplest(), cycle) }
  }

  if cycle.is_empty() { fail :empty_sequence }
  @check_sequence(cycle)

  // Where to shoot depends on the whole cycle, so this needs every copy before it can begin.
  var unfolding = Unfolding()
  for wall in cycle {
    _ = unfolding.walls(self, bits)
    unfolding.cross(self, wall)
  }

  @families(cycle, unfolding.placement, bits)
}

// `placement` lays the copy of the room that's behind the whole cycle.
fn Room.families(self, cycle: [Int], placement: Transform, bits: Size) -> List<Family>
    fails UnfoldError {
  proved require cycle.size > 0, @has_walls(cycle)
  claim if succeeds {
    every family in result { @plays(family.simplest(), cycle) }
  } else {
    fails :fraction_limit(_)
  }

  source = @walls[@exits[cycle[cycle.size - 1]].wall]
  lap = Transform { source, target: placement.segment(source), is_mirrored: placement.is_mirrored }
  var shots = ClosingShots.of(lap) else return []
  var unfolding = Unfolding()
  for wall in cycle {
    shots = shots.through(unfolding.walls(self, bits), wall) else return []
    unfolding.cross(self, wall)
  }

  families = shots.families(source)
  for family in families {
    if not @is_played_by(family.simplest(), cycle) { panic("tracing confirms each orbit") }
  }

  families
}

// Returns true if tracing finds that the start plays the cycle.
fn Room.is_played_by(self, start: Ray, cycle: [Int]) -> Bool {
  claim if result { @plays(start, cycle) }

  orbit = @trace_without_bit_limit(start, cycle.size)
  if orbit.ending is not :closed or orbit.last_ray() != start { return false }
  period = orbit.hits.size
  for i, wall in cycle {
    if orbit.hits[i % period].wall != wall { return false }
  }

  cycle.size % period == 0
}

// The limit on bits is for the room's copies, and a path through them may need more.
fn Room.trace_without_bit_limit(self, start: Ray, bounces: Size) -> Orbit {
  @trace(start, Limits { bounces, bits: Size.largest() })
}
