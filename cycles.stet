// Finds the cycles of walls that a room can play.

part of room

// Returns each cycle of at most `hits` walls that tracing can report as one whole period of a
// closed orbit, in the rotation that comes first. They're in order of length, and then of wall
// numbers.
pub fn Room.cycles(self, hits: Size, bits: Size = default_bits) -> List<List<Int>>
    fails UnfoldError {
  claim if succeeds {
    every cycle in result { cycle.size <= hits and @can_close_after(cycle) }
  } else {
    fails :fraction_limit(_)
  }

  // No cycle is listed twice, even in another rotation.
  claim if succeeds {
    are_listed_in_order(result) and every cycle in result { is_first_rotation(cycle) }
  }

  var cycles = List<List<Int>>(), routes: List<Route> = [Route {}]
  for done in 0..hits {
    // Each pass makes the routes one wall longer, so their cycles go after all the earlier ones.
    invariant @are_routes(routes, done) and are_listed_in_order(cycles)
    invariant every cycle in cycles {
      cycle.size <= done and @can_close_after(cycle) and is_first_rotation(cycle)
    }

    routes = @next_routes(routes, proof_only(done), bits)
    if routes.is_empty() { break }
    cycles.append(@periods_among(routes, proof_only(done + 1), bits))
  }

  cycles
}

// A sequence of walls that some shots hit, and that could begin a cycle's first rotation. Such a
// sequence repeats its first `beat` walls, which come before any other rotation of themselves.
data Route {
  walls: List<Int> = [],
  beat: Size = 0,
  unfolding: Unfolding = Unfolding(),
  shots: List<WallShots> = [],
}

// Returns all the routes that have one more wall, in order.
fn Room.next_routes(self, routes: [Route], size: ProofOnly<Int>, bits: Size) -> List<Route>
    fails UnfoldError {
  proved require @are_routes(routes, size)
  claim if succeeds { @are_routes(result, size + 1) } else { fails :fraction_limit(_) }

  var next = List<Route>()
  for done, route in routes {
    invariant every longer in next {
      any i in 0..done { extends(longer.walls, routes[i].walls) }
    }

    more = @longer_routes(route, bits)
    prove every a in next {
      every b in more { is_listed_before(a.walls, b.walls) }
    } by {
      prove every i in 0..done {
        if extends(a.walls, routes[i].walls) { is_listed_before(a.walls, b.walls) }
      } by {
        extending_keeps_order(routes[i].walls, route.walls, a.walls, b.walls)
      }
    }

    next.append(more)
  }

  next
}

// Returns the walls of each route that's the whole period of some orbit.
fn Room.periods_among(self, routes: [Route], size: ProofOnly<Int>, bits: Size) -> List<List<Int>>
    fails UnfoldError {
  proved require size > 0, @are_routes(routes, size)
  claim if succeeds {
    are_listed_in_order(result) and every cycle in result {
      cycle.size == size and @can_close_after(cycle) and is_first_rotation(cycle)
    }
  } else {
    fails :fraction_limit(_)
  }

  var periods = List<List<Int>>()
  for done, route in routes {
    invariant every cycle in periods {
      every later in routes[done..] { is_listed_before(cycle, later.walls) }
    }

    if route.may_be_period() and @has_period(route, bits) {
      proof whole_beats_come_first(route.walls, route.beat)
      periods.push(route.walls)
    }
  }

  periods
}

// Returns the routes that have one more wall, in the order of that wall's number.
fn Room.longer_routes(self, route: Route, bits: Size) -> List<Route> fails UnfoldError {
  proved require @is_route(route, route.walls.size)
  claim if succeeds {
    @are_routes(result, route.walls.size + 1)
      and every longer in result { extends(longer.walls, route.walls) }
  } else {
    fails :fraction_limit(_)
  }

  walls = route.unfolding.walls(self, bits)
  size = route.walls.size

  // With a lower wall than the one that keeps the beat, a later rotation would come first.
  on_beat = if size == 0 { 0 } else { route.walls[size - route.beat] }
  var routes = List<Route>()
  for wall in on_beat..walls.size {
    invariant @are_routes(routes, size + 1)
    invariant every longer in routes {
      extends(longer.walls, route.walls) and longer.walls[size] < wall
    }

    shots: List<WallShots> = if size == 0 {
      [WallShots.across(walls[wall]), WallShots.across(walls[wall].reversed())]
    } else {
      route.shots.flat_map(earlier => earlier.through(walls, wall))
    }

    if shots.is_empty() { continue }
    var unfolding = route.unfolding
    unfolding.cross(self, wall)
    beat = if size > 0 and wall == on_beat { route.beat } else { size + 1 }
    proof if size > 0 {
      finds_next_beat(route.walls, route.beat, route.walls + [wall])
    }

    routes.push(Route { walls: route.walls + [wall], beat, unfolding, shots })
  }

  routes
}

// No orbit needs more than two rounds to close. After two, the room's copy isn't turned over. If
// it's turned at all, then going on round would take the starting wall all the way about the center
// of the turn, and a straight shot can't follow it. If it isn't, more rounds keep the same lines.
fn Route.may_be_period(self) -> Bool { @walls.size == @beat or @walls.size == 2 * @beat }

// Returns true if tracing reports the route's walls as the whole period of some orbit.
fn Room.has_period(self, route: Route, bits: Size) -> Bool fails UnfoldError {
  proved require route.walls.size > 0, @has_walls(route.walls)
  claim if succeeds {
    not result or @can_close_after(route.walls)
  } else {
    fails :fraction_limit(_)
  }

  families = @families(route.walls, route.unfolding.placement, bits)
  families.flat_map(family => family.samples()).any(start => {
    orbit = @trace_without_bit_limit(start, route.walls.size)
    orbit.ending is :closed and orbit.walls() == route.walls
  })
}
