// Finds the cycles of walls that a room can play.

part of room

// Returns each cycle of at most `hits` walls that tracing can report as one whole period of a
// closed orbit, in the rotation that comes first. They're in order of length, and then of wall
// numbers.
pub fn Room.cycles(self, hits: Size, bits: Size = default_bits) -> List<List<Int>>
    fails UnfoldError {
  var cycles = List<List<Int>>(), routes: List<Route> = [Route {}]
  for _ in 0..hits {
    routes = routes.flat_map(route => @longer_routes(route, bits))
    if routes.is_empty() { break }
    for route in routes {
      if route.may_be_period() and @has_period(route, bits) { cycles.push(route.walls) }
    }
  }

  cycles
}

// A sequence of walls that some shots hit, and that could begin a cycle's first rotation. Such a
// sequence repeats its first `beat` walls, which come before any other rotation of themselves.
data Route {
  walls: List<Int> = [],
  beat: Size = 0,
  unfolding: Unfolding = Unfolding(),
  shots: List<Bundle> = [],
}

// Returns the routes that have one more wall, in the order of that wall's number.
fn Room.longer_routes(self, route: Route, bits: Size) -> List<Route> fails UnfoldError {
  walls = route.unfolding.walls(self, bits)
  size = route.walls.size

  // With a lower wall than the one that keeps the beat, a later rotation would come first.
  on_beat = if size == 0 { 0 } else { route.walls[size - route.beat] }
  var routes = List<Route>()
  for wall in on_beat..walls.size {
    shots: List<Bundle> = if size == 0 {
      [Bundle.across(walls[wall]), Bundle.across(walls[wall].reversed())]
    } else {
      route.shots.flat_map(bundle => bundle.through(walls, wall))
    }

    if shots.is_empty() { continue }
    var unfolding = route.unfolding
    unfolding.cross(self, wall)
    beat = if size > 0 and wall == on_beat { route.beat } else { size + 1 }
    routes.push(Route { walls: route.walls + [wall], beat, unfolding, shots })
  }

  routes
}

// No orbit needs more than two rounds to close. After two, the room's copy isn't turned over. If
// it's turned at all, then going on round would take the starting wall all the way about the center
// of the turn, and a straight shot can't follow it. If it isn't, more rounds keep the same lines.
fn Route.may_be_period(self) -> Bool { @walls.size == @beat or @walls.size == 2 * @beat }

// Returns true if tracing reports the route's walls as the whole period of some orbit.
fn Room.has_period(self, route: Route, bits: Size) -> Bool fails UnfoldError {
  families = @families(route.walls, route.unfolding.placement, bits)
  families.flat_map(family => family.samples()).any(start => {
    orbit = @trace_without_bit_limit(start, route.walls.size)
    orbit.ending is :closed and orbit.walls() == route.walls
  })
}
