import bounces { Fraction, Hit, Limits, Point, Portal, Ray, Room, Segment }
import random
import ./scenes { random_direction }
import ./shapes { polygon, shot, square, tube, wall }

fn pair(first: Int, second: Int) -> Portal { Portal { first, second } }

expect Room(square(1), [pair(0, 4)]) fails :no_such_wall(4)
expect Room(square(1), [pair(-1, 0)]) fails :no_such_wall(-1)
expect Room(square(1), [pair(2, 2)]) fails :paired_twice(2)
expect Room(square(1), [pair(0, 1), pair(2, 1)]) fails :paired_twice(1)

test "a square with its opposite sides paired wraps around" {
  torus = Room(square(4), [pair(0, 2), pair(1, 3)])
  orbit = torus.trace(shot(Point(2, 2), 2, 1))
  expect orbit.ending == :closed and orbit.walls() == [1, 2, 1]
  expect orbit.legs() == [wall(2, 2, 4, 3), wall(0, 3, 2, 4), wall(2, 0, 4, 1), wall(0, 1, 2, 2)]
}

test "a flipped portal turns the ball over" {
  strip = Room(square(4), [Portal { first: 1, second: 3, is_flipped: true }])
  expect strip.trace(shot(Point(2, 2), 2, 1)).hits[0].leaving == shot(Point(0, 1), 2, -1)
  expect strip.trace(shot(Point(2, 1), 1, 0)).walls() == [1, 1]
}

test "a portal keeps the ball's angle and its share of the wall, from either side and either end" {
  room = Room([wall(0, 0, 4, 0), wall(10, 0, 10, 8)], [pair(0, 1)])
  expect room.trace(shot(Point(-1, 1), 2, -1)).hits
    == [Hit { wall: 0, point: Point(1, 0), leaving: shot(Point(10, 6), -1, -2) }]
  expect room.trace(shot(Point(-1, -1), 2, 1)).last_ray() == shot(Point(10, 6), 1, -2)
  expect room.trace(shot(Point(9, 4), 1, 2)).last_ray() == shot(Point(1, 0), -2, 1)
}

test "a ball that comes out of a portal at a corner ends there" {
  room = Room(square(4) + [wall(0, 1, 1, 2)], [pair(1, 3)])
  orbit = room.trace(shot(Point(3, 1), 1, 0))
  expect orbit.walls() == [1] and orbit.ending == :corner(Point(0, 1))
  expect orbit.legs() == [wall(3, 1, 4, 1)]
}

test "a hit on a portal has to be within the limits, even if the ball comes out at a corner" {
  room = tube([wall(0, 1, 1, 2)])
  start = shot(Point(2, 1), 1, 0)
  within = room.trace(start, Limits { bits: 3 })
  expect within.walls() == [1] and within.ending == :corner(Point(0, 1))

  outgrown = room.trace(start, Limits { bits: 2 })
  expect outgrown.hits.is_empty() and outgrown.ending == :fraction_limit
  expect room.trace(start, Limits { bounces: 0, bits: 2 }).ending == :bounce_limit
}

test "a ball that starts on a portal doesn't go through it" {
  outward = tube().trace(shot(Point(4, 1), 1, 0))
  expect outward.hits.is_empty() and outward.ending == :escaped

  inward = tube().trace(shot(Point(4, 1), -1, 0))
  expect inward.hits == [Hit { wall: 3, point: Point(0, 1), leaving: shot(Point(4, 1), -1, 0) }]
  expect inward.ending == :closed
}

test "a path that only creeps toward a cycle is never called closed" {
  // Each pass halves the ball's distance from the x axis. Hit n is at (2^(n + 1), 1) over
  // 2^(n - 1), which takes n + 2 bits.
  funnel = Room([wall(4, -2, 4, 2), wall(0, 1, 0, -1)], [pair(0, 1)])
  orbit = funnel.trace(shot(Point(1, 1), 1, 0), Limits { bits: 300 })
  expect orbit.ending == :fraction_limit and orbit.hits.size == 298
  expect funnel.trace(shot(Point(1, 0), 1, 0)).ending == :closed
}

fn island() -> List<Segment> { polygon([(4, 4), (8, 4), (8, 8), (4, 8)]) }

fn reversed(walls: [Segment]) -> List<Segment> { walls.map(each => each.reversed()) }

// Returns true if the middle of the leg is inside the square whose coordinates are in that range.
fn is_within(leg: Segment, low: Int, high: Int) -> Bool {
  [leg.from.x().add(leg.to.x()), leg.from.y().add(leg.to.y())].all(
    twice => twice.compare(Fraction(2 * low)) > 0 and twice.compare(Fraction(2 * high)) < 0
  )
}

test "no portal lets the ball out, if every wall has the floor on the same side" (seed: u64) {
  var rng = random.new(seed)
  walls = each(square(12) + reversed(island()), reversed(square(12)) + island())
  var order = List.filled_by(walls.size, index => index)
  rng.shuffle(edit order)
  portals = List.filled_by(1 + rng.below(4), i => Portal {
    first: order[2 * i],
    second: order[2 * i + 1],
    is_flipped: rng.below(2) == 0,
  })

  start = Ray { origin: Point(7, 11, over: 5), direction: random_direction(edit rng, 9) }
  orbit = Room(walls, portals).trace(start, Limits { bounces: 30 })
  expect orbit.ending is not :escaped
  expect orbit.legs().all(leg => is_within(leg, 0, 12) and not is_within(leg, 4, 8))
}

test "a portal to a wall that runs the other way puts the ball behind that wall" {
  start = shot(Point(10, 6), 1, 0)
  onto_island = Room(square(12) + island(), [pair(1, 5)]).trace(start)
  expect onto_island.hits[0].leaving == shot(Point(8, 6), -1, 0)
  expect onto_island.ending == :escaped

  both_upward = Room(square(12)[..3] + [wall(0, 0, 0, 12)], [pair(1, 3)]).trace(start)
  expect both_upward.last_ray() == shot(Point(0, 6), -1, 0) and both_upward.ending == :escaped
}
