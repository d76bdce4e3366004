// Runs paths up to each default limit, and aims along the whole of each.

import bounces { Direction, Ending, Point, Ray, Room, outline }

fn main() {
  check([Point(0, 0), Point(7, 1), Point(6, 5), Point(1, 4)], :bounce_limit)

  over = 1_000_000_007
  uneven = [
    (0, 0),
    (7_123_456_789, 987_654_321),
    (6_031_415_926, 5_271_828_182),
    (1_141_421_356, 4_017_320_508),
  ]
  check(uneven.map(((x, y)) => Point(x, y, over)), :fraction_limit)
}

fn check(corners: [Point], ending: Ending) {
  room = Room(outline(corners))
  start = Ray { origin: Point(3, 2), direction: Direction(5, 2) }
  orbit = room.trace(start)
  if orbit.ending != ending { panic("the path didn't end at the limit that was expected") }

  // The room's copies can need more bits than the path does.
  ranges = room.aims(start.origin, orbit.walls(), bits: 20_000)
  if ranges.size != 1 or ranges[0].simplest() != start.direction {
    panic("aiming at the path's own walls didn't find its shot")
  }

  Console.print("{orbit.ending} after {orbit.hits.size} hits")
}
