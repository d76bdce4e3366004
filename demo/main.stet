// A short tour of the package: a closed orbit, whole and in batches, a portal, and a bank shot.

import bounces { Direction, Limits, Point, Portal, Ray, Room, outline }

fn main() {
  // The walls are 0 at the bottom, 1 on the right, 2 at the top and 3 on the left.
  walls = outline([Point(0, 0), Point(4, 0), Point(4, 3), Point(0, 3)])
  room = Room(walls)
  start = Ray { origin: Point(1, 1), direction: Direction(2, 3) }

  orbit = room.trace(start)
  Console.print("{orbit.ending} after walls {orbit.walls()}")
  Console.print("the first hit is at {orbit.hits[0].point}")

  var path = room.trace(start, Limits { bounces: 2 })
  while path.ending == :bounce_limit {
    room.advance(edit path, Limits { bounces: 2 })
    Console.print("carried on to walls {path.walls()}, and {path.ending}")
  }

  tube = Room(walls, [Portal { first: 1, second: 3 }])
  Console.print("with the sides joined, the walls are {tube.trace(start).walls()}")

  for range in room.aims(start.origin, [1, 2, 3]) {
    Console.print("to hit walls 1, 2 and 3, aim {range}, such as {range.simplest()}")
  }

  Console.print("up to 4 hits, the room can play {room.cycles(4)}")
  for family in room.closed_orbits([1, 2, 3, 0]) {
    Console.print("walls 1, 2, 3 and 0 have {family}, such as {family.simplest()}")
  }
}
