// Finds a bank shot, and the orbits that close, in a box.

import bounces { Point, Room, outline }

fn main() {
  room = Room(outline([Point(0, 0), Point(4, 0), Point(4, 3), Point(0, 3)]))
  for range in room.aims(Point(1, 1), [1, 2, 3]) {
    Console.print("aim {range}, such as {range.simplest()}")
  }

  Console.print("the cycles are {room.cycles(4)}")
  for family in room.closed_orbits([1, 2, 3, 0]) {
    Console.print("{family}, such as {family.simplest()}")
  }
}
