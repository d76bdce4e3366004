// Traces a ball in a box until its orbit closes.

import bounces { Direction, Point, Ray, Room, outline }

fn main() {
  // The walls are 0 at the bottom, 1 on the right, 2 at the top and 3 on the left.
  room = Room(outline([Point(0, 0), Point(4, 0), Point(4, 3), Point(0, 3)]))
  orbit = room.trace(Ray { origin: Point(1, 1), direction: Direction(2, 3) })
  Console.print("{orbit.ending} after walls {orbit.walls()}")
  Console.print("the first hit is at {orbit.hits[0].point}")
}
