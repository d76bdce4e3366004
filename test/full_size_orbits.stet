// Lists cycles at the sizes that have to take under ten seconds, and finds the orbits of a long
// cycle and of a crowded room.

import bounces { Direction, Point, Ray, Room, Segment, outline }

fn main() {
  check_cycles(polygon([(0, 0), (14, 0), (5, 12)]), 30, 7)
  check_cycles(polygon([(0, 0), (12, 0), (12, 6), (6, 6), (6, 12), (0, 12)]), 12, 50)

  square = Room(polygon([(0, 0), (1, 0), (1, 1), (0, 1)]))
  orbit = square.trace(Ray { origin: Point(1, 0, over: 10_007), direction: Direction(2499, 2501) })
  if orbit.ending != :closed or orbit.hits.size != 10_000 {
    panic("this should close just in time")
  }

  if square.closed_orbits(orbit.walls()).size != 1 { panic("a square's cycle has one band") }

  posts = List.filled_by(500, i => Segment { from: Point(2 * i + 1, 1), to: Point(2 * i + 2, 1) })
  fenced = Room(polygon([(0, 0), (1001, 0), (1001, 2), (0, 2)]) + posts)
  if fenced.closed_orbits([2, 0]).size != 501 { panic("each gap in the fence has a band") }
}

fn polygon(corners: [(Int, Int)]) -> List<Segment> { outline(corners.map(((x, y)) => Point(x, y))) }

fn check_cycles(walls: [Segment], hits: Size, count: Size) {
  began = Clock.monotonic()
  cycles = Room(walls).cycles(hits)
  time = Clock.monotonic() - began
  if cycles.size != count or time > 10s { panic("the list is wrong, or took too long") }
  Console.print("{count} cycles of up to {hits} hits in {time}")
}
