// Finds the closed orbits in rooms of 10,000 posts, in which few shots or none get through.

import bounces { Direction, Family, Point, Ray, Room, Segment, outline }

const width = 30_000

fn main() {
  for place in [0, 5000, 10_000] {
    across = Segment { from: Point(0, 1), to: Point(width, 1) }
    if not timed_orbits(fence_with(across, place)).is_empty() { panic("no shot gets through") }

    gap = Segment { from: Point(2 * width - 1, 0, over: 2), to: Point(width, 0) }
    short = Segment { from: Point(0, 1), to: Point(2 * width - 1, 2, over: 2) }
    simplest = Ray { origin: Point(1_800_000_000, 0, over: 60_001), direction: Direction(0, 1) }
    [:band(band)] = timed_orbits(fence_with(short, place)) else panic("the gap has one band")
    if band.from != gap.from or band.to != gap.to or band.simplest() != simplest {
      panic("the band isn't the gap's")
    }
  }
}

// Returns the posts, with a long wall listed at that place among them.
fn fence_with(long: Segment, place: Size) -> List<Segment> {
  var walls =
    List.filled_by(10_000, k => Segment { from: Point(3 * k + 1, 2), to: Point(3 * k + 2, 2) })
  walls.insert(place, long)
  walls
}

fn timed_orbits(inside: [Segment]) -> List<Family> {
  room = Room(outline([Point(0, 0), Point(width, 0), Point(width, 3), Point(0, 3)]) + inside)
  began = Clock.monotonic()
  families = room.closed_orbits([2, 0])
  time = Clock.monotonic() - began
  Console.print("{families.size} bands among {room.walls.size} walls in {time}")
  if time >= 2s { panic("the search took two seconds") }
  families
}
