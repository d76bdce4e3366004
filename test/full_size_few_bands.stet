// A cycle with few bands is quick to find, however many pieces the walls cut its shots into on the
// way, and in whatever order they're listed.

import bounces { Point, Portal, Room, Segment, outline }
import random

const width = 32_000

// The outer walls keep their numbers, and those inside are listed in several orders.
data Layout {
  name: Text,
  outer: List<Segment> = box(0),
  inside: List<Segment>,
  portals: List<Portal> = [],
  cycle: List<Int> = [2, 0],
  bands: Size,
}

fn main() {
  for layout in layouts() {
    var shuffled = copy layout.inside, rng = random.new(1)
    rng.shuffle(edit shuffled)
    for inside in [layout.inside, layout.inside.reversed(), shuffled] { check(layout, inside) }
  }
}

fn layouts() -> List<Layout> {
  // These stand in the gaps between 5,000 posts, but for one in the middle.
  var staggered = List.filled_by(4999, k => level(3 * k + 2, 3 * k + 4, 1))
  staggered.remove_range(2500, 2501)

  narrowing = outline([Point(0, 0), Point(width, 0), Point(24_000, 4), Point(8000, 4)])
  funnel = Layout {
    name: "shots that close in",
    outer: narrowing,
    inside: posts(5000, 9000, 2) + [level(0, 29_000, 1)],
    portals: [Portal { first: 0, second: 2 }],
    cycle: [2],
    bands: 1,
  }

  [
    Layout { name: "two fences", inside: posts(5000, 0, 2) + staggered, bands: 3 },
    Layout {
      name: "posts that are seen edge on",
      inside: List.filled_by(10_000, k => Segment { from: Point(k + 1, 1), to: Point(k + 1, 2) })
        + [level(0, 20_000, 2)],
      bands: 1,
    },
    Layout {
      name: "a long wall that's only met after a portal",
      outer: box(0) + box(10),
      inside: posts(5000, 0, 2) + posts(5000, 0, 12) + [level(1, width, 11)],
      portals: [Portal { first: 2, second: 4 }, Portal { first: 6, second: 0 }],
      cycle: [2, 6],
      bands: 1,
    },
    copy funnel,
    Layout { ..funnel, name: "shots that fan out", cycle: [0] },
  ]
}

fn check(layout: Layout, inside: [Segment]) {
  room = Room(layout.outer + inside, layout.portals)
  began = Clock.monotonic()
  families = room.closed_orbits(layout.cycle)
  time = Clock.monotonic() - began
  Console.print("{layout.name}: {families.size} bands in {time}")
  if families.size != layout.bands { panic("that's the wrong number of bands") }
  if time >= 2s { panic("the search took two seconds") }
}

fn box(floor: Int) -> List<Segment> {
  outline([Point(0, floor), Point(width, floor), Point(width, floor + 3), Point(0, floor + 3)])
}

fn posts(count: Size, x: Int, y: Int) -> List<Segment> {
  List.filled_by(count, k => level(x + 3 * k + 1, x + 3 * k + 2, y))
}

fn level(from: Int, to: Int, y: Int) -> Segment {
  Segment { from: Point(from, y), to: Point(to, y) }
}
