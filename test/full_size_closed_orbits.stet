// Finds the closed orbits of a long cycle, and of rooms that have up to 10,000 posts.

import bounces { Direction, Family, Point, Portal, Ray, Room, Segment, outline }
import random
import ./timing { timed }

fn main() {
  check_long_cycle()
  check_open_fence()
  for place in [0, 5000, 10_000] { check_blocked_fence(place) }
  for layout in layouts() { check_orders(layout) }
}

fn check_long_cycle() {
  square = Room(box(1, 1))
  orbit = square.trace(Ray { origin: Point(1, 0, over: 10_007), direction: Direction(2499, 2501) })
  if orbit.ending != :closed or orbit.hits.size != 10_000 {
    panic("this should close just in time")
  }

  if square.closed_orbits(orbit.walls()).size != 1 { panic("a square's cycle has one band") }
}

fn check_open_fence() {
  room = Room(box(1001, 2) + posts(500, 0, 1, spacing: 2))
  if room.closed_orbits([2, 0]).size != 501 { panic("each gap in the fence has a band") }
}

// A long wall, which is listed at that place among the posts, lets few shots through or none.
fn check_blocked_fence(place: Size) {
  shut = fence_with(level(0, 30_000, 1), place)
  if not search("a shut fence", shut, [2, 0]).is_empty() { panic("no shot gets through") }

  ajar = fence_with(Segment { from: Point(0, 1), to: Point(59_999, 2, over: 2) }, place)
  [:band(band)] = search("a fence with a gap", ajar, [2, 0]) else panic("the gap has one band")
  gap = Segment { from: Point(59_999, 0, over: 2), to: Point(30_000, 0) }
  simplest = Ray { origin: Point(1_800_000_000, 0, over: 60_001), direction: Direction(0, 1) }
  if band.from != gap.from or band.to != gap.to or band.simplest() != simplest {
    panic("the band isn't the gap's")
  }
}

fn fence_with(long: Segment, place: Size) -> Room {
  var inside = posts(10_000, 0, 2)
  inside.insert(place, long)
  Room(box(30_000, 3) + inside)
}

const layout_width = 32_000

// The outer walls keep their numbers, and those inside are listed in several orders.
data Layout {
  name: Text,
  outer: List<Segment> = box(layout_width, 3),
  inside: List<Segment>,
  portals: List<Portal> = [],
  cycle: List<Int> = [2, 0],
  bands: Size,
}

fn layouts() -> List<Layout> {
  // These stand in the gaps between 5,000 posts, but for one in the middle.
  var staggered = List.filled_by(4999, k => level(3 * k + 2, 3 * k + 4, 1))
  staggered.remove_range(2500, 2501)

  narrowing = outline([Point(0, 0), Point(layout_width, 0), Point(24_000, 4), Point(8000, 4)])
  funnel = Layout {
    name: "shots that close in",
    outer: narrowing,
    inside: posts(5000, 9000, 2) + [level(0, 29_000, 1)],
    portals: [Portal { first: 0, second: 2 }],
    cycle: [2],
    bands: 1,
  }

  [
    Layout { name: "two fences", inside: posts(5000, 0, 2) + staggered, bands: 3 },
    Layout {
      name: "posts that are seen edge on",
      inside: List.filled_by(10_000, k => Segment { from: Point(k + 1, 1), to: Point(k + 1, 2) })
        + [level(0, 20_000, 2)],
      bands: 1,
    },
    Layout {
      name: "a long wall that's only met after a portal",
      outer: box(layout_width, 3) + box(layout_width, 3, floor: 10),
      inside: posts(5000, 0, 2) + posts(5000, 0, 12) + [level(1, layout_width, 11)],
      portals: [Portal { first: 2, second: 4 }, Portal { first: 6, second: 0 }],
      cycle: [2, 6],
      bands: 1,
    },
    copy funnel,
    Layout { ..funnel, name: "shots that fan out", cycle: [0] },
  ]
}

// A cycle with few bands is quick to find, however many pieces the walls cut its shots into on the
// way, and in whatever order they're listed.
fn check_orders(layout: Layout) {
  var shuffled = copy layout.inside, rng = random.new(1)
  rng.shuffle(edit shuffled)
  for inside in [layout.inside, layout.inside.reversed(), shuffled] {
    families = search(layout.name, Room(copy layout.outer + inside, layout.portals), layout.cycle)
    if families.size != layout.bands { panic("that's the wrong number of bands") }
  }
}

fn search(name: Str, room: Room, cycle: [Int]) -> List<Family> {
  timed(name, 2s, () => room.closed_orbits(cycle))
}

fn box(width: Int, height: Int, floor: Int = 0) -> List<Segment> {
  top = floor + height
  outline([Point(0, floor), Point(width, floor), Point(width, top), Point(0, top)])
}

// Returns a level row of posts, each 1 long, of which the first is 1 to the right of (x, y).
fn posts(count: Size, x: Int, y: Int, spacing: Int = 3) -> List<Segment> {
  List.filled_by(count, k => level(x + spacing * k + 1, x + spacing * k + 2, y))
}

fn level(from: Int, to: Int, y: Int) -> Segment {
  Segment { from: Point(from, y), to: Point(to, y) }
}
