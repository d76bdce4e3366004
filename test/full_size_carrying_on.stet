// Builds up a path of 200,000 hits in batches of ten, and times that against tracing it in one go.

import bounces { Direction, Limits, Point, Ray, Room, outline }

fn main() {
  room = Room(outline([Point(0, 0), Point(4, 0), Point(4, 3), Point(0, 3)]))
  start = Ray { origin: Point(11, 7, over: 77), direction: Direction(1_000_003, 1_700_021) }

  // The best of three runs is compared, since the machine may be busy during one.
  var in_one_go = List<Duration>(), in_batches = List<Duration>()
  for _ in 0..3 {
    began = Clock.monotonic()
    whole = room.trace(start, Limits { bounces: 200_000 })
    traced = Clock.monotonic()
    in_one_go.push(traced - began)

    var orbit = room.trace(start, Limits { bounces: 10 })
    for _ in 0..19_999 {
      orbit = room.carry_on(orbit, Limits { bounces: 10 })
      if Clock.monotonic() - traced >= 10s { panic("the batches took ten seconds") }
    }

    in_batches.push(Clock.monotonic() - traced)
    if orbit.hits.size != 200_000 or orbit.ending != :bounce_limit or orbit != whole {
      panic("the batches don't add up to the whole path")
    }
  }

  in_one_go.sort()
  in_batches.sort()
  Console.print("200,000 hits took {in_batches[0]} in batches, and {in_one_go[0]} in one go")
  if in_batches[0] > in_one_go[0] * 2 { panic("the batches took more than twice as long") }
}
