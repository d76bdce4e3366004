// Animates two balls for 200,000 hits each, in batches of ten, in each way that README.md shows.

import bounces { Direction, Limits, Orbit, Point, Ray, Room, outline }

const ten = Limits { bounces: 10 }

fn main() {
  room = Room(outline([Point(0, 0), Point(4, 0), Point(4, 3), Point(0, 3)]))
  aims = [Direction(1_000_003, 1_700_021), Direction(1_700_021, 1_000_003)]
  starts = aims.map(direction => Ray { origin: Point(11, 7, over: 77), direction })
  whole = starts.map(start => room.trace(start, Limits { bounces: 200_000 }))
  if whole.any(orbit => orbit.hits.size != 200_000 or orbit.ending != :bounce_limit) {
    panic("each ball should still be going after 200,000 hits")
  }

  first = starts.map(start => room.trace(start, ten))
  var by_number = Map.of_pairs([(0, first[0]), (1, first[1])])
  animate("in a table", () => {
    for number in 0..2 { room.advance(edit by_number[number], ten) }
  })

  check(by_number.values(), whole)

  var in_turn = copy first
  animate("in a list", () => {
    for edit orbit in in_turn { room.advance(edit orbit, ten) }
  })

  check(in_turn, whole)

  var at_once = first
  animate("in parallel", () => {
    at_once.parallel_each((_, orbit) => room.advance(edit orbit, ten))
  })

  check(at_once, whole)
}

fn animate(way: Str, frame: fn()) {
  began = Clock.monotonic()
  for _ in 0..19_999 {
    frame()
    if Clock.monotonic() - began >= 10s { panic("the frames took ten seconds") }
  }

  Console.print("two balls {way} took {Clock.monotonic() - began}")
}

fn check(orbits: [Orbit], whole: [Orbit]) {
  if orbits != whole { panic("the batches don't add up to the whole paths") }
}
