// Builds up paths of 200,000 hits in batches of ten, in each fast way that README.md shows.

import bounces { Direction, Limits, Orbit, Point, Ray, Room, outline }

const ten = Limits { bounces: 10 }
const all_hits = Limits { bounces: 200_000 }

fn main() {
  room = Room(outline([Point(0, 0), Point(4, 0), Point(4, 3), Point(0, 3)]))
  aims = [Direction(1_000_003, 1_700_021), Direction(1_700_021, 1_000_003)]
  starts = aims.map(direction => Ray { origin: Point(11, 7, over: 77), direction })
  check_one_ball(room, starts[0])
  check_several_balls(room, starts)
}

// Times `carry_on` in a variable against tracing in one go.
fn check_one_ball(room: Room, start: Ray) {
  // The best of three runs is compared, since the machine may be busy during one.
  var in_one_go = List<Duration>(), in_batches = List<Duration>()
  for _ in 0..3 {
    began = Clock.monotonic()
    whole = room.trace(start, all_hits)
    in_one_go.push(Clock.monotonic() - began)

    var orbit = room.trace(start, ten)
    in_batches.push(animate("one ball in a variable", () => { orbit = room.carry_on(orbit, ten) }))
    check([orbit], [whole])
  }

  in_one_go.sort()
  in_batches.sort()
  Console.print("200,000 hits took {in_batches[0]} in batches, and {in_one_go[0]} in one go")
  if in_batches[0] > in_one_go[0] * 2 { panic("the batches took more than twice as long") }
}

fn check_several_balls(room: Room, starts: [Ray]) {
  whole = starts.map(start => room.trace(start, all_hits))
  first = starts.map(start => room.trace(start, ten))

  var by_number = Map.of_pairs([(0, first[0]), (1, first[1])])
  _ = animate("two balls in a table", () => {
    for number in 0..2 { room.advance(edit by_number[number], ten) }
  })

  check(by_number.values(), whole)

  var in_turn = copy first
  _ = animate("two balls in a list", () => {
    for edit orbit in in_turn { room.advance(edit orbit, ten) }
  })

  check(in_turn, whole)

  var at_once = first
  _ = animate("two balls in parallel", () => {
    at_once.parallel_each((_, orbit) => room.advance(edit orbit, ten))
  })

  check(at_once, whole)
}

// Plays every frame after the first, and returns how long they took. This looks at the clock after
// each one, since frames that keep getting slower would take minutes to finish.
fn animate(name: Str, frame: fn()) -> Duration {
  began = Clock.monotonic()
  for _ in 0..19_999 {
    frame()
    if Clock.monotonic() - began >= 10s { panic("the frames took ten seconds") }
  }

  time = Clock.monotonic() - began
  Console.print("{name}: {time}")
  time
}

fn check(orbits: [Orbit], whole: [Orbit]) {
  if orbits != whole { panic("the batches don't add up to the whole paths") }
  if whole.any(orbit => orbit.hits.size != 200_000 or orbit.ending != :bounce_limit) {
    panic("each ball should still be going after 200,000 hits")
  }
}
