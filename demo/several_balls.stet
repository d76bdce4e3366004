// Animates several balls, so that each frame takes time for its new hits alone.

import bounces { Direction, Limits, Point, Ray, Room, outline }

fn main() {
  room = Room(outline([Point(0, 0), Point(4, 0), Point(4, 3), Point(0, 3)]))
  aims = [Direction(1_000_003, 1_700_021), Direction(1_700_021, 1_000_003)]
  starts = aims.map(direction => Ray { origin: Point(11, 7, over: 77), direction })
  ten = Limits { bounces: 10 }

  var paths = starts.map(start => room.trace(start, ten))
  var by_number = Map.of_pairs([(1, paths[0]), (2, paths[1])])
  for _ in 0..1000 {
    // In a table, by number.
    for number in 1..=2 { room.advance(edit by_number[number], ten) }

    // In a list, in turn.
    for edit path in paths { room.advance(edit path, ten) }

    // In a list, in parallel.
    paths.parallel_each((_, path) => room.advance(edit path, ten))
  }

  Console.print("{by_number[1].hits.size} hits in the table, and {paths[0].hits.size} in the list")
}
