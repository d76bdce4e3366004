// Lists cycles at the sizes that have to take under ten seconds.

import bounces { Point, Room, outline }
import ./timing { timed }

fn main() {
  check([(0, 0), (14, 0), (5, 12)], 30, 7)
  check([(0, 0), (12, 0), (12, 6), (6, 6), (6, 12), (0, 12)], 12, 50)
}

fn check(corners: [(Int, Int)], hits: Size, count: Size) {
  room = Room(outline(corners.map(((x, y)) => Point(x, y))))
  cycles = timed("cycles of up to {hits} hits", 10s, () => room.cycles(hits))
  if cycles.size != count { panic("that's the wrong number of cycles") }
}
