// A test may only take so many steps. On numbers this long, that's too few for a call whose time
// grows with the cube of their length.

import big { Integer }
import bounces { Direction, Limits, Point, Ray, Room, Segment }
import random
import ./shapes { whole }

const length = 64_000

data Step { x: Integer, y: Integer }

fn step(x: Int, y: Int) -> Step { Step { x: Integer.from_int(x), y: Integer.from_int(y) } }

fn Step.plus(self, other: Step, times: Int) -> Step {
  Step { x: @x.add(other.x.mul_int(times)), y: @y.add(other.y.mul_int(times)) }
}

fn Step.point(self) -> Point { Point.of(whole(@x), whole(@y)) }

// Narrows a quadrant at random, in a way that leaves no whole step between the two sides that's
// shorter than their sum.
fn sliver(edit rng: random.Rng, x: Int, y: Int) -> (Step, Step) {
  var low = step(x, y), high = step(-y, x)
  while high.x.magnitude.bit_length() < length {
    low = low.plus(high, 1 + rng.below(3))
    high = high.plus(low, 1 + rng.below(3))
  }

  (low, high)
}

test "a room in very long numbers can be made, aimed in, traced and unfolded in good time" {
  (seed, x, y) = each((1, 1, 0), (2, 0, 1), (3, -1, 0), (4, 0, -1))
  var rng = random.new(u64(seed))
  (low, high) = sliver(edit rng, x, y)
  room = Room([Segment { from: low.point(), to: high.point() }])
  bits = 8 * length

  ranges = room.aims(Point(0, 0), [0], bits)
  expect ranges.size == 1
  middle = low.plus(high, 1)
  direction = ranges[0].simplest()
  expect direction == Direction.of(middle.x, middle.y)

  orbit = room.trace(Ray { origin: Point(0, 0), direction }, Limits { bits })
  expect orbit.walls() == [0] and orbit.ending == :escaped
  expect room.unfold([0], bits) == [room.walls, room.walls]
}
