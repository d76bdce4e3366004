import bounces { Point, Room, Segment }
import random
import ./model { model_overlap }
import ./shapes { polygon, square, wall }

expect square(2) == [wall(0, 0, 2, 0), wall(2, 0, 2, 2), wall(2, 2, 0, 2), wall(0, 2, 0, 0)]
expect Room([]) succeeds
expect Room(polygon([(0, 0), (1, 0), (1, 0), (0, 1)])) fails :zero_length(1)

test "walls that lie on top of each other are refused" {
  other = each(wall(0, 1, 4, 3), wall(4, 3, 0, 1), wall(2, 2, 6, 4), wall(6, 4, -2, 0))
  expect Room([wall(0, 1, 4, 3), wall(9, 9, 9, 8), other]) fails :overlap(0, 2)
}

test "level walls overlap whichever way they run" {
  inner = Segment { from: Point(2, 3, over: 3), to: Point(1, 3, over: 3) }
  expect Room([wall(0, 1, 1, 1), inner]) fails :overlap(0, 1)
}

test "walls may touch, cross or continue each other" {
  other = each(wall(4, 0, 6, 0), wall(5, 0, 6, 0), wall(2, 0, 2, 2), wall(2, -2, 2, 2))
  expect Room([wall(0, 0, 4, 0), other]) succeeds
}

// Returns a wall on one of five lines, so that several often share one.
fn wall_on_few_lines(edit rng: random.Rng) -> Segment {
  (x, y, dx, dy) =
    [(0, 0, 1, 0), (0, 1, 1, 0), (1, 0, 0, 1), (0, 1, 2, 1), (0, 1, 1, -3)][rng.below(5)]
  over = 1 + rng.below(3)
  from = rng.below(12) - 6
  to = from + [-5, -2, -1, 1, 2, 5][rng.below(6)]
  Segment {
    from: Point(x * over + from * dx, y * over + from * dy, over),
    to: Point(x * over + to * dx, y * over + to * dy, over),
  }
}

test "a room is refused exactly if two of its walls overlap, and the error names such a pair" {
  var rng = random.new(4), refused = 0
  for _ in 0..1000 {
    walls = List.filled_by(2 + rng.below(9), _ => wall_on_few_lines(edit rng))
    _ = Room(walls) catch problem {
      expect problem is :overlap(i, j) and i < j and model_overlap(walls[i], walls[j])
      refused += 1
      continue
    }

    for j, later in walls {
      expect not walls[..j].any(earlier => model_overlap(earlier, later))
    }
  }

  expect 300 <= refused <= 700
}

test "one overlap is found wherever it is among many walls" (seed: u64) {
  var rng = random.new(seed)
  var walls = List.filled_by(90, i => wall(i / 3, i % 3 * (i / 3), i / 3 + 1, i % 3 * (i / 3 + 1)))
  rng.shuffle(edit walls)
  expect Room(walls) succeeds

  covered = rng.below(walls.size)
  expect Room(walls + [walls[covered].reversed()]) fails :overlap(i, j) and (i, j) == (covered, 90)
}

test "a corner is a wall's end, or a point on two walls" {
  room = Room([wall(0, 0, 4, 0), wall(1, -1, 2, 1)])
  expect room.is_corner(Point(4, 0))
  expect room.is_corner(Point(3, 0, over: 2))
  expect not room.is_corner(Point(3, 0))
  expect not room.is_corner(Point(5, 0))
}

expect "{bounces.RoomError.overlap(0, 2)}" == "walls 0 and 2 lie on top of each other"
