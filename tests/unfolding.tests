import bounces { Direction, Limits, Portal, Room }
import random
import ./scenes { random_scene }
import ./shapes { polygon, square, wall }

expect Room(square(1)).unfold([]) == [square(1)]
expect Room(square(1)).unfold([1, 4]) fails :no_such_wall(4)
expect Room(square(1)).unfold([-1]) fails :no_such_wall(-1)

test "each copy is the mirror image of the one before" {
  copies = Room(square(1)).unfold([1, 2])
  expect copies[1] == polygon([(2, 0), (1, 0), (1, 1), (2, 1)])
  expect copies[2] == polygon([(2, 2), (1, 2), (1, 1), (2, 1)])
}

test "behind a portal is a copy whose exit fits that wall" {
  funnel = Room([wall(4, -2, 4, 2), wall(0, 1, 0, -1)], [Portal { first: 0, second: 1 }])
  expect funnel.unfold([0])[1] == [wall(12, -4, 12, 4), wall(4, 2, 4, -2)]
}

test "unfolding fails at the first copy that outgrows the limit" {
  // The copies reach x = 4, 8, 12 and 16.
  expect Room(square(4)).unfold([1, 3], bits: 4) succeeds
  expect Room(square(4)).unfold([1, 3, 1, 3], bits: 4) fails :fraction_limit(3)
}

test "a traced path unfolds into a straight line through its walls" (seed: u64) {
  var rng = random.new(seed)
  scene = random_scene(edit rng)
  sequence = scene.room.trace(scene.start, Limits { bounces: 10 }).walls()
  copies = scene.room.unfold(sequence)

  // On its own, each wall's image is hit by the first shot, and not at an end.
  for step, index in sequence {
    alone = Room([copies[step][index]]).trace(scene.start)
    expect alone.walls() == [0]
  }
}
