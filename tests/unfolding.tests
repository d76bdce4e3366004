import bounces { Direction, Limits, Portal, Room, Segment }
import random
import ./model { model_copy }
import ./scenes { random_scene }
import ./shapes { polygon, square, wall }

expect Room(square(1)).unfold([]) == [square(1)]
expect Room(square(1)).unfold([1, 4]) fails :no_such_wall(4)
expect Room(square(1)).unfold([-1]) fails :no_such_wall(-1)

test "each copy is the mirror image of the one before" {
  copies = Room(square(1)).unfold([1, 2])
  expect copies[1] == polygon([(2, 0), (1, 0), (1, 1), (2, 1)])
  expect copies[2] == polygon([(2, 2), (1, 2), (1, 1), (2, 1)])
}

test "behind a portal is a copy whose exit fits that wall" {
  funnel = Room([wall(4, -2, 4, 2), wall(0, 1, 0, -1)], [Portal { first: 0, second: 1 }])
  expect funnel.unfold([0])[1] == [wall(12, -4, 12, 4), wall(4, 2, 4, -2)]
}

test "unfolding fails at the first copy that outgrows the limit" {
  // The copies reach x = 4, 8, 12 and 16.
  expect Room(square(4)).unfold([1, 3], bits: 4) succeeds
  expect Room(square(4)).unfold([1, 3, 1, 3], bits: 4) fails :fraction_limit(3)
}

test "every wall of every copy is where the model lays it, even if no shot gets there" (seed: u64) {
  var rng = random.new(seed)
  scene = random_scene(edit rng)
  if scene.room.walls.is_empty() { return }
  sequence = List.filled_by(rng.below(20), _ => rng.below(scene.room.walls.size))

  var expected: List<List<Segment>> = [scene.room.walls]
  for step, index in sequence {
    expected.push(model_copy(expected[step], scene.portals, index))
  }

  expect scene.room.unfold(sequence) == expected
}

test "a traced path unfolds into a straight line through its walls, in order" (seed: u64) {
  var rng = random.new(seed)
  scene = random_scene(edit rng)
  sequence = scene.room.trace(scene.start, Limits { bounces: 40 }).walls()
  copies = scene.room.unfold(sequence)

  var line = copy scene.start
  for step, index in sequence {
    // On its own, each wall's image is hit by the first shot, and not at an end.
    alone = Room([copies[step][index]]).trace(scene.start)
    expect alone.walls() == [0]

    // From where the line entered this copy, that's the first of all the copy's walls.
    next = Room(copies[step]).trace(line, Limits { bounces: 1 })
    expect next.walls() == [index] and next.hits[0].point == alone.hits[0].point
    line.origin = next.hits[0].point
  }
}

// A call that always gave up would meet the claims, so this pins down when it does.
test "unfolding and aiming give up at just the first copy that's over the limit" (seed: u64) {
  var rng = random.new(seed)
  scene = random_scene(edit rng)
  sequence = scene.room.trace(scene.start, Limits { bounces: 20 }).walls()
  if sequence.is_empty() { return }
  copies = scene.room.unfold(sequence)
  sizes =
    copies.map(walls => walls.flat_map(each => [each.from.bits(), each.to.bits()]).max() else 0)
  bits = max(sizes[rng.below(sizes.size)] - rng.below(2), 0)
  first_over = sizes.find_where(size => size > bits)

  if first_over is some(count) {
    expect scene.room.unfold(sequence, bits) fails :fraction_limit(crossed) and crossed == count
  } else {
    expect scene.room.unfold(sequence, bits) == copies
  }

  // Aiming doesn't need the copy behind the last wall.
  origin = scene.start.origin
  if first_over is some(count) and count < sequence.size {
    expect scene.room.aims(origin, sequence, bits) fails :fraction_limit(crossed)
      and crossed == count
  } else {
    expect scene.room.aims(origin, sequence, bits) == scene.room.aims(origin, sequence)
  }
}
