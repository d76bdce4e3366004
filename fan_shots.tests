import ./ray { Ray }
import ./tests/shapes { wall }

const floor = wall(0, 0, 8, 0)
const ceiling = wall(8, 4, 0, 4)

// The shots from the floor's ends lean toward each other by `lean`, for each 2 that they rise.
fn rising(lean: Int) -> FanShots {
  from = Ray { origin: floor.from, direction: Direction(lean, 2) }
  to = Ray { origin: floor.to, direction: Direction(-lean, 2) }
  FanShots(Fan.between(from, to), floor)
}

// Returns the stretches of the floor whose shots get to the first of the walls.
fn reaching(shots: FanShots, walls: [Segment]) -> List<Segment> {
  shots.through(walls, 0)?.stretches(floor) else []
}

test "a wall between the gate and the target takes out the shots that touch it" {
  other = each(wall(2, 1, 3, 2), wall(3, 2, 2, 1), wall(2, 3, 6, 7))
  expect reaching(rising(0), [ceiling, floor, other]) == [wall(0, 0, 2, 0), wall(3, 0, 8, 0)]
  expect reaching(rising(0), [ceiling, other, wall(-1, 1, 9, 2)]).is_empty()
}

test "a wall that's seen edge on, or only touches the gate or the target, takes out one shot" {
  other = each(wall(2, 1, 2, 3), wall(2, 0, 5, -1), wall(2, 4, 5, 5))
  expect reaching(rising(0), [ceiling, other]) == [wall(0, 0, 2, 0), wall(2, 0, 8, 0)]
}

test "a wall before the gate, in line with it, behind the target or to one side takes out none" {
  other = each(wall(2, -1, 3, -1), wall(8, 0, 9, 0), wall(2, 5, 3, 5), wall(8, 1, 9, 1))
  expect reaching(rising(0), [ceiling, other]) == [floor]
}

test "walls that overlap, as the shots see them, take out one stretch" {
  walls = [ceiling, wall(4, 1, 6, 1), wall(1, 2, 4, 2), wall(2, 3, 3, 3)]
  expect reaching(rising(0), walls) == [wall(0, 0, 1, 0), wall(6, 0, 8, 0)]
}

test "shots that close in on (4, 8) hit a wall before it, but not at it or past it" {
  expect reaching(rising(1), [wall(0, 7, 8, 7)]) == [floor]
  expect reaching(rising(1), [wall(5, 4, 4, 16)]) == [wall(6, 0, 8, 0)]
  missed = each(wall(0, 8, 8, 8), wall(4, 2, 4, 8), wall(3, 4, 5, 12), wall(0, 9, 8, 9))
  expect reaching(rising(1), [missed]).is_empty()
}
