import ./vector { Vector }
import ./tests/shapes { wall }

fn upright(x: Int) -> Line { Line(Point(x, 0), Vector(0, 1)) }

const floor = wall(0, 0, 8, 0)
const ceiling = wall(8, 4, 0, 4)

// Returns the cells of the upright shots from the floor that get to the ceiling.
fn rising_past(other: Segment) -> List<Cell> {
  rising = Bundle { gate: floor.line(), cells: [between(0, 8)] }
  rising.through([floor, ceiling, other], 1).flat_map(bundle => bundle.cells)
}

fn between(from: Int, to: Int) -> Cell { Cell { extremes: [upright(from), upright(to)] } }

test "a wall between the gate and the target takes out the shots that touch it" {
  expect rising_past(wall(2, 1, 3, 2)) == [between(3, 8), between(0, 2)]
  expect rising_past(wall(2, 3, 6, 7)) == [between(3, 8), between(0, 2)]
  expect rising_past(wall(-1, 1, 9, 2)).is_empty()
}

test "a wall that's seen edge on, or only touches the gate or the target, takes out one shot" {
  other = each(wall(2, 1, 2, 3), wall(2, 0, 5, -1), wall(2, 4, 5, 5))
  expect rising_past(other) == [between(2, 8), between(0, 2)]
}

test "a wall before the gate, in line with it or behind the target takes out none" {
  other = each(wall(2, -1, 3, -1), wall(8, 0, 9, 0), wall(2, 5, 3, 5))
  expect rising_past(other) == [between(0, 8)]
}

test "a single shot gets through unless it touches another wall" {
  shot = Bundle { gate: floor.line(), cells: [Cell { extremes: [upright(2)] }] }
  expect shot.through([ceiling, wall(3, 1, 4, 1)], 0).map(bundle => bundle.cells) == [shot.cells]
  expect shot.through([ceiling, wall(2, 1, 4, 1)], 0).is_empty()
}

test "the shots across a wall reach each side of another that faces some part of it" {
  shots = Bundle.across(floor)
  expect shots.through([wall(4, 1, 4, 2)], 0).size == 2
  expect shots.through([wall(9, 1, 9, 2)], 0).size == 1
  expect shots.through([wall(4, -1, 4, -2)], 0).is_empty()
  expect shots.through([ceiling, wall(0, 2, 8, 2)], 0).is_empty()
}
