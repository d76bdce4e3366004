import big { Integer }
import random
import ./room { Limits, Room }
import ./vector { Vector }
import ./tests/scenes { add_loose_wall, random_direction }
import ./tests/shapes { shot, wall }

const floor = wall(0, 0, 8, 0)
const ceiling = wall(8, 4, 0, 4)

// Returns 1, 0 or -1, for the side of the edge from `a` to `b` that a line is on, among all lines.
fn side_of_edge(a: Line, b: Line, line: Line) -> Int {
  minor(b, line, a).add(minor(line, a, b)).add(minor(a, b, line)).sign()
}

fn minor(a: Line, b: Line, c: Line) -> Integer { a.normal.cross(b.normal).mul(c.offset) }

// A polygon has the lines that are strictly on the inner side of all its edges.
fn Cell.has(self, line: Line) -> Bool {
  inner = side_of_edge(@extremes[0], @extremes[1], @extremes[2])
  for i, corner in @extremes {
    if side_of_edge(corner, @extremes[(i + 1) % @extremes.size], line) != inner { return false }
  }

  true
}

fn cells_with(start: Ray, all: [WallShots]) -> Int {
  line = Line(start.origin, start.direction.step)
  all.sum(shots => shots.cells.count(cell => cell.has(line)))
}

// Tries the shots from the floor that go 1 to the right for each 4 that they rise, a quarter apart.
// Those that start before x = 7 are aimed at the ceiling. Returns the x of each that's taken out,
// in quarters.
fn taken_out_by(other: Segment) -> List<Int> {
  through = WallShots.across(floor).through([floor, ceiling, other], 1)
  List
    .filled_by(27, i => i + 1)
    .filter(x => cells_with(shot(Point(x, 0, over: 4), 1, 4), through) == 0)
}

test "a wall between the gate and the target takes out the shots that touch it" {
  expect taken_out_by(wall(2, 1, 3, 2)) == [7, 8, 9, 10]
  expect taken_out_by(wall(2, 3, 6, 7)) == [5, 6, 7, 8]
  expect WallShots.across(floor).through([floor, ceiling, wall(-1, 1, 9, 2)], 1).is_empty()
}

test "a wall that's seen edge on, or only touches the gate or the target, takes out one shot" {
  edge_on = Segment { from: Point(9, 4, over: 4), to: Point(11, 12, over: 4) }
  expect taken_out_by(each(edge_on, wall(2, 0, 5, -1), wall(3, 4, 5, 5))) == [8]
}

test "a wall before the gate, in line with it or behind the target takes out none" {
  other = each(wall(2, -1, 3, -1), wall(8, 0, 9, 0), wall(2, 5, 3, 5))
  expect WallShots.across(floor).through([floor, ceiling, other], 1)
    == WallShots.across(floor).through([floor, ceiling], 1)
  expect taken_out_by(other).is_empty()
}

test "a single shot gets through unless it touches another wall" {
  single = WallShots.only(shot(Point(2, 0), 0, 1), each(floor, floor.reversed()))
  expect single.through([ceiling, wall(3, 1, 4, 1)], 0).map(next => next.cells) == [single.cells]
  expect single.through([ceiling, wall(2, 1, 4, 1)], 0).is_empty()
}

test "the shots across a wall reach each side of another that faces some part of it" {
  shots = WallShots.across(floor)
  expect shots.through([wall(4, 1, 4, 2)], 0).size == 2
  expect shots.through([wall(9, 1, 9, 2)], 0).size == 1
  expect shots.through([wall(4, -1, 4, -2)], 0).is_empty()
  expect shots.through([ceiling, wall(0, 2, 8, 2)], 0).is_empty()
}

fn line_from(x: Int, run: Int, rise: Int) -> Line { Line(Point(x, 0), Vector(run, rise)) }

test "a cut can take a corner off a polygon, run through one, or miss it" {
  // These are the shots that rise from the floor and lean to the right.
  leaning = Cell { extremes: [line_from(0, 0, 1), line_from(8, 0, 1), line_from(0, 1, 0)] }
  expect leaning.passing(Point(2, 2), :left)?.extremes
    == [line_from(2, 0, 1), line_from(8, 0, 1), line_from(0, 1, 0), line_from(0, 1, 1)]
  expect leaning.passing(Point(2, 0), :right)?.extremes
    == [line_from(0, 0, 1), line_from(2, 0, 1), line_from(0, 1, 0)]
  expect leaning.passing(Point(-1, 2), :left) == leaning
  expect leaning.passing(each(Point(-1, 2), Point(0, 2)), :right) is none
}

test "a shot is in one cell if the target is its next hit, and otherwise in none" (seed: u64) {
  var rng = random.new(seed)
  gate = wall(0, 1, 4, 1)
  var walls: List<Segment> = [gate]
  for _ in 0..5 { add_loose_wall(edit rng, edit walls) }

  room = Room(walls)
  reaching = List.filled_by(walls.size, target => WallShots.across(gate).through(walls, target))
  for x in 1..12 {
    start = Ray { origin: Point(x, 3, over: 3), direction: random_direction(edit rng, 3) }
    is_across = start.direction.y().sign() > 0 and not start.direction.x().is_zero()
    is_free = is_across and not room.is_corner(start.origin)
    hit = room.trace(start, Limits { bounces: 1 }).walls()
    for target, through in reaching {
      expect cells_with(start, through) == Int(is_free and hit == [target])
    }
  }
}
