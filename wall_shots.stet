// The straight shots from a wall that have got through a series of unfolded walls.
//
// `cycles` uses these to find which sequences of walls can be hit at all. Such a shot may start at
// any point of the wall and go any way, so the shots aren't in a row, as those of PointShots and
// FanShots are. `closed_orbits` also uses these for a lone orbit, since one shot isn't a range.

import ./fraction { common_factor, divide_exactly }
import ./line { Line }
import ./point { Point }
import ./ray { Ray }
import ./segment { Segment }

// A convex set of lines, which has every sum of positive multiples of all its extremes. That's just
// one line, or the inside of a polygon of lines, whose corners are the extremes in order around it.
// A cut that leaves any of a polygon's inside leaves a polygon, so no cell has two extremes.
data Cell { extremes: List<Line> } where extremes.size != 2

// `gate` is the line of the last wall that the shots went through, from its right to its left. The
// cells don't overlap.
internal type WallShots { gate: Line, cells: List<Cell> }

// Returns the shots that cross a wall from its right to its left, apart from those at a right angle
// to it. Whatever walls one of those goes on to hit, so do the shots that are close enough to it.
internal fn WallShots.across(wall: Segment) -> WallShots {
  at_ends = [wall.from, wall.to].map(end => Line(end, wall.step().left()))
  cells = [wall, wall.reversed()].map(along => Cell { extremes: at_ends + [along.line()] })
  WallShots { gate: wall.line(), cells }
}

// Returns just one shot, as it leaves a wall.
internal fn WallShots.only(shot: Ray, wall: Segment) -> WallShots {
  line = Line(shot.origin, shot.direction.step)
  WallShots { gate: wall.gate_for(line), cells: [Cell { extremes: [line] }] }
}

// Returns the shots whose next hit is walls[target], in one set for each side of it that they
// hit. `walls` is the copy of the room that lies behind the gate.
internal fn WallShots.through(self, walls: [Segment], target: Size) -> List<WallShots> {
  exposed = walls[target].past(@gate) else return []
  [exposed, exposed.reversed()].filter_map(window => @through_window(walls, target, window))
}

// The window is a part of the target, which the shots cross from its right to its left.
fn WallShots.through_window(self, walls: [Segment], target: Size, window: Segment) -> WallShots? {
  var cells =
    @cells.filter_map(cell => cell.passing(window.from, :left)?.passing(window.to, :right))
  if cells.is_empty() { return none }

  near_side = window.reversed().line()
  for index, other in walls {
    if index == target { continue }
    exposed = other.past(@gate) else continue
    obstacle = exposed.left_of(near_side) else continue
    cells = cells.flat_map(cell => cell.around(obstacle))
    if cells.is_empty() { return none }
  }

  WallShots { gate: window.line(), cells }
}

table Side | sign: Int {
  left     | 1
  right    | -1
}

// Returns the lines that miss a segment, in one cell for each side of it that they pass.
fn Cell.around(self, obstacle: Segment) -> List<Cell> {
  Side.all.filter_map(side => @passing(obstacle.from, side)?.passing(obstacle.to, side))
}

// Returns the lines that have the point strictly on that side of them.
fn Cell.passing(self, point: Point, side: Side) -> Cell? {
  signs = @extremes.map(line => line.side(point) * side.sign)
  if not signs.has(1) { return none }

  var extremes = List<Line>()
  for i, line in @extremes {
    if signs[i] >= 0 { extremes.push(line) }
    next = (i + 1) % signs.size
    if signs[i] * signs[next] < 0 { extremes.push(line_between(line, @extremes[next], point)) }
  }

  Cell { extremes }
}

// Returns the sum of positive multiples of two lines that runs through a point between them. It's
// in lowest terms, or its numbers would grow with each cut.
fn line_between(a: Line, b: Line, point: Point) -> Line {
  Line { normal, offset } = a.mix(b.height(point).abs(), b, a.height(point).abs())
  factor = common_factor(normal.common_factor(), offset)
  Line { normal: normal.divide_exactly(factor), offset: divide_exactly(offset, factor) }
}
