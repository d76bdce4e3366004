// The shots of a fan that have got through a series of unfolded walls.
//
// `closed_orbits` uses these for its bands. PointShots won't do, since parallel shots have no point
// in common. WallShots would be slow, since it cuts every piece by each wall in turn. A fan's shots
// are in a row, so all the walls in their way can be sorted and taken out in one sweep, however
// many gaps those leave.

import ./aim_range { AimRange, Shadow, hull_of, intersection }
import ./direction { Direction }
import ./fan { Fan }
import ./line { Line }
import ./point { Point }
import ./segment { Segment }
import ./vector { Vector }

// `gate` is the line of the last wall that the shots went through, from its right to its left. The
// ranges are of places in the fan, from left to right, and there's at least one.
//
// Shots that close in on the fan's center are dropped unless they hit the next wall before it. One
// that plays a cycle has made all its hits by then, so the center is never in the way.
internal data FanShots { fan: Fan, gate: Line, ranges: List<AimRange> }

// Returns all of a fan's shots, as they leave a wall that reaches from one edge to the other.
internal fn FanShots.new(take fan: Fan, wall: Segment) -> FanShots {
  whole = AimRange { from: Direction.reduced(Vector(1, 0)), to: Direction.reduced(Vector(0, 1)) }
  FanShots { gate: wall.gate_for(fan.left), fan, ranges: [whole] }
}

// Returns the shots whose next hit is walls[target], or none if there aren't any. `walls` is the
// copy of the room that lies behind the gate.
internal fn FanShots.through(take self, walls: [Segment], target: Size) -> FanShots? {
  Shadow { from, to } = try @fan.shadow(try walls[target].past(@gate), hull_of(@ranges))
  if from == to { return none }
  window = AimRange { from, to }

  gate = walls[target].gate_for(@fan.line_at(from.step))
  near_side = gate.reversed()
  var shadows = List<Shadow>()
  for index, other in walls {
    if index == target { continue }
    obstacle = other.past(@gate)?.left_of(near_side) else continue
    if @fan.shadow(obstacle, window) is some(shadow) { shadows.push(shadow) }
  }

  ranges = intersection(@ranges, window.without(shadows))
  if ranges.is_empty() { none } else { FanShots { fan: @fan, gate, ranges } }
}

// Returns the stretches of the wall that the shots started from, in the wall's own order.
internal fn FanShots.stretches(self, wall: Segment) -> List<Segment> {
  stretches = @ranges.map(range => Segment {
    from: crossing(@fan.line_at(range.from.step), wall),
    to: crossing(@fan.line_at(range.to.step), wall),
  })

  is_left_to_right = @fan.left.side(wall.from) == 0
  if is_left_to_right { stretches } else { stretches.reversed().map(stretch => stretch.reversed()) }
}

fn crossing(shot: Line, wall: Segment) -> Point {
  if shot.side(wall.from) == shot.side(wall.to) { panic("each shot starts on the wall") }
  shot.crossing(wall.from, wall.to)
}
