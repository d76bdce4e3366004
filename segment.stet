// Straight segments, which are the shape of a wall and of one leg of a path.

import ./line { Line }
import ./meaning { Spot, cross, gap, is_end, is_inside, lies_on, spot, step_of }
import ./point { Point }
import ./vector { Vector }

pub data Segment { from: Point, to: Point }

pub Segment is Shown {
  fn text(self) -> Text { "{@from} to {@to}" }
}

// Returns true if the point is on the segment, which includes both of its ends.
pub fn Segment.has(self, point: Point) -> Bool {
  claim result == lies_on(spot(point), self)

  @place_of(point) is not :off
}

internal type Place = at_end | inside | off

internal fn Segment.place_of(self, point: Point) -> Place {
  claim (result is :at_end) == is_end(spot(point), self)
  claim (result is :off) == not lies_on(spot(point), self)

  before = @from.toward(point)
  after = point.toward(@to)
  if before.is_zero() or after.is_zero() { return :at_end }
  if before.cross(after).is_zero() and before.dot(after).sign() >= 0 { :inside } else { :off }
}

pub fn Segment.reversed(self) -> Segment { Segment { from: @to, to: @from } }

// Returns a step that points along the segment. It isn't the segment's length.
internal fn Segment.step(self) -> Vector { @from.toward(@to) }

internal fn Segment.line(self) -> Line {
  claim every place: Spot {
    result.height_of(place) == cross(step_of(self), gap(spot(@from), place))
  }

  Line(@from, @step())
}

// Returns the part of the segment that's on the line or to its left, which may be a single point.
internal fn Segment.left_of(take self, line: Line) -> Segment? {
  claim every place: Spot { line.keeps(old self, result, place) }

  spec whole = self
  part: Segment? = match (line.side(@from) < 0, line.side(@to) < 0) {
    (false, false) => self
    (false, true) => Segment { from: @from, to: line.crossing(@from, @to) }
    (true, false) => Segment { from: line.crossing(@from, @to), to: @to }
    (true, true) => none
  }

  prove every place: Spot { line.keeps(whole, part, place) } by {
    line.is_between_heights(place, whole)
    if part is some(kept) and line.height_of(spot(whole.from)) < 0 {
      line.cuts(whole, kept.from, place)
    }

    if part is some(kept) and line.height_of(spot(whole.to)) < 0 {
      line.cuts(whole, kept.to, place)
    }
  }

  part
}

// Returns a wall's line, headed so that the shot crosses it from its right to its left.
internal fn Segment.gate_for(self, shot: Line) -> Line {
  line = @line()
  if line.normal.cross(shot.normal).sign() > 0 { line } else { line.reversed() }
}

// Returns the part of a wall that isn't before a gate, which shots cross from its right to its
// left. A single point on the gate counts, since a shot through it comes out at a corner.
internal fn Segment.past(self, gate: Line) -> Segment? {
  claim every place: Spot {
    (result is some(part) and lies_on(place, part))
      == (lies_on(place, self) and gate.height_of(place) >= 0 and not gate.holds(self))
  }

  claim every place: Spot {
    (result is some(part) and is_inside(place, part))
      == (is_inside(place, self) and gate.height_of(place) > 0)
  } by {
    gate.is_between_heights(place, self)
  }

  // This is the gate itself or a wall in line with it, and the shots are already past those.
  if gate.side(@from) == 0 and gate.side(@to) == 0 { return none }
  @left_of(gate)
}
