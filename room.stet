// A room's walls, and what they do to a ball.

part tracing

import ./direction { Direction }
import ./line { Line }
import ./point { Point }
import ./ray { Ray }
import ./segment { Segment }
import ./transform { Transform }

// Each wall is a mirror on both sides, and is known by its position in the list. Walls may touch
// and cross, and needn't enclose anything.
pub type Room { pub readonly walls: List<Segment> }

pub type RoomError =
  | zero_length(Int)
  // A ball that hit the part that two walls share would have no one wall to bounce off.
  | overlap(Int, Int)

pub RoomError is Shown {
  fn text(self) -> Text {
    match self {
      :zero_length(wall) => "wall {wall} has no length"
      :overlap(first, second) => "walls {first} and {second} lie on top of each other"
    }
  }
}

pub fn Room.new(take walls: List<Segment>) -> Room fails RoomError {
  if walls.find_where(wall => wall.from == wall.to) is some(wall) { fail :zero_length(wall) }
  if find_overlap(walls) is some((first, second)) { fail :overlap(first, second) }
  Room { walls }
}

// Returns true if the point is an end of a wall, or is on two walls.
pub fn Room.is_corner(self, point: Point) -> Bool {
  @walls.any(wall => wall.from == point or wall.to == point)
    or @walls.count(wall => wall.has(point)) > 1
}

// Returns how a ball leaves, after it arrives at a point of a wall.
fn Room.bounce(self, wall: Size, point: Point, direction: Direction) -> Ray {
  mirror = Transform { source: @walls[wall], target: @walls[wall], is_mirrored: true }
  Ray { origin: point, direction: mirror.direction(direction) }
}

// A wall, with its ends in the order of `precedes`.
data Span { wall: Int, first: Point, last: Point }

// If any walls overlap, then so do two that are next to each other on one line.
fn find_overlap(walls: [Segment]) -> (Int, Int)? {
  var by_line = Map<Line, List<Span>>()
  for wall, segment in walls {
    forward = if precedes(segment.from, segment.to) { segment } else { segment.reversed() }
    span = Span { wall, first: forward.from, last: forward.to }
    by_line.get_or_insert(forward.line().reduced(), []).push(span)
  }

  for _, edit spans in by_line {
    spans.sort_with((a, b) => precedes(a.first, b.first))
    for i in 1..spans.size {
      if precedes(spans[i].first, spans[i - 1].last) {
        return (min(spans[i - 1].wall, spans[i].wall), max(spans[i - 1].wall, spans[i].wall))
      }
    }
  }

  none
}

// Orders points by x, and then by y.
fn precedes(a: Point, b: Point) -> Bool {
  step = a.toward(b)
  (step.x.sign(), step.y.sign()) > (0, 0)
}
