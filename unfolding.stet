// Reflects the room instead of the ball, which turns a bouncing path into a straight line.

part of room

pub type UnfoldError =
  | no_such_wall(Int)
  // The copy of the room that lies behind this many walls needs more bits than the limit.
  | fraction_limit(Int)

pub UnfoldError is Shown {
  fn text(self) -> Text {
    match self {
      :no_such_wall(wall) => "the room has no wall {wall}"
      :fraction_limit(count) => "the fractions outgrow the limit `bits` after {count} walls"
    }
  }
}

// Returns the room's walls, and then a copy of them for each wall in the sequence, laid behind that
// wall of the copy before. A shot that hits those walls is a straight line through the copies.
pub fn Room.unfold(self, sequence: [Int], bits: Size = default_bits) -> List<List<Segment>>
    fails UnfoldError {
  @check_sequence(sequence)

  var unfolding = Unfolding()
  var copies: List<List<Segment>> = [unfolding.walls(self, bits)]
  for wall in sequence {
    unfolding.cross(self, wall)
    copies.push(unfolding.walls(self, bits))
  }

  copies
}

fn Room.check_sequence(self, sequence: [Int]) fails UnfoldError {
  if sequence.first_where(wall => not (0 <= wall < @walls.size)) is some(wall) {
    fail :no_such_wall(wall)
  }
}

// Where the room's latest copy lies, after some number of walls have been crossed.
data Unfolding { placement: Transform, crossed: Int }

fn Unfolding.new() -> Unfolding { Unfolding { placement: Transform.identity(), crossed: 0 } }

// Moves on to the next copy, whose exit lies on this copy's wall.
fn Unfolding.cross(edit self, room: Room, wall: Size) {
  passage = room.passage(wall)
  @placement = Transform {
    source: passage.target,
    target: @placement.segment(passage.source),
    is_mirrored: @placement.is_mirrored != passage.is_mirrored,
  }

  @crossed += 1
}

fn Unfolding.walls(self, room: Room, bits: Size) -> List<Segment> fails UnfoldError {
  walls = room.walls.map(wall => @placement.segment(wall))
  if walls.any(wall => max(wall.from.bits(), wall.to.bits()) > bits) {
    fail :fraction_limit(@crossed)
  }

  walls
}
