// A room's walls, and what they do to a ball.

part tracing_rules
part unfolding_rules
part closed_orbit_rules
part tracing
part unfolding
part closed_orbits
part cycles
part proofs/room
part proofs/unfolding
part proofs/aiming
part proofs/cycles

import big
import ./aim_range { AimRange, are_in_order, is_among }
import ./direction { Direction }
import ./family { Family }
import ./lap { ClosingShots }
import ./line { Line }
import ./meaning {
  Similarity, Spot, angle, angles_match, coincide, comes_before, crosses, cuts_coincide,
  divides_at_its_share, earlier_is_clear, extent, gap, gap_reverses, gaps_add, has_cross_or_dot,
  has_length, heading, is_ahead, is_at_corner, is_clear_of, is_end, is_end_or_inside, is_in_line,
  is_in_line_either_way, is_in_line_with, is_in_the_way, is_inside, is_inside_either_way,
  is_off_what_it_crosses, is_on_course, is_on_its_line, is_reached_first, larger_has_more_bits,
  largest_in, laying_fits, laying_is_proper, laying_keeps_angle, level_points_coincide, lie_alike,
  lies_on, same_angle, same_share, same_way, share, share_is_unique, sight, spot, stays_in_the_way,
  step_of, stop_is_on_wall,
}
import ./overlap { are_apart, do_overlap, find_overlap }
import ./point { Point }
import ./point_shots { PointShots }
import ./ray { Ray }
import ./segment { Segment }
import ./transform { Transform }
import ./wall_shots { WallShots }

// A wall is known by its position in the list. It's a mirror on both sides, unless a portal pairs
// it with another. Walls may touch and cross, and needn't enclose anything.
pub type Room { pub readonly walls: List<Segment>, exits: List<Exit> }
  claim every wall in @walls { has_length(wall) }
  claim are_apart(@walls)
  claim @exits.size == @walls.size
  claim every wall, exit in @exits {
    exit.wall < @walls.size and (exit.wall != wall or exit.is_flipped)
  }

// Joins two walls, so that a ball which goes into the left side of either comes out of the left
// side of the other, and likewise for the right. So it stays inside one `outline`, but an island
// has to run the opposite way round from the room.
//
// Each wall's `from` is joined to the other's `to`, as when a sheet is rolled into a tube. A
// flipped portal joins `from` to `from`, as in a Möbius strip.
pub data Portal { first: Int, second: Int, is_flipped: Bool = false }

// Where a ball comes out after it hits a wall. A mirror is a flipped portal from a wall to itself.
data Exit { wall: Size, is_flipped: Bool }

pub type RoomError =
  | zero_length(Int)
  // A ball that hit the part that two walls share would have no one wall to bounce off.
  | overlap(Int, Int)
  | no_such_wall(Int)
  | paired_twice(Int)

pub RoomError is Shown {
  fn text(self) -> Text {
    match self {
      :zero_length(wall) => "wall {wall} has no length"
      :overlap(first, second) => "walls {first} and {second} lie on top of each other"
      :no_such_wall(wall) => "a portal names wall {wall}, which the room doesn't have"
      :paired_twice(wall) => "wall {wall} is named twice in the portals"
    }
  }
}

pub fn Room.new(take walls: List<Segment>, portals: [Portal] = []) -> Room fails RoomError {
  claim if succeeds {
    result.walls == old walls and are_exits_of(result.exits, result.walls.size, portals)
  }

  // A room is refused only for a fault that it has.
  claim if fails :zero_length(wall) {
    0 <= wall < (old walls).size and not has_length((old walls)[wall])
  }

  claim if fails :overlap(first, second) { do_overlap(old walls, first, second) }
  claim if fails :no_such_wall(wall) {
    not (0 <= wall < (old walls).size) and is_named(wall, portals)
  }

  claim if fails :paired_twice(wall) { is_named_twice(wall, portals) }

  if walls.find_where(wall => wall.step().is_zero()) is some(wall) { fail :zero_length(wall) }
  if find_overlap(walls) is some((first, second)) { fail :overlap(first, second) }
  exits = exits_of(walls.size, portals)
  Room { walls, exits }
}

fn exits_of(wall_count: Size, portals: [Portal]) -> List<Exit> fails RoomError {
  claim if succeeds { are_exits_of(result, wall_count, portals) }
  claim if fails :paired_twice(wall) { is_named_twice(wall, portals) }

  var exits = List.filled_by(wall_count, wall => Exit { wall, is_flipped: true })
  for done, portal in portals {
    invariant every wall, exit in exits { exit.wall == wall or is_named(wall, portals[..done]) }

    check_unpaired(exits, portal.first)
    check_unpaired(exits, portal.second)
    if portal.first == portal.second { fail :paired_twice(portal.first) }
    exits[portal.first] = Exit { wall: portal.second, is_flipped: portal.is_flipped }
    exits[portal.second] = Exit { wall: portal.first, is_flipped: portal.is_flipped }
  }

  exits
}

fn check_unpaired(exits: [Exit], wall: Int) fails RoomError {
  if not (0 <= wall < exits.size) { fail :no_such_wall(wall) }
  if exits[wall].wall != wall { fail :paired_twice(wall) }
}

// Each portal's walls lead to each other, and every other wall is a mirror.
spec fn are_exits_of(exits: [Exit], wall_count: Int, portals: [Portal]) -> Bool {
  exits.size == wall_count
    and every portal in portals {
      portal.first != portal.second
        and leads_to(exits, portal.first, portal.second, portal.is_flipped)
        and leads_to(exits, portal.second, portal.first, portal.is_flipped)
    }
    and every wall in 0..wall_count { leads_to(exits, wall, wall, true) or is_named(wall, portals) }
}

spec fn is_named(wall: Int, portals: [Portal]) -> Bool {
  any portal in portals { wall == portal.first or wall == portal.second }
}

// One portal names the wall at both ends, or names it after an earlier portal has.
spec fn is_named_twice(wall: Int, portals: [Portal]) -> Bool {
  any i, portal in portals {
    (wall == portal.first or wall == portal.second)
      and (portal.first == portal.second or is_named(wall, portals[..i]))
  }
}

spec fn leads_to(exits: [Exit], wall: Int, exit: Int, is_flipped: Bool) -> Bool {
  0 <= wall < exits.size and exits[wall].wall == exit and exits[wall].is_flipped == is_flipped
}

// Returns true if the point is an end of a wall, or is on two walls.
pub fn Room.is_corner(self, point: Point) -> Bool {
  claim result == is_at_corner(point, @walls)

  var is_on_a_wall = false
  for index, wall in @walls {
    invariant is_on_a_wall == any i in 0..index { lies_on(spot(point), @walls[i]) }

    match wall.place_of(point) {
      :at_end => return true
      :inside if is_on_a_wall => return true
      :inside => is_on_a_wall = true
      :off => {}
    }
  }

  false
}

// Returns how a ball leaves, after it arrives at a point of a wall.
fn Room.bounce(self, wall: Size, point: Point, direction: Direction) -> Ray {
  claim if wall < @walls.size and lies_on(spot(point), @walls[wall]) {
    @is_bounce(wall, point, direction, result)
  }

  passage = @passage(wall)
  origin = if @exits[wall].wall == wall { point } else { passage.point(point) }
  Ray { origin, direction: passage.direction(direction) }
}

// The ball leaves a mirror from where it arrived, with its angle to the wall reflected. It leaves a
// portal at the same share of the other wall, and with the same angle, reflected if it's flipped.
spec fn Room.is_bounce(self, wall: Size, point: Point, arriving: Direction, leaving: Ray) -> Bool {
  entrance = @walls.get(wall) else return false
  exit = @exits.get(wall) else return false
  joined = @exit_among(@walls, wall) else return false
  same_angle(angle(entrance, arriving), angle(joined, leaving.direction), exit.is_flipped)
    and if exit.wall == wall {
      leaving.origin == point
    } else {
      same_share(point, entrance, leaving.origin, joined)
    }
}

// A wall's exit, in the room or a copy of it, headed so that the two are joined end for end.
spec fn Room.exit_among(self, walls: [Segment], wall: Int) -> Segment? {
  exit = try @exits.get(wall)
  other = try walls.get(exit.wall)
  if exit.is_flipped { other } else { Segment { from: other.to, to: other.from } }
}

// Returns the map that takes what lies behind a wall to what lies in front of its exit.
fn Room.passage(self, wall: Size) -> Transform {
  exit = @exits[wall]
  target = if exit.is_flipped { @walls[exit.wall] } else { @walls[exit.wall].reversed() }
  Transform { source: @walls[wall], target, is_mirrored: exit.is_flipped }
}
