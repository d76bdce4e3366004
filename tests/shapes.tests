// Short ways to write the numbers, rooms and shots that tests use.

import big { Integer }
import bounces { Direction, Fraction, Point, Portal, Ray, Room, Segment, outline }

pub fn whole(number: Integer) -> Fraction {
  Fraction.of(number, Integer.from_int(1)) else panic("1 isn't zero")
}

pub fn wall(x1: Int, y1: Int, x2: Int, y2: Int) -> Segment {
  Segment { from: Point(x1, y1), to: Point(x2, y2) }
}

pub fn polygon(corners: [(Int, Int)]) -> List<Segment> {
  outline(corners.map(((x, y)) => Point(x, y)))
}

// The walls are 0 at the bottom, 1 on the right, 2 at the top and 3 on the left.
pub fn square(size: Int) -> List<Segment> { polygon([(0, 0), (size, 0), (size, size), (0, size)]) }

// The box is 4 wide and 3 high, and its walls are numbered as a square's are.
pub const box = polygon([(0, 0), (4, 0), (4, 3), (0, 3)])

// The box with a joint in its floor, so that walls 0 and 1 lie in a straight line.
pub const jointed_box = polygon([(0, 0), (2, 0), (4, 0), (4, 3), (0, 3)])

// Returns the box with its sides joined by a portal. Any loose walls are numbered from 4.
pub fn tube(loose: [Segment] = []) -> Room { Room(box + loose, [Portal { first: 1, second: 3 }]) }

pub fn shot(origin: Point, x: Int, y: Int) -> Ray { Ray { origin, direction: Direction(x, y) } }
