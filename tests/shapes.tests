// Short ways to write the rooms and shots that tests use.

import bounces { Direction, Point, Ray, Segment, outline }

pub fn wall(x1: Int, y1: Int, x2: Int, y2: Int) -> Segment {
  Segment { from: Point(x1, y1), to: Point(x2, y2) }
}

pub fn polygon(corners: [(Int, Int)]) -> List<Segment> {
  outline(corners.map(((x, y)) => Point(x, y)))
}

// The walls are 0 at the bottom, 1 on the right, 2 at the top and 3 on the left.
pub fn square(size: Int) -> List<Segment> { polygon([(0, 0), (size, 0), (size, size), (0, size)]) }

pub fn shot(origin: Point, x: Int, y: Int) -> Ray { Ray { origin, direction: Direction(x, y) } }
