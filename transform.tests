type Denominator = Int where 1 <= it <= 6
data Place { x: i8, y: i8, over: Denominator }

fn Place.point(self) -> Point { Point(@x, @y, @over) }

test "a mirror takes a point and a direction to their reflections" {
  slope = Segment { from: Point(0, 1), to: Point(2, 2) }
  mirror = Transform { source: slope, target: slope, is_mirrored: true }
  expect mirror.point(Point(0, 0)) == Point(-4, 8, over: 5)
  expect mirror.direction(Direction(1, 0)) == Direction(3, 4)
}

test "a longer, turned target scales and turns the plane" {
  source = Segment { from: Point(0, 0), to: Point(1, 0) }
  target = Segment { from: Point(5, 5), to: Point(5, 8) }
  transform = Transform { source, target, is_mirrored: false }
  expect transform.point(Point(1, 2, over: 2)) == Point(4, 13, over: 2)
  expect transform.direction(Direction(2, 1)) == Direction(-1, 2)
}

test "a transform lays its source on its target, and can be undone" (
  places: [Place; 5],
  is_mirrored: Bool,
) {
  source = Segment { from: places[0].point(), to: places[1].point() }
  target = Segment { from: places[2].point(), to: places[3].point() }
  if source.from == source.to or target.from == target.to { return }

  there = Transform { source, target, is_mirrored }
  back = Transform { source: target, target: source, is_mirrored }
  expect there.segment(source) == target
  expect back.point(there.point(places[4].point())) == places[4].point()
}
