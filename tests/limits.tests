import bounces { Limits, Point, Ray, Room }
import ./shapes { polygon, shot, square }

fn lopsided() -> Room { Room(polygon([(0, 0), (7, 1), (6, 5), (1, 4)])) }

fn start() -> Ray { shot(Point(3, 2), 5, 2) }

test "tracing stops just before the first hit that outgrows the limit" {
  bits = each(0, 1, 20, 63, 64, 65, 200)
  short = lopsided().trace(start(), Limits { bits })
  long = lopsided().trace(start(), Limits { bounces: short.hits.size + 1 })
  expect short.ending == :fraction_limit
  expect short.hits == long.hits[..short.hits.size]
  expect short.hits.all(hit => hit.bits() <= bits)
  expect long.hits[short.hits.size].bits() > bits
}

test "a hit that needs exactly the limit is kept" {
  across = shot(Point(1, 1), 1, 0)
  expect Room(square(255)).trace(across, Limits { bits: 8 }).ending == :closed
  expect Room(square(256)).trace(across, Limits { bits: 8 }).ending == :fraction_limit
}

test "a direction counts toward the limit too" {
  // The ball lands on (1, 0), but its direction needs 10 bits.
  room = Room(polygon([(0, 0), (2000, 0), (2000, 9)]))
  glancing = shot(Point(1001, 1), -1000, -1)
  expect room.trace(glancing, Limits { bits: 9 }).hits.is_empty()
  expect room.trace(glancing, Limits { bits: 10 }).hits[0].point == Point(1, 0)
}

test "a path that a limit ended can be taken up again" {
  first = lopsided().trace(start(), Limits { bits: 50 })
  rest = lopsided().trace(first.last_ray(), Limits { bits: 100 })
  expect first.hits + rest.hits == lopsided().trace(start(), Limits { bits: 100 }).hits
}

test "nothing is rounded, so a ball that's turned around retraces its path exactly" {
  out = lopsided().trace(start(), Limits { bounces: 100 })
  last_leg = out.legs()[99]
  direction = bounces.Direction.between(last_leg.to, last_leg.from)
  back = lopsided().trace(Ray { origin: last_leg.to, direction }, Limits { bounces: 99 })
  expect back.hits.map(hit => hit.point) == out.hits[..99].map(hit => hit.point).reversed()
}

expect lopsided().trace(start(), Limits { bounces: 0 }).last_ray() == start()
expect Limits {} == Limits { bounces: 10_000, bits: 4096 }
