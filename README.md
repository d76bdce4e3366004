# bounces

A Stet package that traces a point bouncing among straight mirrors, in exact fractions. It notices when the motion repeats, and unfolds the room to find the aims that hit a series of walls.

Add it with `stet add DIR geometry/bounces`, where DIR is this folder. Then:

```stet
import geometry/bounces { Direction, Point, Portal, Ray, Room, outline }

fn main() {
  // The walls are 0 at the bottom, 1 on the right, 2 at the top and 3 on the left.
  walls = outline([Point(0, 0), Point(4, 0), Point(4, 3), Point(0, 3)])
  room = Room(walls)
  start = Ray { origin: Point(1, 1), direction: Direction(2, 3) }

  orbit = room.trace(start)
  Console.print("{orbit.ending} after walls {orbit.walls()}")
  Console.print("the first hit is at {orbit.hits[0].point}")

  tube = Room(walls, [Portal { first: 1, second: 3 }])
  Console.print("with the sides joined, the walls are {tube.trace(start).walls()}")

  for range in room.aims(start.origin, [1, 2, 3]) {
    Console.print("to hit walls 1, 2 and 3, aim {range}, such as {range.simplest()}")
  }
}
```

prints

    closed after walls [2, 1, 0, 2, 3, 0]
    the first hit is at (7/3, 3)
    with the sides joined, the walls are [2, 1, 0]
    to hit walls 1, 2 and 3, aim between (7, 2) and (3, 2), such as (2, 1)

That program is demo/main.stet. demo/gallery.stet draws woven orbits, their rhythms and an unfolded bank shot:

    stet build demo/gallery.stet -o tmp/gallery && tmp/gallery > tmp/gallery.svg

## The calls

| Call | What it does |
|-|-|
| `Point(1, 2, over: 3)`, `Point.of(x, y)` | Makes the point (1/3, 2/3), or one from two `Fraction`s. `Fraction.parse` reads "-2/3" or "0.125". `x()` and `y()` return fractions, which have `to_float()`. |
| `Direction(2, 3)`, `Direction.between(a, b)` | Makes a direction, which has no speed, so (2, 4) equals (1, 2). |
| `outline(corners)` | Returns a polygon's sides as `Segment`s. Add lists together for islands or loose mirrors. |
| `Room(walls, portals)` | Makes a room. Each wall is known by its place in the list, and is a mirror on both sides. It fails if a wall has no length, two overlap, or a portal names a wall that's missing or already paired. |
| `room.trace(start, limits)` | Returns an `Orbit`, which has `hits`, an `ending`, the order of `walls()`, the `legs()` to draw, and a `last_ray()` to go on from. |
| `room.aims(origin, walls, bits)` | Returns every `AimRange` in which a shot's first hits are those walls. There may be none, or several if something is in the way. A range leaves out its edges, `from` and `to`, and has `has(direction)` and `simplest()`. |
| `room.unfold(walls, bits)` | Returns the room and its reflected copies, through which such a shot is a straight line. |

**A portal** pairs two walls, of any length and slant. The ball comes out of one at the angle at which it went into the other, and at the same share of its length. In a polygon it stays inside: pairing a rectangle's opposite sides makes a tube, or with `is_flipped: true` a Möbius strip.

| A path ends as | When |
|-|-|
| `:closed` | The ball is back at its start, in its starting direction. The hits are one whole period. |
| `:corner(point)` | It hit the end of a wall, or a point on two walls. |
| `:escaped` | No wall is ahead. |
| `:bounce_limit` | It has `Limits.bounces` hits, 10,000 unless you choose, and would have another. |
| `:fraction_limit` | Its next hit would need a number of more than `Limits.bits` bits, 4,096 unless you choose. A point's two coordinates are measured over their common denominator. |

`aims` and `unfold` take the same limit on bits, and fail if a copy of the room outgrows it. The error says after how many walls.

Each bounce looks at every wall. In a room of four walls one takes about 4 µs while the numbers are small, and 50 µs at around 2,000 bits. Among 10,000 walls it takes about 3 ms.

## What's proved

For any room, start and limits, `trace` ends, and of the `Orbit` that it returns:

- If it's called closed, the ball is back at exactly its starting point, in exactly its starting direction, before it touches another wall.
- Each hit is exactly on its wall and straight ahead of where the ball last left, with no wall between. A ball that's said to escape has no wall ahead.
- The ball leaves a mirror from the point that it hit, at the angle at which it arrived. It leaves a portal's partner at that angle and at the same share of its length.
- No hit is at a point that `room.is_corner` calls a corner, and a path that's said to end at a corner does.
- The hits are within both limits, and a limit that's given as the ending was really reached.

The proofs are about calls that return. They take the `big` library's arithmetic as given, apart from its greatest common divisor: that a fraction is reduced with no remainder is checked on every division.

## What's only tested

- That every orbit which closes is noticed at its first return, that `is_corner` finds all corners, and that a ball which comes out of a portal at a corner stops. These are compared with a plain, separate tracer in random rooms.
- All of `aims` and `unfold`. In random rooms, the ranges are compared with traced shots along their edges, a hair to each side of them, and at every corner of the unfolded room.
- `Fraction`, making points and directions from your numbers, `walls()`, `legs()`, `simplest()`, which rooms are refused, and that no call panics.
