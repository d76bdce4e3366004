# bounces

A Stet package that traces a point bouncing among straight mirrors, in exact fractions. It notices when the motion repeats, and unfolds the room to find the aims that hit a series of walls, and the orbits that close.

Add it with `stet add DIR geometry/bounces`, where DIR is this folder. Then:

```stet
import geometry/bounces { Direction, Limits, Point, Portal, Ray, Room, outline }

fn main() {
  // The walls are 0 at the bottom, 1 on the right, 2 at the top and 3 on the left.
  walls = outline([Point(0, 0), Point(4, 0), Point(4, 3), Point(0, 3)])
  room = Room(walls)
  start = Ray { origin: Point(1, 1), direction: Direction(2, 3) }

  orbit = room.trace(start)
  Console.print("{orbit.ending} after walls {orbit.walls()}")
  Console.print("the first hit is at {orbit.hits[0].point}")

  var path = room.trace(start, Limits { bounces: 2 })
  while path.ending == :bounce_limit {
    room.advance(edit path, Limits { bounces: 2 })
    Console.print("carried on to walls {path.walls()}, and {path.ending}")
  }

  tube = Room(walls, [Portal { first: 1, second: 3 }])
  Console.print("with the sides joined, the walls are {tube.trace(start).walls()}")

  for range in room.aims(start.origin, [1, 2, 3]) {
    Console.print("to hit walls 1, 2 and 3, aim {range}, such as {range.simplest()}")
  }

  Console.print("up to 4 hits, the room can play {room.cycles(4)}")
  for family in room.closed_orbits([1, 2, 3, 0]) {
    Console.print("walls 1, 2, 3 and 0 have {family}, such as {family.simplest()}")
  }
}
```

prints

    closed after walls [2, 1, 0, 2, 3, 0]
    the first hit is at (7/3, 3)
    carried on to walls [2, 1, 0, 2], and reached the limit on bounces
    carried on to walls [2, 1, 0, 2, 3, 0], and closed
    with the sides joined, the walls are [2, 1, 0]
    to hit walls 1, 2 and 3, aim between (7, 2) and (3, 2), such as (2, 1)
    up to 4 hits, the room can play [[0, 2], [1, 3], [0, 1, 2, 3], [0, 3, 2, 1]]
    walls 1, 2, 3 and 0 have a band between (0, 0) and (4, 0), such as (2, 0) heading (4, 3)

That program is demo/main.stet. demo/gallery.stet draws woven orbits, their rhythms, an unfolded bank shot, and closed orbits that were found in an irregular triangle:

    stet build demo/gallery.stet -o tmp/gallery && tmp/gallery > tmp/gallery.svg

## The calls

| Call | What it does |
|-|-|
| `Point(1, 2, over: 3)`, `Point.of(x, y)` | Makes the point (1/3, 2/3), or one from two `Fraction`s. `Fraction.parse` reads "-2/3" or "0.125". `x()` and `y()` return fractions, which have `to_float()`. |
| `Direction(2, 3)`, `Direction.between(a, b)` | Makes a direction, which has no speed, so (2, 4) equals (1, 2). |
| `outline(corners)` | Returns a polygon's sides as `Segment`s. Add lists together for islands or loose mirrors. |
| `Room(walls, portals)` | Makes a room. Each wall is known by its place in the list, and is a mirror on both sides. It fails if a wall has no length, two overlap, or a portal names a wall that's missing or already paired, or pairs one with itself. |
| `room.trace(start, limits)` | Returns an `Orbit`, which has `hits`, an `ending`, the order of `walls()`, the `legs()` to draw, and its `last_ray()`. |
| `room.carry_on(orbit, limits)` | Returns the orbit with the hits that the ball makes next, if a limit cut it short, and otherwise as it was. **It's up to you to give the room that the orbit was traced in,** since that isn't checked. |
| `room.advance(edit orbit, limits)` | Does the same to the orbit in place. Use it to carry an orbit on again and again. |
| `room.aims(origin, walls, bits)` | Returns every `AimRange` in which a shot's first hits are those walls. There may be none, or several if something is in the way. A range leaves out its edges, `from` and `to`, and has `has(direction)` and `simplest()`. |
| `room.unfold(walls, bits)` | Returns the room and its reflected copies, through which such a shot is a straight line. |
| `room.closed_orbits(cycle, bits)` | Returns every start that plays a cycle of walls, as a list of `Family`s, which may be empty. Each has a `simplest()` start to give to `trace`. |
| `room.cycles(hits, bits)` | Returns every cycle of at most that many walls that `trace` can report as one whole period. Each is in the rotation that comes first, and they're in order of length and then of wall numbers. |

**A start is never a hit.** A wall is a mirror on both sides, so a ball that starts on one flies off on the side that it's aimed at. **That can take it out of a room.** In the room above, a ball from (2, 0) going (1, -1) escapes with no hits. To keep it in, aim it inward, as (1, 1) does.

**A portal** pairs two walls, of any length and slant. The ball comes out of one at the angle at which it went into the other, and at the same share of its length. Pairing opposite sides of a rectangle's `outline` makes a tube, or with `is_flipped: true` a Möbius strip.

Which way the two walls run matters. Looking from a wall's `from` to its `to`, a ball that goes into the left side of one comes out of the left side of the other. So it stays inside one `outline`. But list an island's corners the opposite way round from the room's, or a portal between the two will put the ball inside the island, or outside the room. `wall.reversed()` turns one wall around.

| A path ends as | When |
|-|-|
| `:closed` | The ball is back at its start, in its starting direction. The hits are one whole period. |
| `:corner(point)` | It hit the end of a wall, or a point on two walls. Even a loose wall's tip, or the joint of two walls in a straight line, is a corner. |
| `:escaped` | No wall is ahead. |
| `:bounce_limit` | The call has added `Limits.bounces` hits, 10,000 unless you choose, and would have another. |
| `:fraction_limit` | Its next hit would need a number of more than `Limits.bits` bits, 4,096 unless you choose. A point's two coordinates are measured over their common denominator. |

**Carrying on** keeps an orbit's start and its old hits. The limits are for the new hits alone, so five bounces means up to five more, and old hits stay even if they need more bits than you now allow. The orbit closes when the ball is back at its first start, with one period of hits, just as if it had been traced in one go.

**A start plays a cycle** if its first hits are those walls, and it leaves the last of them from its starting point, in its starting direction. It may have closed sooner and gone around again. So it lies on the last wall, or on that wall's partner if it's a portal, but never at a corner. The families are in order along that wall.

| A family is | Which holds |
|-|-|
| `:lone(start)` | One start. |
| `:band(band)` | A start at every point between `band.from` and `band.to`, but not at those two. `band.start_at(point)` returns it, or none for any other point. The simplest is at the point whose share of the wall's length has the smallest denominator. |

**Two families from one room are equal** just when they hold the same starts, in both point and direction, whichever cycles they came from. So `==` or a `Set` removes duplicates. Families with different starts are never equal, even from different rooms. Bands with the same starts from different rooms are equal only if their walls have the same `from` and `to`.

With portals of unequal length, an orbit may need a start that can't be written in fractions. It's left out, and never rounded, and `cycles` doesn't count it either.

`aims`, `unfold`, `closed_orbits` and `cycles` take the same limit on bits, and fail if a copy of the room outgrows it. The error says after how many walls.

**The search measures only the room's copies, so tracing a start that it gives may need more bits** than you searched with. The orbit then ends as `:fraction_limit`, though the start does close. Carry it on with a higher limit on bits, or trace it with one. `Limits { bounces: cycle.size, bits: Size.largest() }` is always enough.

Each bounce looks at every wall. In a room of four walls one takes about 4 µs while the numbers are small, and 50 µs at around 2,000 bits. Among 10,000 walls it takes 3 to 6 ms, but up to 150 ms at 2,000 bits if the ball's line crosses them all.

`cycles` follows the sequences of walls that some shot can hit, so its time grows with how many those are. In the polygons that were measured, that's about the cube of `hits`: twice the hits take 7 to 10 times as long. That isn't a proved bound. More walls cost as much, since each doubling of a convex room's walls also took 7 to 10 times as long.

| Room | Hits | Time | Hits | Time |
|-|-:|-:|-:|-:|
| The triangle (0, 0), (14, 0), (5, 12) | 30 | 0.03 s | 120 | 2.5 s |
| An L of six walls | 12 | 0.06 s | 48 | 4.6 s |
| A convex room of 100 walls | 2 | 1 s | 4 | 19 s |

The time for `closed_orbits` grows with the cycle's length, times the room's walls, in whatever order those are listed. A cycle of 10,000 hits in a square takes 0.2 s, and a cycle of two hits among 10,000 posts takes 0.1 s if few bands get through. Each family in the answer costs up to as much again, since its simplest start is traced. So a fence of 1,000 posts that splits that cycle into 1,001 bands takes 0.5 s, and one of 10,000 posts takes a minute.

## Animating balls

`advance` takes time for its new hits alone, wherever you keep the orbit. This is demo/several_balls.stet:

```stet
import geometry/bounces { Direction, Limits, Point, Ray, Room, outline }

fn main() {
  room = Room(outline([Point(0, 0), Point(4, 0), Point(4, 3), Point(0, 3)]))
  aims = [Direction(1_000_003, 1_700_021), Direction(1_700_021, 1_000_003)]
  starts = aims.map(direction => Ray { origin: Point(11, 7, over: 77), direction })
  ten = Limits { bounces: 10 }

  var paths = starts.map(start => room.trace(start, ten))
  var by_number = Map.of_pairs([(1, paths[0]), (2, paths[1])])
  for _ in 0..1000 {
    // In a table, by number.
    for number in 1..=2 { room.advance(edit by_number[number], ten) }

    // In a list, in turn.
    for edit path in paths { room.advance(edit path, ten) }

    // In a list, in parallel.
    paths.parallel_each((_, path) => room.advance(edit path, ten))
  }

  Console.print("{by_number[1].hits.size} hits in the table, and {paths[0].hits.size} in the list")
}
```

prints

    10010 hits in the table, and 20010 in the list

Each call looks one hit ahead to find its ending, so batches of ten take about 1.1 times as long as tracing in one go, and batches of one take 1.8 to 2 times as long. `walls()` and `legs()` go through the whole path, so an animation should read just the new `hits`.

`path = room.carry_on(path, limits)` is as fast if `path` is a variable of your own. But `carry_on` has to copy the old hits whenever something else still holds them. So **these forms get slower with every frame,** and twice the frames take four times as long:

| Slow | Write instead |
|-|-|
| `by_number[n] = room.carry_on(by_number[n], ten)`, or the same with `get` and `put` | `room.advance(edit by_number[n], ten)` |
| `paths = paths.map(path => room.carry_on(path, ten))` | `for edit path in paths { room.advance(edit path, ten) }` |
| The same with `parallel.map` or `cores.map` | `paths.parallel_each((_, path) => room.advance(edit path, ten))` |
| The same with `tasks.map` | `tasks.each(edit paths, (_, path) => room.advance(edit path, ten))` |
| `paths[i] = room.carry_on(paths[i], ten)`, under `stet run` or `stet build --dev` | `room.advance(edit paths[i], ten)` |
| `path = helper(room, path)`, in those builds, if the helper's parameter isn't marked `take` | A helper that has `edit path`, and calls `advance` |
| Keeping the old orbit as well as the new one | Keep the old `hits.size`, since those hits never change |

## What's proved

The claims are written in plain geometry, whose terms are mostly in meaning.stet and the files whose names end in rules.stet. `stet prove --list-claims` lists them.

**Rooms.** A room has the walls that you gave it. Each has some length, and no two overlap. `Room` refuses only for a fault that's there, and its error names the walls at fault.

**Tracing.** For any room, start and limits, `trace` ends, and of the `Orbit` that it returns:

- Each hit is exactly on its wall and straight ahead of where the ball last left, and the ball touches no other wall on the way. A ball that's said to escape has no wall ahead.
- The ball leaves a mirror from the point that it hit, at the angle at which it arrived. It leaves a portal's partner at that angle and at the same share of its length. The portals are those that you gave `Room`.
- The orbit is called closed only if, after its last hit, the ball gets back to exactly its starting point and direction without touching another wall. It's called closed the first time that happens, unless a portal has just put the ball out at a corner.
- A path ends at a corner just when the ball hits one, or a portal puts it out at one. Starting at one doesn't count. A corner is a wall's end or a point on two walls, and `room.is_corner` finds exactly those.
- The hits are within both limits. A hit's `bits()` is the number of binary digits in the largest number that it's written with.
- A limit is given as the ending only if the path hasn't closed, has a next hit that isn't at a corner, and that hit would pass the limit. Other limits would change no hit, but only how many there are.
- `walls()`, `legs()` and `last_ray()` follow its hits and its ending.

**Carrying on.** `advance` leaves an orbit as `carry_on` would return it. For any room, orbit and limits, both end, and:

- The start and the old hits are unchanged. An orbit that no limit cut short comes back as it was.
- The new hits are within both limits.

If the orbit was traced in that room, and only ever carried on there, then also:

- The whole path keeps the rules of tracing above, except that the limits are for the new hits. So no hit is skipped or repeated at a join, and the orbit closes the first time that it's back at its start.
- If the old hits fit the limit on bits, the result is exactly what `trace` returns in one go, when it's allowed the old hits plus the new bounces.

**Aiming.** For any room, origin and sequence, `aims` ends. If it returns ranges:

- Every aim in a range hits the walls of the sequence, in order, and every aim that does is in a range. So `aims` and `trace` agree about every shot, though `aims` lets a closed orbit go around again.
- The ranges are in counterclockwise order, and no two overlap.

A range's `has` is true just for the aims strictly between its edges. Its `simplest()` ends, and returns an aim in the range with the smallest numbers, both by |x| + |y| and by the larger of the two.

**Unfolding.** `unfold` returns the room, and one copy for each wall of the sequence. Each copy has the room's shape and is within the limit on bits. It's joined to the copy before along the wall that was hit, or for a portal, with its partner laid on that wall. A mirror or a flipped portal turns the copy over, and any other portal doesn't.

**Closed orbits.** A band's `start_at` gives a start just for the points strictly between its ends, and from that very point. That each family's `simplest()` start plays the cycle is checked on every call. That a band's other starts do, and that no start is missing, is only tested.

**Cycles.** Each cycle that `cycles` lists is within your number of hits, and in the rotation that comes first. They're in order, so none is there twice. That none is missing is only tested.

**Errors.** `aims`, `unfold` and `closed_orbits` refuse a wall that isn't there, and name it. `aims` and `closed_orbits` refuse an empty list of walls. The only other error from those three, or from `cycles`, says that the limit on bits was passed. That it really was passed is only tested.

**Numbers.** Making a fraction from whole numbers is exact, and so are `add`, `sub`, `mul`, `div` and `compare`. So is making a point or a direction, and reading a point's `x()` and `y()`. That equal values are always `==` is only tested. `outline` joins each corner to the next.

The proofs are about calls that return, and take the `big` library's arithmetic as given, apart from its greatest common divisor.

## What's checked on every call

The proofs rely on these, and a call panics if one is false.

- A common factor divides its numbers with no remainder.
- The walls that stand in a shot's way have been sorted by direction.
- Two walls that `Room` is about to call overlapping have been sorted by where they start.
- Each family's `simplest()` start traces to a closed orbit that plays the cycle.

`cycles` also traces an orbit for each cycle, and lists the cycle only if it's that orbit's whole period.

## What's only tested

- That numbers are in lowest terms. `==` relies on that. So does `:fraction_limit`, whose proof measures the next hit as `trace` would have written it.
- That a path which repeats always comes back to its start, so no cycle goes unnoticed. Whole paths, traced in one go or carried on, are also compared with a plain, separate tracer in random rooms.
- That the time for `advance` doesn't grow with the old hits, in ten ways of keeping an orbit, and nor does that for `carry_on` in a variable. Scripts build up paths of 200,000 hits in batches of ten.
- That `aims`, `unfold`, `closed_orbits` and `cycles` give up only when a copy is over the limit, and which copy the error names.
- That a shot along a range's edge hits a corner. In random rooms, the ranges for up to 40 walls are compared with traced shots along their edges, a hair to each side of them, and at every corner of the unfolded room.
- That a traced path is a straight line through the copies that `unfold` returns, and meets its walls in order.
- That a band's other starts play the cycle, that no start is left out, that bands are in order and as long as they can be, and that the simplest has the smallest denominator. In random rooms, a separate model finds each point of the wall at which the answer could change, and shots are traced at those and between them.
- That numbering the walls differently changes no closed orbit, in random rooms. Scripts check that few bands are quick to find among 10,000 walls, in several layouts and orders.
- That a room's families are equal just when they hold the same starts, and that equal families from different rooms hold the same starts. Random rooms' short cycles are compared in each rotation, played up to three times.
- That `cycles` leaves no cycle out. In random rooms, it's compared with trying every sequence of up to 3 to 6 walls, depending on the room, and with shots that close within 10 hits.
- `Fraction.parse`, floats, printing, and that no call panics.
