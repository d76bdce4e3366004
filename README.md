# bounces

This Stet package follows a ball as it bounces among straight mirrors. It works in exact fractions, so it can tell when an orbit really closes. It can also find the shots that hit a series of walls.

Add it with `stet add DIR geometry/bounces`, where DIR is this folder. Then this program traces a ball in a box:

```stet
import geometry/bounces { Direction, Point, Ray, Room, outline }

fn main() {
  // The walls are 0 at the bottom, 1 on the right, 2 at the top and 3 on the left.
  room = Room(outline([Point(0, 0), Point(4, 0), Point(4, 3), Point(0, 3)]))
  orbit = room.trace(Ray { origin: Point(1, 1), direction: Direction(2, 3) })
  Console.print("{orbit.ending} after walls {orbit.walls()}")
  Console.print("the first hit is at {orbit.hits[0].point}")
}
```

It prints:

    closed after walls [2, 1, 0, 2, 3, 0]
    the first hit is at (7/3, 3)

## Tracing a ball

A `Room` is made from a list of walls. Each is known by its place in the list, and is a mirror on both sides. `outline` returns a polygon's sides, and you can add more `Segment`s for islands or loose mirrors. `Room` fails if a wall has no length, or if two overlap.

`Point(1, 2, over: 3)` is the point (1/3, 2/3), and `Point.of` takes two `Fraction`s, which `Fraction.parse` can read from "-2/3" or "0.125". A point's `x()` and `y()` are fractions, which have `to_float()`. A `Direction` has no speed, so (2, 4) equals (1, 2), and `Direction.between(a, b)` aims from one point at another.

`room.trace(start, limits)` returns an `Orbit`. That has the `hits`, the order of `walls()`, the `legs()` to draw, the `last_ray()` and an `ending`:

| Ending | Meaning |
|-|-|
| `:closed` | The ball is back at its start, in its starting direction. The hits are one whole period. |
| `:corner(point)` | It hit the end of a wall, or a point on two walls. Even a loose wall's tip, or a joint in a straight wall, is a corner. |
| `:escaped` | No wall is ahead. |
| `:bounce_limit` | The call has added `Limits.bounces` hits, 10,000 by default, and there would be another. |
| `:fraction_limit` | The next hit would need a number of more than `Limits.bits` bits, 4,096 by default. A point's coordinates are measured over their common denominator. |

**A start is never a hit, so a ball that starts on a wall can leave the room.** It flies off on the side that it's aimed at. In the box, a ball from (2, 0) going (1, -1) escapes with no hits, so aim it inward.

## Finding shots

```stet
import geometry/bounces { Point, Room, outline }

fn main() {
  room = Room(outline([Point(0, 0), Point(4, 0), Point(4, 3), Point(0, 3)]))
  for range in room.aims(Point(1, 1), [1, 2, 3]) {
    Console.print("aim {range}, such as {range.simplest()}")
  }

  Console.print("the cycles are {room.cycles(4)}")
  for family in room.closed_orbits([1, 2, 3, 0]) {
    Console.print("{family}, such as {family.simplest()}")
  }
}
```

It prints:

    aim between (7, 2) and (3, 2), such as (2, 1)
    the cycles are [[0, 2], [1, 3], [0, 1, 2, 3], [0, 3, 2, 1]]
    a band between (0, 0) and (4, 0), such as (2, 0) heading (4, 3)

- `aims(origin, walls)` returns the ranges of directions in which a shot's first hits are those walls. There may be none, or several if something is in the way. A range leaves out its edges, `from` and `to`.
- `unfold(walls)` returns the room and its reflected copies, through which such a shot is a straight line.
- `cycles(hits)` lists each cycle of at most that many walls that `trace` can report as one whole period. Each is in the rotation that comes first, and they're in order of length and then of wall numbers.
- `closed_orbits(cycle)` returns the families of starts that play a cycle. Each family has a `simplest()` start to give to `trace`.

## What's proved

The claims are written in plain geometry, and `stet prove --list-claims` lists them. They're about calls that return, and take the `big` library's arithmetic as given, apart from its greatest common divisor. `trace`, `carry_on`, `advance`, `aims` and a range's `simplest()` are also proved to end.

- **Rooms.** A room has the walls and portals that you gave it. Each wall has some length, and no two overlap. `Room` refuses only for a fault that's there, and names the walls at fault.
- **Hits.** The ball flies straight to the first wall in its way, and leaves at the angle at which it arrived. It leaves a mirror from the point that it hit, and a portal's partner at the same share of its length. `walls()`, `legs()` and `last_ray()` follow the hits and the ending.
- **Endings.** Each ending means what the table says. A path stops at the first corner that the ball hits or that a portal puts it out at, and `room.is_corner` finds exactly the corners. Otherwise it closes the first time that the ball is exactly back at its start, in its starting direction.
- **Limits.** The hits that a call adds are within both limits, and a hit's `bits()` counts the binary digits of its largest number. A limit is the ending only if the path hasn't closed, and its next hit isn't at a corner and would pass that limit. Other limits would change no hit, but only how many there are.
- **Carrying on.** `advance` and `carry_on` agree. They keep the start and the old hits, and change only an orbit that a limit cut short. If the orbit was traced in that room, and only ever carried on there, the whole path keeps the rules above. If its old hits also fit the limit on bits, it's exactly what `trace` returns in one go.
- **Aiming.** Every aim in a range hits the walls in order, and every aim that does is in a range, though `aims` lets a closed orbit go around again. The ranges are in counterclockwise order, and no two overlap. A range `has` just the aims strictly between its edges, and its `simplest()` is one of those with the smallest numbers.
- **Unfolding.** Each copy has the room's shape, is within the limit on bits, and is joined to the one before along the wall that was hit, where a portal's partner is laid. A mirror or a flipped portal turns it over, and any other portal doesn't.
- **Closed orbits.** A band's `start_at` gives a start just for the points strictly between its ends, and from that very point. The listed cycles are within your number of hits, in their first rotations and in order, so none is there twice.
- **Errors.** `aims`, `unfold` and `closed_orbits` refuse a wall that isn't there, and name it. `aims` and `closed_orbits` refuse an empty list. The only other error from those or from `cycles` is about the limit on bits.
- **Numbers.** Making fractions, points and directions from whole numbers is exact. So are a fraction's arithmetic and `compare`, and a point's `x()` and `y()`. `outline` joins each corner to the next.

Some rules are checked on every call instead. `closed_orbits` traces each family's simplest start, and panics unless it plays the cycle. `cycles` lists a cycle only once it has traced an orbit with that period. The proofs also rely on checks that a common factor leaves no remainder, and that walls have been sorted.

## What's only tested

Most of these are tested in random rooms, against tracing or a separate, plain model.

- A path that repeats always comes back to its start, so no cycle goes unnoticed.
- `closed_orbits` leaves out no start, and `cycles` leaves out no cycle.
- A band's other starts play the cycle, and its simplest has the smallest denominator. Bands are in order, and as long as they can be.
- Families are equal just as is said below, and renumbering the walls changes no closed orbit.
- A shot along a range's edge hits a corner, and a traced path is a straight line through `unfold`'s copies.
- A search gives up only when a copy is over the limit on bits, and its error names that copy.
- Numbers are in lowest terms, which `==` and the limit on bits rely on.
- Speed, `Fraction.parse`, floats and printing are only tested too, and so is the absence of panics.

## Details

### Portals

`Room(walls, [Portal { first: 1, second: 3 }])` pairs two walls, of any length and slant. The ball comes out of one at the angle at which it went into the other, and at the same share of its length. In the box that makes a tube, or with `is_flipped: true` a Möbius strip. `Room` fails if a portal names a wall that's missing or already paired, or pairs one with itself.

**Which way the two walls run matters.** Looking from a wall's `from` to its `to`, a ball that goes into the left side of one comes out of the left side of the other. So it stays inside one `outline`. But list an island's corners the opposite way round from the room's, or a portal between the two will put the ball inside the island or outside the room. `wall.reversed()` turns one wall around.

### Families

A start plays a cycle if its first hits are those walls, and it leaves the last of them from its starting point, in its starting direction. It may have closed sooner and gone around again. So it lies on the last wall, or on that wall's partner if it's a portal, but never at a corner. The families are in order along that wall.

A family is `:lone(start)` or `:band(band)`. A band has a start at every point strictly between `band.from` and `band.to`, which `band.start_at(point)` returns. The simplest is at the point whose share of the whole wall's length has the smallest denominator.

**Two families from one room are equal just when they hold the same starts,** in both point and direction, whichever cycles they came from. So `==` or a `Set` removes duplicates. Families with different starts are never equal, even from different rooms. Bands with the same starts from different rooms are equal only if their walls have the same `from` and `to`.

**An orbit whose start can't be written in fractions is left out,** and `cycles` doesn't count it either. That can happen with portals of unequal length.

### The limit on bits in a search

`aims`, `unfold`, `closed_orbits` and `cycles` take `bits` as a last argument, with the same default as `trace`. They fail if a copy of the room outgrows it, and the error says after how many walls.

**Tracing a start that a search gave you may need more bits than the search did.** The orbit then ends as `:fraction_limit`, though the start does close. Carry it on or trace it with a higher limit. `Limits { bounces: cycle.size, bits: Size.largest() }` is always enough.

### Carrying on, and animating balls

If a limit cut an orbit short, `room.advance(edit orbit, limits)` adds its next hits in place, and `room.carry_on(orbit, limits)` returns it with them. The limits are for the new hits alone, and the orbit still closes at its first start. **It's up to you to give the room that the orbit was traced in.** That isn't checked, and another room can give a false `:closed`.

`advance` is the fast way to animate, since it takes time for its new hits alone, wherever you keep the orbit:

```stet
import geometry/bounces { Direction, Limits, Point, Ray, Room, outline }

fn main() {
  room = Room(outline([Point(0, 0), Point(4, 0), Point(4, 3), Point(0, 3)]))
  aims = [Direction(1_000_003, 1_700_021), Direction(1_700_021, 1_000_003)]
  starts = aims.map(direction => Ray { origin: Point(11, 7, over: 77), direction })
  ten = Limits { bounces: 10 }

  var paths = starts.map(start => room.trace(start, ten))
  var by_number = Map.of_pairs([(1, paths[0]), (2, paths[1])])
  for _ in 0..1000 {
    // In a table, by number.
    for number in 1..=2 { room.advance(edit by_number[number], ten) }

    // In a list, in turn.
    for edit path in paths { room.advance(edit path, ten) }

    // In a list, in parallel.
    paths.parallel_each((_, path) => room.advance(edit path, ten))
  }

  Console.print("{by_number[1].hits.size} hits in the table, and {paths[0].hits.size} in the list")
}
```

It prints:

    10010 hits in the table, and 20010 in the list

`walls()` and `legs()` go through the whole path, so an animation should read just the new `hits`.

`path = room.carry_on(path, limits)` is as fast if `path` is a variable of your own. But `carry_on` has to copy the old hits whenever something else still holds them. So **these forms get slower with every frame:**

| Slow | Write instead |
|-|-|
| `by_number[n] = room.carry_on(by_number[n], ten)`, or the same with `get` and `put` | `room.advance(edit by_number[n], ten)` |
| `paths = paths.map(path => room.carry_on(path, ten))` | `for edit path in paths { room.advance(edit path, ten) }` |
| The same with `parallel.map` or `cores.map` | `paths.parallel_each((_, path) => room.advance(edit path, ten))` |
| The same with `tasks.map` | `tasks.each(edit paths, (_, path) => room.advance(edit path, ten))` |
| `paths[i] = room.carry_on(paths[i], ten)`, under `stet run` or `stet build --dev` | `room.advance(edit paths[i], ten)` |
| `path = helper(room, path)`, in those builds, if the helper's parameter isn't marked `take` | A helper that has `edit path`, and calls `advance` |
| Keeping the old orbit as well as the new one | Keep the old `hits.size`, since those hits never change |

### Timings

Each bounce looks at every wall. Among four walls it takes about 4 µs, or 50 µs at 2,000 bits. Among 10,000 it takes 3 to 6 ms, or up to 150 ms at 2,000 bits. Carrying on in batches of ten takes about 1.1 times as long as tracing in one go, and in batches of one about twice as long.

**`cycles` gets slow quickly.** In the rooms that were measured, twice the hits or twice the walls took 7 to 10 times as long. A triangle took 0.03 s for 30 hits and 2.5 s for 120, and a convex room of 100 walls took 1 s for 2 hits and 19 s for 4.

The time for `closed_orbits` grows with the cycle's length times the room's walls, in whatever order those are listed. A cycle of 10,000 hits in a square takes 0.2 s, and one of two hits among 10,000 posts takes 0.1 s if few bands get through. **Each family in the answer costs up to as much again,** so 1,001 bands take 0.5 s, and 10,001 take a minute.

## Working on the package

NOTES.md has the rules that must always hold, and the finer ones that aren't given here.

| Place | What it holds |
|-|-|
| bounces.stet | It names all that a user can import. |
| tracing.stet, unfolding.stet, closed_orbits.stet and cycles.stet | These have a room's calls. |
| point_shots.stet, fan_shots.stet and wall_shots.stet | These follow many shots at once: from one point for `aims`, in a row for the bands of `closed_orbits`, and from anywhere on a wall for `cycles`. |
| meaning.stet, the files that end in rules.stet, and proofs/ | These define the claims' terms, and prove the lemmas. |
| tests/ | `stet test` runs these tests of the public calls, and each .tests file beside a module. They share the helpers in shapes.tests, scenes.tests and model.tests. |
| test/ | `stet test --scripts` also runs these programs, which try the largest inputs, optimized and against a real clock. Stet requires this folder's name. |
| demo/ | It has the examples above, and a gallery of orbits. `stet run demo/gallery.stet > gallery.svg` draws that. |
