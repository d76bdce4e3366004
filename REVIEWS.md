# Reviews

## 2027-01-09, at fa45fde

One bug, which is about speed. I saw no wrong answer and no panic.

### Bug

**Carrying on takes minutes if the orbits are in a `Map`, or are advanced with `map`.**

The input is case 7 of the ticket "Carry an orbit on", in a program made by `stet build`:

```stet
room = Room(outline([Point(0, 0), Point(4, 0), Point(4, 3), Point(0, 3)]))
start = Ray { origin: Point(11, 7, over: 77), direction: Direction(1_000_003, 1_700_021) }
ten = Limits { bounces: 10 }

var by_id = Map.of_pairs([(0, room.trace(start, ten))])
for _ in 0..19_999 { by_id[0] = room.carry_on(by_id[0], ten) }

var paths: List<Orbit> = [room.trace(start, ten)]
for _ in 0..19_999 { paths = paths.map(path => room.carry_on(path, ten)) }
```

- **The right answer:** each loop takes about as long as with the orbit in a plain variable, which was 0.9 s in the same runs. The ticket allows ten seconds. README.md says that the time doesn't depend on the old hits if you replace the orbit, and warns only about going on using the old one. Both loops replace it, as an animation of several balls would.
- **What it did:** each loop took 384 s on a busy machine, and gave the right hits. Twice the batches take about four times as long: 0.6 s for 1,000, 2 to 3 s for 2,000 and 7 s for 4,000. `stet check` warns the caller about the first loop, and says nothing about the second.

It was fast with the orbit in a variable, a field, an optional, a list's item, an `edit` parameter or a `for edit` loop.

### Known gaps, for the owner to decide

README.md or NOTES.md names each of these, so they aren't counted as bugs.

1. **Carrying on in the wrong room can give a false `:closed`, with no warning.** In the box above, trace (1, 1) going (2, 3) for 2 bounces. Add a wall from (0, 3/2) to (4, 3/2), and carry on for 10. The orbit is called closed after walls 2, 1, 0, 4, 0, 4, 3, 0, which is a period of neither room, and its first two legs cross the new wall. A program that lets someone edit walls during an animation would meet this.
2. **A portal to an island can lose the ball, with no warning.** Take the square from (0, 0) to (10, 10) and the island from (4, 4) to (6, 6), both listed counterclockwise from the lower left, and pair walls 1 and 4. A ball from (5, 1) going (0, 1) comes out at (10, 5), heading out of the room, and escapes.
3. **A joint in a straight wall stops the ball.** In the outline (0, 0), (2, 0), (4, 0), (4, 3), (0, 3), a ball from (1, 1) going (1, -1) ends at the corner (2, 0), though the floor is flat there.
4. **Rooms with many walls are slow to search.** In a box with a fence of 10,000 posts across it, `closed_orbits([2, 0])` took 185 s, where `aims` through the same fence took 0.03 s. `cycles(4)` took 24 s in a convex room of 100 walls.

### What I tried

All of it was from an outside program that added the package as README.md says.

- **Random rooms, against a separate model in Python's fractions.** The 1,450 rooms had crossing and loose walls, flipped and unequal portals, starts on walls and corners, and coordinates of up to 25 digits. I compared paths that were traced and carried on under mixed limits, 25,000 aims in and around ranges, and `closed_orbits` and `cycles` on 479,000 sequences of walls. All agreed.
- **Known answers.** In 2,200 more rooms, tracing found 48,000 closed orbits of up to 16 hits. Each was in `cycles`, and its start was in `closed_orbits`.
- **Edges and sizes.** A room with no walls, limits of 0 and 2^56, sequences of 10,000 walls, `cycles(100)` in a box and a torus, a room of 1,000 sides, and a cycle whose only orbit isn't in fractions.
- **Numbers.** 35 odd texts for `Fraction.parse`, and 3,000 long fractions against Python's lowest terms and floats.
- **The demos.** README.md's example prints what it says, and the gallery is well-formed SVG.

## 2027-01-09, at a574fae

A second review of the same code, which looked where the first didn't. I found no new bug, and saw no wrong answer and no panic.

### The bug above is still there

Its `paths.map(…)` loop took 249 s, against 0.4 s with the orbit in a plain variable. Two more forms are slow in the same way, for whoever fixes it to try:

- `paths = tasks.map(paths, path => room.carry_on(path, ten))` took 261 s on that input, and `stet check` says nothing about it.
- A helper that gets the orbit without `take`, called as `path = helper(room, path)`, is fast after `stet build`. But under `stet run` or `stet build --dev`, 1,000 batches took 0.7 s and 2,000 took 2.6 s, against 0.04 s and 0.09 s without the helper. `stet check` does warn about this one.

It was fast in a variant's case, a closure, a record update and a `catch`, and with limits that are worked out from the orbit itself.

### More gaps, for the owner to decide

No document rules out the first three, and the last adds to gap 4 above. The box is (0, 0), (4, 0), (4, 3), (0, 3).

1. **A ball that starts on a wall, heading into it, leaves the room.** In the box, (2, 0) going (1, -1) escapes with no hits. NOTES.md says that a start isn't a hit. A program that lets someone put the ball on a wall and aim it freely would meet this.
2. **A start from `closed_orbits` may not close under the limit that it was found with.** Take the triangle (0, 0), (4, 0), (1, 4), with a flipped portal between walls 0 and 1. `closed_orbits([1], 3)` gives (16/9, 0) going (1, 2), and tracing that with 3 bits outgrows the limit. NOTES.md says so, and README.md doesn't. With the tightest limit that `closed_orbits` accepted, I saw this 424 times. I couldn't make it happen at the default limit.
3. **Two bands with the same starts can be unequal.** In the box, `closed_orbits([0, 2])` and `closed_orbits([0, 2, 0, 2])` both print as a band between (4, 3) and (0, 3), but `==` is false. No document says what `==` means for bands, so a caller who removes duplicates with it would keep both.
4. **`closed_orbits` can be slow even when it finds no band.** README.md gives its time by the number of bands. In a box with a fence of 10,000 posts, and one more wall right across it, the cycle 2, 0 has none. That took 18 s with the long wall listed after the posts, and 0.03 s with it before them.

### What I tried

All of it was from an outside program, apart from the gallery and the package's own release.

- **Longer cycles, by changing one thing.** In 346 random rooms, with loose and crossing walls and unequal portals, `cycles(20)` listed 26,727 cycles. Each list held every cycle's reverse. It stayed the same when the walls were renumbered and turned around, and the room was moved, turned, scaled or mirrored.
- **Known answers.** The box has 2,520 cycles of up to 128 hits and the torus 11,224 of up to 96, as counting coprime pairs says. Tracing found 2,250 closed orbits of more than 16 hits, and `closed_orbits` had each one's start. In rooms without portals, 7,276 shots at a band's end or a hair inside it failed or closed as they should.
- **Paths that settle into a rhythm without closing.** Of 3,249, all but 17 repeated a cycle that was listed once or doubled. Four of those later left their rhythm, and the other 13 were listed doubled when `cycles` was allowed enough hits.
- **The limit on bits.** In 11,688 calls, `cycles` and `closed_orbits` gave the whole answer or failed, and never part of one. `closed_orbits` failed just at the first copy that was over the limit.
- **Time.** `cycles` in 15 rooms, with islands and unequal portals, grew by no more than about the fourth power of the hits. `aims` for 10,000 hits in a slanted room took 1.2 s. I also tried rooms of 3,600 walls, and polygons with 17-digit coordinates.
- **Numbers.** Arithmetic, printing and floats agreed with Python on 20,000 pairs of fractions, made from numbers near powers of two, Fibonacci numbers and runs of one bits.
- **Other ways to use it.** JavaScript and WebAssembly builds agreed with each other, and carrying on stayed linear in both. 200 tasks traced in one room at once. `stet release` passes for the package and for a caller, and so does the caller's `stet prove deps`. I drew the gallery's lines, and its nine pictures look right.
