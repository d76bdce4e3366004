# Reviews

## 2027-01-09, at fa45fde

One bug, which is about speed. I saw no wrong answer and no panic.

### Bug

**Carrying on takes minutes if the orbits are in a `Map`, or are advanced with `map`.**

The input is case 7 of the ticket "Carry an orbit on", in a program made by `stet build`:

```stet
room = Room(outline([Point(0, 0), Point(4, 0), Point(4, 3), Point(0, 3)]))
start = Ray { origin: Point(11, 7, over: 77), direction: Direction(1_000_003, 1_700_021) }
ten = Limits { bounces: 10 }

var by_id = Map.of_pairs([(0, room.trace(start, ten))])
for _ in 0..19_999 { by_id[0] = room.carry_on(by_id[0], ten) }

var paths: List<Orbit> = [room.trace(start, ten)]
for _ in 0..19_999 { paths = paths.map(path => room.carry_on(path, ten)) }
```

- **The right answer:** each loop takes about as long as with the orbit in a plain variable, which was 0.9 s in the same runs. The ticket allows ten seconds. README.md says that the time doesn't depend on the old hits if you replace the orbit, and warns only about going on using the old one. Both loops replace it, as an animation of several balls would.
- **What it did:** each loop took 384 s on a busy machine, and gave the right hits. Twice the batches take about four times as long: 0.6 s for 1,000, 2 to 3 s for 2,000 and 7 s for 4,000. `stet check` warns the caller about the first loop, and says nothing about the second.

It was fast with the orbit in a variable, a field, an optional, a list's item, an `edit` parameter or a `for edit` loop.

### Known gaps, for the owner to decide

README.md or NOTES.md names each of these, so they aren't counted as bugs.

1. **Carrying on in the wrong room can give a false `:closed`, with no warning.** In the box above, trace (1, 1) going (2, 3) for 2 bounces. Add a wall from (0, 3/2) to (4, 3/2), and carry on for 10. The orbit is called closed after walls 2, 1, 0, 4, 0, 4, 3, 0, which is a period of neither room, and its first two legs cross the new wall. A program that lets someone edit walls during an animation would meet this.
2. **A portal to an island can lose the ball, with no warning.** Take the square from (0, 0) to (10, 10) and the island from (4, 4) to (6, 6), both listed counterclockwise from the lower left, and pair walls 1 and 4. A ball from (5, 1) going (0, 1) comes out at (10, 5), heading out of the room, and escapes.
3. **A joint in a straight wall stops the ball.** In the outline (0, 0), (2, 0), (4, 0), (4, 3), (0, 3), a ball from (1, 1) going (1, -1) ends at the corner (2, 0), though the floor is flat there.
4. **Rooms with many walls are slow to search.** In a box with a fence of 10,000 posts across it, `closed_orbits([2, 0])` took 185 s, where `aims` through the same fence took 0.03 s. `cycles(4)` took 24 s in a convex room of 100 walls.

### What I tried

All of it was from an outside program that added the package as README.md says.

- **Random rooms, against a separate model in Python's fractions.** The 1,450 rooms had crossing and loose walls, flipped and unequal portals, starts on walls and corners, and coordinates of up to 25 digits. I compared paths that were traced and carried on under mixed limits, 25,000 aims in and around ranges, and `closed_orbits` and `cycles` on 479,000 sequences of walls. All agreed.
- **Known answers.** In 2,200 more rooms, tracing found 48,000 closed orbits of up to 16 hits. Each was in `cycles`, and its start was in `closed_orbits`.
- **Edges and sizes.** A room with no walls, limits of 0 and 2^56, sequences of 10,000 walls, `cycles(100)` in a box and a torus, a room of 1,000 sides, and a cycle whose only orbit isn't in fractions.
- **Numbers.** 35 odd texts for `Fraction.parse`, and 3,000 long fractions against Python's lowest terms and floats.
- **The demos.** README.md's example prints what it says, and the gallery is well-formed SVG.
