# Notes

## Open questions about the spec
None.

## Rules that must always hold
1. An orbit is called closed only when the ball is back at exactly its starting point, going in exactly its starting direction.
2. The ball never goes through a wall. It flies straight to the first one in its way.
3. The ball leaves a mirror or a portal at exactly the angle at which it arrived.
4. A ball that hits a corner stops there, and the path says so.
5. A limit only cuts a path short. The hits that a call adds are within its limits, and nothing is rounded.
6. Every aim in a range hits the walls that I asked for, in order, and no aim that does is left out.
7. Every start that I'm given traces to a closed orbit that plays my cycle, and no start in fractions that plays it is left out.
8. A room's list has just the cycles, up to my number of hits, that tracing can report as closed, each once.
9. Carrying an orbit on never changes its start, or a hit that it already has.
10. No hit is skipped or repeated where two stretches join.
11. Carrying an orbit on in a way that the README recommends takes time for its new hits alone.
12. Two families from one room are equal just when they hold the same starts.
13. Numbering the walls differently changes no closed orbit, apart from its walls' numbers.

## Other rules that a user would notice
- A corner is any end of a wall, and any point that two walls share. So the tip of a free-standing wall is one, and so is the joint of two walls that lie in a straight line.
- A portal pairs two of the room's walls. The ball leaves one at the angle at which it met the other, and at the same share of its length, so the two needn't be equally long.
- The side of a portal that the ball comes out of goes by the way that each wall runs: left to left, and right to right. So a portal between a room and an island that are both listed counterclockwise lets the ball out of the room, with no warning.
- The caller sets the fractions' limit, in bits, and a limit on bounces.
- Aiming's answer is a list of ranges, since something may stand in the way.
- The ball may start anywhere, including on a wall, at a corner or outside the room. One that starts on a portal flies away from it, and doesn't go through.
- A ball that runs along a wall ends at the next corner.
- A corner isn't listed among the hits. But if a portal puts the ball out at a corner, the hit on the portal is listed, and the path ends at the exit.
- A ball that comes back to the corner that it started from has hit a corner, and its orbit isn't closed.
- A ball that starts on a wall, and later gets to that point from the wall's other side, is about to turn. That doesn't close its orbit, even in its starting direction.
- An orbit that starts on a wall has that wall as its last hit, or that wall's partner if it's a portal.
- If a path closes, escapes or hits a corner just as it reaches a limit, that is its ending, and not the limit.
- A hit on a portal has to be within the limits, even if the portal would put the ball out at a corner.
- If the next hit would pass both limits, the ending is the limit on bounces.
- The limit on bits applies to hits. The start, the walls and a final corner aren't measured when tracing.
- An orbit that's carried on and stops at a limit again names the limit that stopped the new stretch, even if that has no hits. So carrying one that outgrew its bits on for 0 bounces makes it end at the limit on bounces.
- When aiming, only the room and its copies are measured, so a range's edges may need more bits than the limit.
- `aims` lets a closed orbit go around again, so a sequence may be longer than a shot's period. It refuses an empty sequence.
- For `aims`, a shot that a portal puts out at a corner has hit that portal, and nothing after it.
- A wall can't be paired with itself.
- A start plays a cycle if its first hits are those walls, in order, and it leaves the last of them from exactly its starting point, in exactly its starting direction. It may have closed sooner and gone around again. It's never at a corner.
- A cycle's starts are listed along its last wall, or that wall's partner, from the wall's first end to its second. A band leaves out its ends and is as long as it can be, so two bands may share an end.
- A band's simplest start is at the point whose share of the whole wall's length has the smallest denominator. It may be one that closes sooner than the rest of the band.
- An orbit whose start can't be written in fractions is left out, and so is a cycle that only such an orbit plays.
- A room's list has each cycle in the rotation that comes first, with shorter cycles first, and those of one length in the order of their wall numbers. A cycle played backward is another cycle, unless it's a rotation. A doubled cycle is listed only if some orbit needs both rounds to close.
- `closed_orbits` needs the room and its copy behind each wall of the cycle but the last, even if the answer is empty. `cycles` needs the copy behind each sequence that's shorter than its number of hits, that some shot hits, and that could begin a cycle's first rotation. Only those are measured.
