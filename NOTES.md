# Notes

## Open questions about the spec
None.

## Rules that must always hold
1. An orbit is called closed only when the ball is back at exactly its starting point, going in exactly its starting direction.
2. The ball never goes through a wall. It flies straight to the first one in its way.
3. The ball leaves a mirror or a portal at exactly the angle at which it arrived.
4. A ball that hits a corner stops there, and the path says so.
5. A limit only cuts a path short. The hits that a call adds are within its limits, and nothing is rounded.
6. Every aim in a range hits the walls that I asked for, in order, and no aim that does is left out.
7. Every start that I'm given traces to a closed orbit that plays my cycle, and no start in fractions that plays it is left out.
8. A room's list has just the cycles, up to my number of hits, that tracing can report as closed, each once.
9. Carrying an orbit on never changes its start, or a hit that it already has.
10. No hit is skipped or repeated where two stretches join.
11. Carrying an orbit on in a way that the README recommends takes time for its new hits alone.
12. Two families from one room are equal just when they hold the same starts.
13. Numbering the walls differently changes no closed orbit, apart from its walls' numbers.

## Other rules that a user would notice
README.md gives the main ones. These are the rest.

### Tracing
- The ball may start anywhere, even at a corner or outside the room. One that starts on a portal flies away from it, and doesn't go through.
- A ball that runs along a wall ends at the next corner.
- A corner isn't listed among the hits. If a portal puts the ball out at a corner, the path ends at that exit, but the hit on the portal counts: it's listed, it has to be within the limits, and for `aims` it's the shot's last hit.
- Getting back to the start doesn't close an orbit if the start is a corner, since the ball has then hit a corner. Nor does reaching the starting wall from its other side, even in the starting direction, since the ball is about to turn.
- A closed orbit that starts on a wall has that wall as its last hit, or that wall's partner if it's a portal.

### Limits
- If the next hit would pass both limits, the ending is the limit on bounces.
- An orbit that's carried on and stops at a limit again names the limit that stopped the new stretch, even if that has no hits. So carrying one that outgrew its bits on for 0 bounces makes it end at the limit on bounces.
- Tracing measures only the hits, and not the start, the walls or a final corner. The searches measure only the room and its copies, so a range's edges may need more bits than the limit.
- `closed_orbits` measures the room and its copy behind each wall of the cycle but the last, even if the answer is empty. `cycles` measures the copy behind each sequence that's shorter than its number of hits, that some shot hits, and that could begin a cycle's first rotation.

### Closed orbits
- A cycle's families are listed from their wall's `from` to its `to`. Two bands may share an end.
- A band's simplest start may be one that closes sooner than the rest of the band.
- In a room's list, a cycle played backward is another cycle, unless it's a rotation. A doubled cycle is listed only if some orbit needs both rounds to close.
