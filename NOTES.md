# Notes

## Open questions about the spec
- **What is a corner?** We take it to be any end of a wall, and any point that two walls share. So the tip of a free-standing wall is one, and so is the joint of two walls that lie in a straight line.
- **How do portals turn the ball?** A portal pairs two of the room's walls. The ball leaves one at the angle at which it met the other, and at the same share of its length, so the two needn't be equally long.
- **What is the fractions' limit?** The spec gives none, so the caller sets it, in bits. The caller also sets a limit on bounces, since a path that never closes would otherwise never be returned.
- **Is there one aiming range?** Not if something stands in the way, so the answer is a list of ranges.

## Rules that must always hold
1. An orbit is called closed only when the ball is back at exactly its starting point, going in exactly its starting direction.
2. The ball never goes through a wall. It flies straight to the first one in its way.
3. The ball leaves a mirror or a portal at exactly the angle at which it arrived.
4. A ball that hits a corner stops there, and the path says so.
5. A limit only cuts a path short. What's returned is within the limit, and nothing in it is rounded.
6. Every aim in a range hits the walls that I asked for, in order, and no aim that does is left out.
