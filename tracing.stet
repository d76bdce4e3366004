// Follows a ball from wall to wall.

part of room

// About 1,200 decimal digits.
const default_bits = 4096

pub data Limits {
  // The most hits that one call may add to a path.
  bounces: Size = 10_000,
  // The most bits that a point or a direction may need. Slanted walls tend to add a few on each
  // bounce, and each bounce then takes longer than the last.
  bits: Size = default_bits,
}

// The ball arrived at `point` on a wall, and went on as `leaving`, which is from the same point
// unless the wall is a portal.
pub data Hit { wall: Size, point: Point, leaving: Ray }

// Returns the size of the hit's largest number, which is what Limits.bits limits.
pub fn Hit.bits(self) -> Int {
  claim result == bits_of(self)

  proof larger_has_more_bits(largest_in(@leaving.origin), extent(heading(@leaving.direction)))
  max(@point.bits(), max(@leaving.origin.bits(), @leaving.direction.bits()))
}

pub type Ending =
  // The ball is back at its start with the same direction, so the hits are one whole period.
  | closed
  | corner(Point)
  // No wall is ahead.
  | escaped
  // Another hit would be more than Limits.bounces.
  | bounce_limit
  // The next hit needs more than Limits.bits.
  | fraction_limit

pub Ending is Shown {
  fn text(self) -> Text {
    match self {
      :closed => "closed"
      :corner(point) => "ended at the corner {point}"
      :escaped => "escaped"
      :bounce_limit => "reached the limit on bounces"
      :fraction_limit => "outgrew the limit on bits"
    }
  }
}

// A ball's path, and why it ends.
pub data Orbit { start: Ray, hits: List<Hit>, ending: Ending }

// Follows a ball until its path ends. It may start on a wall or at a corner, which isn't a hit.
pub fn Room.trace(self, start: Ray, limits: Limits = Limits {}) -> Orbit {
  claim terminates
  claim result.start == start

  // Each hit follows from the one before, the ending is true, and the path is within the limits.
  claim @is_traced(result) and @keeps_limits(result, 0, limits)

  @trace_after(start, [], limits)
}

// Follows the ball on from an orbit that a limit cut short, and returns any other as it is. The
// orbit must have been traced in this room. The limits are for the new hits alone.
//
// The old hits are copied if anything else still holds them, as a Map or a list that's being mapped
// does. To carry an orbit on again and again, use `advance`.
pub fn Room.carry_on(self, take orbit: Orbit, limits: Limits = Limits {}) -> Orbit {
  spec before = old orbit
  claim terminates

  // The start and the old hits never change, even in the wrong room.
  claim result.start == before.start
  claim result.hits.size >= before.hits.size and result.hits[..before.hits.size] == before.hits

  // Only an orbit that a limit cut short goes on, and the limits are for its new hits.
  claim if is_cut_short(before) {
    @keeps_limits(result, before.hits.size, limits)
  } else {
    result == before
  }

  // The whole path keeps tracing's rules, across the join too, so it can be carried on again.
  claim if @is_traced(before) { @is_traced(result) }

  if orbit.ending is not (:bounce_limit | :fraction_limit) { return orbit }
  @trace_after(orbit.start, take orbit.hits, limits)
}

// Carries an orbit on in place. That takes time for the new hits alone, wherever the orbit is kept.
pub fn Room.advance(self, edit orbit: Orbit, limits: Limits = Limits {}) {
  claim terminates
  claim orbit == @carry_on(old orbit, limits)

  orbit = @carry_on(orbit, limits)
}

// Adds to the hits that a ball has made so far. Wherever they left it, it closes only at `start`.
fn Room.trace_after(self, start: Ray, take hits: List<Hit>, limits: Limits) -> Orbit {
  spec done = (old hits).size
  spec is_sound = @is_traced_so_far(start, old hits)
  claim terminates
  claim result.start == start
  claim result.hits.size >= done and result.hits[..done] == old hits
  claim @keeps_limits(result, done, limits)
  claim if is_sound { @is_traced(result) }

  most_hits = hits.size + limits.bounces
  var ray = hits.last()?.leaving else start
  loop {
    decreases most_hits - hits.size
    invariant ray == ray_before(start, hits, hits.size)
    invariant if is_sound { @is_traced_so_far(start, hits) }

    touch = ray.first_touch(@walls) else {
      proof if is_sound and hits.size > 0 and @comes_back(ray, start) {
        @cannot_escape(ray, start, hits[0].point)
      }

      return Orbit { start, hits, ending: :escaped }
    }

    if not hits.is_empty() and repeats(start, ray, touch.point) {
      prove every wall in @walls { is_clear_of(start.origin, wall, ray) } by {
        earlier_is_clear(start.origin, touch.point, wall, ray)
      }

      return Orbit { start, hits, ending: :closed }
    }

    if @is_corner(touch.point) { return Orbit { start, hits, ending: :corner(touch.point) } }
    if hits.size == most_hits { return Orbit { start, hits, ending: :bounce_limit } }
    leaving = @bounce(touch.wall, touch.point, ray.direction)
    hit = Hit { wall: touch.wall, point: touch.point, leaving }
    proof @hit_is_clear_shot(ray, hit)
    if hit.bits() > limits.bits { return Orbit { start, hits, ending: :fraction_limit } }
    ray = hit.leaving
    proof if is_sound { @one_more_hit(start, hits, hit) }
    hits.push(hit)

    // Another wall may touch a portal's exit just where the ball comes out.
    if ray.origin != touch.point and @is_corner(ray.origin) {
      return Orbit { start, hits, ending: :corner(ray.origin) }
    }
  }
}

// A limit only cuts a path short. Under any two limits, the hits are the same as far as both go.
pub proof fn limits_change_no_hit(room: Room, start: Ray, limits: Limits, others: Limits) {
  claim if room.trace(start, limits) returns a and room.trace(start, others) returns b {
    every i in 0..min(a.hits.size, b.hits.size) { a.hits[i] == b.hits[i] }
  }

  if room.trace(start, limits) returns a and room.trace(start, others) returns b {
    room.paths_agree(start, a.hits, b.hits, min(a.hits.size, b.hits.size))
  }
}

// Carrying an orbit on gives the very orbit that tracing gives in one go, with the same ending,
// provided that the old hits are within the limit on bits.
pub proof fn batches_change_nothing(room: Room, orbit: Orbit, more: Limits, total: Limits) {
  require room.is_traced(orbit)
  require total.bounces == orbit.hits.size + more.bounces, total.bits == more.bits
  require every hit in orbit.hits { bits_of(hit) <= more.bits }
  claim if room.carry_on(orbit, more) returns a and room.trace(orbit.start, total) returns b {
    a == b
  }

  if room.carry_on(orbit, more) returns a and room.trace(orbit.start, total) returns b {
    room.orbits_agree(a, b, total)
  }
}

// Returns true if the ball is in its starting state somewhere on its way to the next wall. At that
// wall itself it's about to turn, so arriving there doesn't count.
//
// No other state has to be remembered. A path can be run backward in just one way, so it can't join
// a cycle that it didn't start on.
fn repeats(start: Ray, ray: Ray, next_touch: Point) -> Bool {
  ray.direction.is_same_way(start.direction) and ray.passes(start.origin, next_touch)
}

// Returns the walls that were hit, in order.
pub fn Orbit.walls(self) -> List<Int> {
  claim result.size == @hits.size and every i, hit in @hits { result[i] == hit.wall }

  @hits.map(hit => hit.wall)
}

// Returns the ball as it left its last hit, which is where `carry_on` takes it up.
pub fn Orbit.last_ray(self) -> Ray {
  claim result == ray_before(@start, @hits, @hits.size)

  @hits.last()?.leaving else @start
}

// Returns the straight stretches of the path, for drawing. They end at the start if the orbit is
// closed, at the corner if it hit one, and otherwise at the last hit.
pub fn Orbit.legs(self) -> List<Segment> {
  spec last = ray_before(@start, @hits, @hits.size).origin
  spec end = if @ending is :corner(point) {
    point
  } else if @ending is :closed {
    @start.origin
  } else {
    last
  }

  claim result.size == @hits.size + Int(end != last)
  claim every i, hit in @hits {
    result[i] == Segment { from: ray_before(@start, @hits, i).origin, to: hit.point }
  }

  claim if end != last { result[@hits.size] == Segment { from: last, to: end } }

  var legs = List<Segment>(), from = @start.origin
  for hit in @hits {
    legs.push(Segment { from, to: hit.point })
    from = hit.leaving.origin
  }

  to = match @ending {
    :closed => @start.origin
    :corner(point) => point
    :escaped | :bounce_limit | :fraction_limit => from
  }

  if to != from { legs.push(Segment { from, to }) }
  legs
}
