// However an orbit is kept, advancing it takes time for its new hits alone. Tests aren't
// optimized, so this can't pass just because the optimizer happened to spare a copy.

import bounces { Limits, Orbit, Point, Room }
import tasks
import ./shapes { shot, square }

type Way =
  | variable
  | helper
  | field
  | optional
  | list_item
  | list
  | table_entry
  | table
  | tasks
  | threads

data Ball { orbit: Orbit }

fn step(room: Room, edit orbit: Orbit) { room.advance(edit orbit, Limits { bounces: 1 }) }

fn advanced(room: Room, take orbit: Orbit, way: Way, frames: Size) -> Orbit {
  one = Limits { bounces: 1 }
  match way {
    :variable => {
      for _ in 0..frames { room.advance(edit orbit, one) }
      orbit
    }
    :helper => {
      for _ in 0..frames { step(room, edit orbit) }
      orbit
    }
    :field => {
      var ball = Ball { orbit }
      for _ in 0..frames { room.advance(edit ball.orbit, one) }
      ball.orbit
    }
    :optional => {
      var held: Orbit? = orbit
      for _ in 0..frames {
        if edit held is some(path) { room.advance(edit path, one) }
      }

      held else panic("it's never taken out")
    }
    :list_item => {
      var paths: List<Orbit> = [orbit]
      for _ in 0..frames { room.advance(edit paths[0], one) }
      paths[0]
    }
    :list => {
      var paths: List<Orbit> = [orbit]
      for _ in 0..frames {
        for edit path in paths { room.advance(edit path, one) }
      }

      paths[0]
    }
    :table_entry => {
      var by_number = Map.of_pairs([(7, orbit)])
      for _ in 0..frames { room.advance(edit by_number[7], one) }
      by_number[7]
    }
    :table => {
      var by_number = Map.of_pairs([(7, orbit)])
      for _ in 0..frames {
        for _, edit path in by_number { room.advance(edit path, one) }
      }

      by_number[7]
    }
    :tasks => {
      var paths: List<Orbit> = [copy orbit, orbit]
      for _ in 0..frames {
        tasks.each(edit paths, (_, path) => room.advance(edit path, one))
      }

      paths[1]
    }
    :threads => {
      var paths: List<Orbit> = [copy orbit, orbit]
      for _ in 0..frames {
        paths.parallel_each((_, path) => room.advance(edit path, one))
      }

      paths[1]
    }
  }
}

// The new hits take a fraction of a second. Copying the old ones for each would take minutes.
test "an orbit's old hits cost nothing, however it's kept" {
  set_time_limit(30s)
  room = Room(square(4))
  start = shot(Point(11, 7, over: 77), 1_000_003, 1_700_021)
  short = room.trace(start, Limits { bounces: 1 })

  // Only the last of the old hits decides the new ones, so the rest needn't be traced.
  long = Orbit { ..short, hits: List.filled(200_000, short.hits[0]) }
  orbit = advanced(room, long, each(Way.all), 5000)
  expect orbit.hits[199_999..] == room.trace(start, Limits { bounces: 5001 }).hits
}
