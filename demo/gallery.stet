// Prints an SVG sheet of orbits. Under each is the rhythm of its first hits, in the walls' colors.
// The sixth picture is a bank shot, unfolded into a straight line. The last row has orbits that the
// package found by itself.

import bounces { Direction, Limits, Orbit, Point, Portal, Ray, Room, Segment, outline }
import markup

const panel_size = 400.0
const margin = 40.0

const colors: List<Text> = [
  "#ff6b6b", "#ffd166", "#06d6a0", "#4cc9f0", "#b388ff", "#ff9f68", "#f78fd1", "#b8e062",
]

fn main() {
  box = polygon([(0, 0), (12, 0), (12, 12), (0, 12)])
  octagon = polygon([(5, 0), (12, 0), (17, 5), (17, 12), (12, 17), (5, 17), (0, 12), (0, 5)])
  diamond = polygon([(6, 3), (9, 6), (6, 9), (3, 6)])
  triangle = polygon([(0, 0), (14, 0), (5, 12)])
  elbow = polygon([(0, 0), (12, 0), (12, 6), (6, 6), (6, 12), (0, 12)])

  var panels: List<Html> = [
    orbit_panel("Square", Room(box), shot(Point(1, 0, over: 2), 7, 11)),
    orbit_panel("Octagon", Room(octagon), shot(Point(17, 0, over: 2), 2, 5)),
    orbit_panel("Island", Room(box + diamond), shot(Point(7, 0, over: 3), 4, 9)),
    orbit_panel("Triangle", Room(triangle), shot(Point(4, 0), 5, 6)),
    orbit_panel(
      "Yellow-purple portal",
      Room(elbow, [Portal { first: 1, second: 4 }]),
      shot(Point(1, 0, over: 2), 5, 8),
    ),
    aim_panel(Room(polygon([(0, 0), (8, 0), (9, 5), (1, 6)])), Point(2, 2), [1, 2, 3]),
  ]

  irregular = Room(triangle)
  for cycle in irregular.cycles(30).last_items(3) {
    start = irregular.closed_orbits(cycle)[0].simplest()
    panels.push(orbit_panel("Found in the triangle", irregular, start))
  }

  var cells = List<Html>()
  for i, panel in panels {
    cells.push("<g transform='translate({i % 3 * 400} {i / 3 * 460})'>{panel}</g>")
  }

  sheet: Html = """
    <svg xmlns="http://www.w3.org/2000/svg" viewBox="0 0 1200 1380" stroke-linecap="round">
    <rect width="1200" height="1380" fill="#11151f"/>{cells}</svg>
    """

  Console.print(sheet.text())
}

fn polygon(corners: [(Int, Int)]) -> List<Segment> { outline(corners.map(((x, y)) => Point(x, y))) }

fn shot(origin: Point, x: Int, y: Int) -> Ray { Ray { origin, direction: Direction(x, y) } }

fn orbit_panel(title: Str, room: Room, start: Ray) -> Html {
  orbit = room.trace(start, Limits { bounces: 400, bits: 128 })
  view = View.around(room.walls)
  path = orbit.legs().map(leg => view.line(leg, "#dfe7f5", 0.7))
  ending = match orbit.ending {
    :closed => "closes"
    :corner(_) => "hits a corner"
    :escaped => "escapes"
    :bounce_limit => "is still going"
    :fraction_limit => "outgrows 128 bits"
  }

  label = caption("{title}: {ending} after {orbit.hits.size} hits")
  "{path}{view.walls(room.walls, 4.0)}{rhythm(orbit)}{label}"
}

fn aim_panel(room: Room, origin: Point, sequence: [Int]) -> Html {
  copies = room.unfold(sequence)[..sequence.size]
  view = View.around(copies.flat_map(walls => walls))
  last_wall = Room([copies[sequence.size - 1][sequence[sequence.size - 1]]])
  range = room.aims(origin, sequence).first() else panic("this shot can be made")

  var parts = copies.map(walls => view.walls(walls, 2.0))
  for direction in [range.from, range.to] {
    for leg in last_wall.trace(Ray { origin: copy origin, direction }).legs() {
      parts.push(view.line(leg, "#66728a", 1.0))
    }
  }

  best = Ray { origin, direction: range.simplest() }
  straight = last_wall.trace(best).legs()
  folded = room.trace(best, Limits { bounces: sequence.size }).legs()
  for leg in straight + folded { parts.push(view.line(leg, "#dfe7f5", 1.2)) }
  label = caption("Bank shot: aim {range}")
  "{parts}{label}"
}

// The ball keeps one speed, so the time between two taps is the length of the leg between them.
fn rhythm(orbit: Orbit) -> Html {
  hits = orbit.hits.first_items(32)
  lengths = orbit.legs().first_items(hits.size).map(length)
  spacing = (panel_size - 2.0 * margin) / lengths.sum()
  var taps = List<Html>(), x = margin
  for i, hit in hits {
    x += lengths[i] * spacing
    taps.push(stroke((x, 385.0), (x, 400.0), colors[hit.wall % colors.size], 2.0))
  }

  "{taps}"
}

fn caption(text: Str) -> Html {
  "<text x='200' y='430' fill='#aab4c8' font-family='sans-serif' font-size='15' text-anchor='middle'>{text}</text>"
}

fn stroke(from: (F64, F64), to: (F64, F64), color: Str, width: F64) -> Html {
  """
    <line x1="{from.0.to_fixed(2)}" y1="{from.1.to_fixed(2)}" x2="{to.0.to_fixed(2)}" y2="{to.1.to_fixed(2)}" stroke="{color}" stroke-width="{width}"/>
    """
}

// Only the drawing uses floats.
fn floats(point: Point) -> (F64, F64) {
  x = point.x().to_float() else panic("the rooms are small")
  y = point.y().to_float() else panic("the rooms are small")
  (x, y)
}

fn length(segment: Segment) -> F64 {
  (x1, y1) = floats(segment.from)
  (x2, y2) = floats(segment.to)
  (x2 - x1).hypot(y2 - y1)
}

// Fits some walls into the middle of a panel, with y going up.
data View { center_x: F64, center_y: F64, scale: F64 }

fn View.around(walls: [Segment]) -> View {
  ends = walls.flat_map(wall => [floats(wall.from), floats(wall.to)])
  xs = ends.map(end => end.0).sorted()
  ys = ends.map(end => end.1).sorted()
  last = ends.size - 1
  View {
    center_x: (xs[0] + xs[last]) / 2.0,
    center_y: (ys[0] + ys[last]) / 2.0,
    scale: (panel_size - 2.0 * margin) / max(xs[last] - xs[0], ys[last] - ys[0]),
  }
}

fn View.place(self, point: Point) -> (F64, F64) {
  (x, y) = floats(point)
  (panel_size / 2.0 + (x - @center_x) * @scale, panel_size / 2.0 - (y - @center_y) * @scale)
}

fn View.line(self, segment: Segment, color: Str, width: F64) -> Html {
  stroke(@place(segment.from), @place(segment.to), color, width)
}

fn View.walls(self, walls: [Segment], width: F64) -> Html {
  lines = List.filled_by(walls.size, i => @line(walls[i], colors[i % colors.size], width))
  "{lines}"
}
