// A slow way to find a polygon's inside, to judge the package's own way by. It shares no code with
// that, and cuts the plane into upright slabs where the package scans level lines.
//
// It only proposes points. Exact arithmetic decides whether they're inside.

import vectors { vec2 }
import ../geometry/plane { Point }
import ../geometry/polygon { Polygon }
import ./exact

// Returns a point that has more room around it than rounding could hide, if there is one. Only
// the outline sets how much that is, since a hole that reaches far away makes the inside no
// thinner.
pub fn roomy_point(polygon: Polygon) -> Point? {
  var magnitude = 0.0
  for vertex in polygon.outline { magnitude = max(magnitude, vertex.max_abs_component()) }

  room = 4.0 * F64.epsilon() * magnitude + 1e-150
  inner_points(polygon).first_where(point => exact.circle_fits(polygon, point, room))
}

// The slabs are cut at every vertex and every crossing, so the sides cut each into trapezoids.
// Returns the middle of each of those that seems to be inside.
pub fn inner_points(polygon: Polygon) -> List<Point> {
  sides = exact.all_sides(polygon)
  var cuts = sides.map(((start, _)) => start.x), points = List<Point>()
  for index, side in sides {
    cuts.append(sides[..index].filter_map(other => crossing_x(side, other)))
  }

  for x in midpoints(cuts) {
    outline = heights(polygon.outline, x)
    holes = polygon.holes.map(hole => heights(hole, x))
    for y in midpoints(outline + holes.flat_map(hole => hole)) {
      if is_between(outline, y) and not holes.any(hole => is_between(hole, y)) {
        points.push(vec2(x, y))
      }
    }
  }

  points
}

fn crossing_x(first: (Point, Point), second: (Point, Point)) -> F64? {
  (along, across, offset) = (first.1 - first.0, second.1 - second.0, second.0 - first.0)
  share = offset.cross(across) / along.cross(across)
  other_share = offset.cross(along) / along.cross(across)
  if 0.0 < share < 1.0 and 0.0 < other_share < 1.0 { first.0.x + along.x * share } else { none }
}

// Where a ring meets the upright line at x.
fn heights(ring: [Point], x: F64) -> List<F64> {
  exact.sides(ring).filter_map(((a, b)) => {
    if (a.x <= x) == (b.x <= x) { none } else { a.y + (b.y - a.y) * ((x - a.x) / (b.x - a.x)) }
  })
}

fn is_between(levels: [F64], y: F64) -> Bool { levels.count(level => level > y) % 2 == 1 }

fn midpoints(take values: List<F64>) -> List<F64> {
  values.sort_by(value => value)
  values.dedup()
  List.filled_by(max(values.size - 1, 0), i => (values[i] + values[i + 1]) / 2.0)
}

test "each cell of the inside gets a point, and a polygon with no inside has none" {
  bow_tie: List<Point> = [vec2(0.0, 0.0), vec2(4.0, 4.0), vec2(4.0, 0.0), vec2(0.0, 4.0)]
  expect inner_points(Polygon { outline: bow_tie }) == [vec2(1.0, 2.0), vec2(3.0, 2.0)]
  expect roomy_point(Polygon { outline: bow_tie }) == vec2(1.0, 2.0)
  expect roomy_point(Polygon { outline: bow_tie, holes: [bow_tie] }) is none
}
