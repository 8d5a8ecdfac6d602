// Polygons, figures and angles that the tests draw at random.

import random
import vectors { vec2 }
import ../geometry/angles { Angles }
import ../geometry/figure { Figure }
import ../geometry/plane { Point }
import ../geometry/polygon { Polygon }
import ./shapes { rectangle }

// A polygon on a small grid, so that edges often overlap, cross and pass through vertices, and
// holes often overlap and stick out. It may have no inside at all.
pub fn tangle(edit rng: random.Rng, max_vertices: Size = 8) -> Polygon {
  outline = grid_ring(edit rng, rng.between(3, max_vertices))
  var holes = List<List<Point>>()
  for _ in 0..rng.below(4) { holes.push(grid_ring(edit rng, rng.below(6))) }
  Polygon { outline, holes }
}

// A tangle whose holes are so large that they leave only chinks between their crossing edges, or
// nothing at all.
pub fn crowded(edit rng: random.Rng) -> Polygon {
  outline = moved(Polygon { outline: grid_ring(edit rng, 4) }, 0.25, 3).outline
  Polygon { outline, holes: List.filled_by(rng.between(3, 9), _ => grid_ring(edit rng, 3)) }
}

// A square with up to 40 small holes, which overlap in twos and threes and still leave some inside.
pub fn riddled(edit rng: random.Rng) -> Polygon {
  holes = List.filled_by(rng.between(4, 40), _ => {
    corner = vec2(F64(rng.below(7)), F64(rng.below(7)))
    grid_ring(edit rng, rng.between(1, 12)).map(point => corner + point / 4.0)
  })

  Polygon { outline: rectangle(0, 0, 8, 8), holes }
}

// A tangle whose holes reach far outside it. An edge that passes through it may have one end far
// away, or both.
pub fn far_flung(edit rng: random.Rng) -> Polygon {
  holes = List.filled_by(rng.between(1, 4), _ => {
    distance = [1e9, 1e15, 1e18, 3.4e38, 1e99][rng.below(5)]
    far = List.filled_by(2, _ => (grid_point(edit rng) - vec2(4.0, 4.0)) * distance)
    match rng.below(3) {
      0 => grid_ring(edit rng, 2) + [far[0]]
      1 => grid_ring(edit rng, 1) + far
      else => far + [-far[0]]
    }
  })

  outline = grid_ring(edit rng, rng.between(3, 6)).map(point => point - vec2(3.0, 3.0))
  Polygon { outline, holes }
}

// A few scales, from the ends of F64's range and between them.
pub fn any_palette(edit rng: random.Rng) -> List<F64> {
  scales = [1.0, 5e-324, 1e-160, 1e-150, 1e-17, 1e16, 1e99, -1.0, -1e99]
  List.filled_by(3, _ => scales[rng.below(scales.size)])
}

// A tangle in which each coordinate is multiplied by its own choice of these scales.
pub fn scrambled(edit rng: random.Rng, scales: [F64]) -> Polygon {
  var polygon = tangle(edit rng)
  scramble(edit polygon.outline, edit rng, scales)
  for edit hole in polygon.holes { scramble(edit hole, edit rng, scales) }
  polygon
}

fn scramble(edit points: List<Point>, edit rng: random.Rng, scales: [F64]) {
  for edit point in points {
    point = point * vec2(scales[rng.below(scales.size)], scales[rng.below(scales.size)])
  }
}

fn grid_ring(edit rng: random.Rng, size: Size) -> List<Point> {
  List.filled_by(size, _ => vec2(F64(rng.below(9)), F64(rng.below(9))))
}

// A point in or near a tangle, which is often on one of its edges or level with a vertex.
pub fn grid_point(edit rng: random.Rng) -> Point {
  vec2(F64(rng.below(21)) / 2.0 - 1.0, F64(rng.below(21)) / 2.0 - 1.0)
}

// Scales a polygon about the origin, and then adds the offset to every coordinate.
pub fn moved(polygon: Polygon, scale: F64, offset: F64) -> Polygon {
  Polygon {
    outline: polygon.outline.map(point => point * scale + vec2(offset, offset)),
    holes: polygon.holes.map(hole => hole.map(point => point * scale + vec2(offset, offset))),
  }
}

// A scale and an offset that take a tangle to the ends of F64's range or precision.
pub fn any_placing(edit rng: random.Rng) -> (F64, F64) {
  placings = [
    (1.2e99, 0.0),
    (1.2e99, -1e100),
    (1e-140, 0.0),
    (1e-152, 0.0),
    (1e-155, 0.0),
    (1e-7, 5e6),
    (1.0, 4e15),
  ]
  placings[rng.below(placings.size)]
}

pub fn any_figure(edit rng: random.Rng) -> Figure {
  if rng.chance(0.5) { :circle } else { :box(any_sides(edit rng)) }
}

pub fn any_sides(edit rng: random.Rng) -> Point {
  [vec2(1.0, 1.0), vec2(1.0, 0.3), vec2(0.5, 1.0), vec2(1.0, 0.02)][rng.below(4)]
}

// It's often parallel to some of a tangle's edges, or very nearly so.
pub fn any_angle(edit rng: random.Rng) -> F64 {
  special = [0.0, 90.0, -90.0, 45.0, -45.0, 5e-324, -1e-9, 89.99999999999999]
  if rng.chance(0.5) { special[rng.below(special.size)] } else { 180.0 * rng.float() - 90.0 }
}

// It may be one angle, a narrow span, a wide one or all of them.
pub fn any_angles(edit rng: random.Rng) -> Angles {
  if rng.chance(0.25) { return Angles { least: -90, greatest: 90 } }
  (first, toward) = (any_angle(edit rng), any_angle(edit rng))
  second = if rng.chance(0.5) {
    toward
  } else {
    first + (toward - first) * [0.0, 1e-9, 0.1][rng.below(3)]
  }

  Angles { least: min(first, second), greatest: max(first, second) }
}

// It's often one of the ends.
pub fn angle_in(angles: Angles, edit rng: random.Rng) -> F64 {
  share = 1.5 * rng.float() - 0.25
  (angles.least + (angles.greatest - angles.least) * share).clamp(angles.least, angles.greatest)
}
