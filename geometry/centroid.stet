// The center of area of a ring.
//
// The usual sums cancel badly for a ring that's thin, is far from the origin or crosses itself. So
// they're kept exactly, and only the last division rounds.

import math { ExactSum }
import vectors { vec2 }
import ./plane { Edge, Point, Rect }
import ./polygon { edge_from }

// Products underflow a little below this, so an area this small can't be divided by.
const negligible_area = 1e-300

// Where the ring crosses itself, the parts that it goes round the other way count as negative.
// Returns none if the signed area is 0, or so small that it may only be the coordinates' rounding.
pub fn of(ring: [Point]) -> Point? {
  scale = Scale.to_fit(Rect.around(ring))
  var twice_area = ExactSum.new(), moment_x = ExactSum.new(), moment_y = ExactSum.new()
  var noise = negligible_area
  for vertex in 0..ring.size {
    edge = edge_from(ring, vertex)
    (a, b) = (scale.apply(edge.start), scale.apply(edge.end))
    noise += area_noise(Edge { start: a, end: b })
    for part in cross_in_parts(a, b) {
      twice_area.add(part)
      for end in [a, b] {
        moment_x.add_product(part, end.x)
        moment_y.add_product(part, end.y)
      }
    }
  }

  if twice_area.value().abs() <= noise { return none }
  scale.undo(vec2(moment_x.value(), moment_y.value()) / (3.0 * twice_area.value()))
}

// Four numbers whose sum is exactly the cross product.
fn cross_in_parts(a: Point, b: Point) -> [F64; 4] {
  (first, second) = (a.x * b.y, -a.y * b.x)
  [first, a.x.mul_add(b.y, -first), second, (-a.y).mul_add(b.x, -second)]
}

// Twice the area that the edge could sweep, if each of its coordinates were off by an epsilon of
// itself.
fn area_noise(edge: Edge) -> F64 {
  play = (edge.start.abs() + edge.end.abs()) * F64.epsilon()
  play.dot((edge.end - edge.start).perpendicular().abs())
}

// A power of two for each axis. It brings the largest coordinate near to 1 without rounding it, so
// that a product of three neither overflows in a vast ring nor vanishes in a tiny one.
data Scale { x: Int, y: Int }

fn Scale.to_fit(bounds: Rect) -> Scale {
  farthest = bounds.farthest()
  Scale { x: -farthest.x.frexp().1, y: -farthest.y.frexp().1 }
}

fn Scale.apply(self, point: Point) -> Point { vec2(point.x.ldexp(@x), point.y.ldexp(@y)) }
fn Scale.undo(self, point: Point) -> Point { vec2(point.x.ldexp(-@x), point.y.ldexp(-@y)) }
