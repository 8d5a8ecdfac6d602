// Plain shapes for the tests, the scripts in test/ and the benchmark to share. It's an ordinary
// module, since only tests can import samples.tests.

import math { tau }
import random
import vectors { vec2 }
import ../geometry/plane { Point }
import ../geometry/polygon { Polygon }

pub fn ring(pairs: [(F64, F64)]) -> List<Point> { pairs.map(((x, y)) => vec2(x, y)) }

pub fn rectangle(left: F64, bottom: F64, right: F64, top: F64) -> List<Point> {
  ring([(left, bottom), (right, bottom), (right, top), (left, top)])
}

// A ring around the origin, whose radius depends on the angle in radians.
pub fn polar(vertices: Size, radius: fn(F64) -> F64) -> List<Point> {
  List.filled_by(vertices, i => {
    angle = tau * F64(i) / F64(vertices)
    vec2(angle.cos(), angle.sin()) * radius(angle)
  })
}

// A regular polygon, whose first vertex is due east of its center.
pub fn round(vertices: Size, radius: F64, center: Point = vec2(0.0, 0.0)) -> List<Point> {
  shifted(polar(vertices, _ => radius), center)
}

pub fn shifted(points: [Point], offset: Point) -> List<Point> {
  points.map(point => point + offset)
}

// An ellipse of 200 by 100 around the origin, at 36.87 degrees.
pub fn lake(vertices: Size) -> Polygon {
  shore = round(vertices, 100).map(point => (point * vec2(1.0, 0.5)).rotate(vec2(0.8, 0.6)))
  Polygon { outline: shore }
}

// It's 100 by 10, at 36.87 degrees, and its middle is (37, 34).
pub fn parcel(offset: Point = vec2(0.0, 0.0)) -> Polygon {
  Polygon { outline: shifted(ring([(0, 0), (80, 60), (74, 68), (-6, 8)]), offset) }
}

// A rectangle at any angle, from 30 to 130 long and from 8 to 38 wide. Each corner is moved by up
// to `roughness` along each side.
pub fn rough_parcel(roughness: F64, edit rng: random.Rng) -> Polygon {
  turn = (360.0 * rng.float()).to_radians()
  outline = rectangle(0, 0, 30.0 + 100.0 * rng.float(), 8.0 + 30.0 * rng.float())
    .map(corner => corner + vec2(rng.float(), rng.float()) * roughness)
  Polygon { outline: outline.map(corner => corner.rotate(vec2(turn.cos(), turn.sin()))) }
}
