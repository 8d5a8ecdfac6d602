// A slow model of the geometry in whole numbers of any size, so that nothing in it rounds. It calls
// none of the package's code.

import big { Integer }
import ../geometry/figure { Figure }
import ../geometry/plane { Point }
import ../geometry/polygon { Polygon }

// The number digits * 2^exponent. Every finite F64 is one.
data Number { digits: Integer, exponent: Int }

fn exactly(x: F64) -> Number {
  (fraction, exponent) = x.frexp()
  digits = Integer.from_float(fraction.ldexp(53)) else panic("the number isn't finite")
  Number { digits, exponent: exponent - 53 }
}

fn Number.plus(self, other: Number) -> Number {
  exponent = min(@exponent, other.exponent)
  digits = @digits.shl(@exponent - exponent).add(other.digits.shl(other.exponent - exponent))
  Number { digits, exponent }
}

fn Number.minus(self, other: Number) -> Number {
  @plus(Number { ..other, digits: other.digits.neg() })
}

fn Number.times(self, other: Number) -> Number {
  Number { digits: @digits.mul(other.digits), exponent: @exponent + other.exponent }
}

fn Number.sign(self) -> Int { @digits.sign() }

data Vector { x: Number, y: Number }

fn between(from: Point, to: Point) -> Vector {
  Vector { x: exactly(to.x).minus(exactly(from.x)), y: exactly(to.y).minus(exactly(from.y)) }
}

fn Vector.cross(self, other: Vector) -> Number { @x.times(other.y).minus(@y.times(other.x)) }
fn Vector.dot(self, other: Vector) -> Number { @x.times(other.x).plus(@y.times(other.y)) }

pub fn sides(ring: [Point]) -> List<(Point, Point)> {
  List.filled_by(ring.size, i => (ring[i], ring[(i + 1) % ring.size]))
}

pub fn all_sides(polygon: Polygon) -> List<(Point, Point)> {
  sides(polygon.outline) + polygon.holes.flat_map(hole => sides(hole))
}

fn is_on_side(point: Point, a: Point, b: Point) -> Bool {
  (to_a, to_b) = (between(point, a), between(point, b))
  to_a.cross(to_b).sign() == 0 and to_a.dot(to_b).sign() <= 0
}

// Counts the sides that pass above the point.
fn encloses(ring: [Point], point: Point) -> Bool {
  above = sides(ring).count(((a, b)) => {
    (left, right) = if a.x < b.x { (a, b) } else { (b, a) }
    left.x <= point.x < right.x and between(left, right).cross(between(left, point)).sign() < 0
  })

  above % 2 == 1
}

pub fn is_strictly_inside(polygon: Polygon, point: Point) -> Bool {
  encloses(polygon.outline, point)
    and not polygon.holes.any(hole => encloses(hole, point))
    and not all_sides(polygon).any(((a, b)) => is_on_side(point, a, b))
}

// Whether a circle of this radius stops short of the side from a to b, or at most touches it.
pub fn circle_clears(center: Point, radius: F64, a: Point, b: Point) -> Bool {
  (to_a, to_b, along) = (between(center, a), between(center, b), between(a, b))
  squared = exactly(radius).times(exactly(radius))
  if to_a.dot(along).sign() >= 0 { return to_a.dot(to_a).minus(squared).sign() >= 0 }
  if to_b.dot(along).sign() <= 0 { return to_b.dot(to_b).minus(squared).sign() >= 0 }
  area = to_a.cross(to_b)
  area.times(area).minus(squared.times(along.dot(along))).sign() >= 0
}

// The same for a box. It's clear if both ends are beyond one of its sides, or if all of its corners
// are on one side of the line.
pub fn box_clears(center: Point, width: F64, height: F64, a: Point, b: Point) -> Bool {
  (to_a, to_b, along) = (between(center, a), between(center, b), between(a, b))
  reach = Vector { x: exactly(width).times(exactly(0.5)), y: exactly(height).times(exactly(0.5)) }
  if are_beyond(to_a.x, to_b.x, reach.x) or are_beyond(to_a.y, to_b.y, reach.y) { return true }

  turns = [(-1.0, -1.0), (-1.0, 1.0), (1.0, -1.0), (1.0, 1.0)].map(((x, y)) => {
    corner = Vector { x: reach.x.times(exactly(x)), y: reach.y.times(exactly(y)) }
    along.cross(corner).minus(along.cross(to_a)).sign()
  })

  a != b and (turns.all(turn => turn >= 0) or turns.all(turn => turn <= 0))
}

fn are_beyond(a: Number, b: Number, reach: Number) -> Bool {
  (a.minus(reach).sign() >= 0 and b.minus(reach).sign() >= 0)
    or (a.plus(reach).sign() <= 0 and b.plus(reach).sign() <= 0)
}

// A figure that fits may touch the edges.
pub fn circle_fits(polygon: Polygon, center: Point, radius: F64) -> Bool {
  is_strictly_inside(polygon, center)
    and all_sides(polygon).all(((a, b)) => circle_clears(center, radius, a, b))
}

pub fn box_fits(polygon: Polygon, center: Point, width: F64, height: F64) -> Bool {
  is_strictly_inside(polygon, center)
    and all_sides(polygon).all(((a, b)) => box_clears(center, width, height, a, b))
}

// Whether a figure of this size fits around the point.
pub fn fits(polygon: Polygon, figure: Figure, size: F64, center: Point) -> Bool {
  match figure {
    :circle => circle_fits(polygon, center, size)
    :box(shape) => box_fits(polygon, center, 2.0 * size * shape.x, 2.0 * size * shape.y)
  }
}
