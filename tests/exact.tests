// A slow model of the geometry in whole numbers of any size, so that nothing in it rounds. It calls
// none of the package's code.

import big { Integer }
import ../geometry/figure { Figure }
import ../geometry/plane { Point }
import ../geometry/polygon { Polygon }

// The number digits * 2^exponent. Every finite F64 is one.
data Number { digits: Integer, exponent: Int }

fn exactly(x: F64) -> Number {
  (fraction, exponent) = x.frexp()
  digits = Integer.from_float(fraction.ldexp(53)) else panic("the number isn't finite")
  Number { digits, exponent: exponent - 53 }
}

fn Number.plus(self, other: Number) -> Number {
  exponent = min(@exponent, other.exponent)
  digits = @digits.shl(@exponent - exponent).add(other.digits.shl(other.exponent - exponent))
  Number { digits, exponent }
}

fn Number.minus(self, other: Number) -> Number {
  @plus(Number { ..other, digits: other.digits.neg() })
}

fn Number.times(self, other: Number) -> Number {
  Number { digits: @digits.mul(other.digits), exponent: @exponent + other.exponent }
}

fn Number.sign(self) -> Int { @digits.sign() }

data Vector { x: Number, y: Number }

fn between(from: Point, to: Point) -> Vector {
  Vector { x: exactly(to.x).minus(exactly(from.x)), y: exactly(to.y).minus(exactly(from.y)) }
}

fn Vector.cross(self, other: Vector) -> Number { @x.times(other.y).minus(@y.times(other.x)) }
fn Vector.dot(self, other: Vector) -> Number { @x.times(other.x).plus(@y.times(other.y)) }

pub fn sides(ring: [Point]) -> List<(Point, Point)> {
  List.filled_by(ring.size, i => (ring[i], ring[(i + 1) % ring.size]))
}

pub fn all_sides(polygon: Polygon) -> List<(Point, Point)> {
  sides(polygon.outline) + polygon.holes.flat_map(hole => sides(hole))
}

fn is_on_side(point: Point, a: Point, b: Point) -> Bool {
  (to_a, to_b) = (between(point, a), between(point, b))
  to_a.cross(to_b).sign() == 0 and to_a.dot(to_b).sign() <= 0
}

// Counts the sides that pass above the point.
fn encloses(ring: [Point], point: Point) -> Bool {
  above = sides(ring).count(((a, b)) => {
    (left, right) = if a.x < b.x { (a, b) } else { (b, a) }
    left.x <= point.x < right.x and between(left, right).cross(between(left, point)).sign() < 0
  })

  above % 2 == 1
}

pub fn is_strictly_inside(polygon: Polygon, point: Point) -> Bool {
  encloses(polygon.outline, point)
    and not polygon.holes.any(hole => encloses(hole, point))
    and not all_sides(polygon).any(((a, b)) => is_on_side(point, a, b))
}

// Whether a circle of this radius stops short of the side from a to b, or at most touches it.
pub fn circle_clears(center: Point, radius: F64, a: Point, b: Point) -> Bool {
  (to_a, to_b, along) = (between(center, a), between(center, b), between(a, b))
  squared = exactly(radius).times(exactly(radius))
  if to_a.dot(along).sign() >= 0 { return to_a.dot(to_a).minus(squared).sign() >= 0 }
  if to_b.dot(along).sign() <= 0 { return to_b.dot(to_b).minus(squared).sign() >= 0 }
  area = to_a.cross(to_b)
  area.times(area).minus(squared.times(along.dot(along))).sign() >= 0
}

// The same for a box. It's clear if both ends are beyond one of its sides, or if all of its corners
// are on one side of the line.
pub fn box_clears(center: Point, width: F64, height: F64, a: Point, b: Point) -> Bool {
  clears_level_box(width, height, between(center, a), between(center, b))
}

// The side's ends are given from the box's center.
fn clears_level_box(width: F64, height: F64, to_a: Vector, to_b: Vector) -> Bool {
  along = Vector { x: to_b.x.minus(to_a.x), y: to_b.y.minus(to_a.y) }
  reach = Vector { x: exactly(width).times(exactly(0.5)), y: exactly(height).times(exactly(0.5)) }
  if are_beyond(to_a.x, to_b.x, reach.x) or are_beyond(to_a.y, to_b.y, reach.y) { return true }

  turns = [(-1.0, -1.0), (-1.0, 1.0), (1.0, -1.0), (1.0, 1.0)].map(((x, y)) => {
    corner = Vector { x: reach.x.times(exactly(x)), y: reach.y.times(exactly(y)) }
    along.cross(corner).minus(along.cross(to_a)).sign()
  })

  along.dot(along).sign() > 0 and (turns.all(turn => turn >= 0) or turns.all(turn => turn <= 0))
}

fn are_beyond(a: Number, b: Number, reach: Number) -> Bool {
  (a.minus(reach).sign() >= 0 and b.minus(reach).sign() >= 0)
    or (a.plus(reach).sign() <= 0 and b.plus(reach).sign() <= 0)
}

// A figure that fits may touch the edges.
pub fn circle_fits(polygon: Polygon, center: Point, radius: F64) -> Bool {
  is_strictly_inside(polygon, center)
    and all_sides(polygon).all(((a, b)) => circle_clears(center, radius, a, b))
}

pub fn box_fits(polygon: Polygon, center: Point, width: F64, height: F64) -> Bool {
  is_strictly_inside(polygon, center)
    and all_sides(polygon).all(((a, b)) => box_clears(center, width, height, a, b))
}

// Whether a figure of this size fits around the point.
pub fn fits(polygon: Polygon, figure: Figure, size: F64, center: Point) -> Bool {
  match figure {
    :circle => circle_fits(polygon, center, size)
    :box(shape) => box_fits(polygon, center, 2.0 * size * shape.x, 2.0 * size * shape.y)
  }
}

// A ring's center of area, rounded once. It's the mean of the centers of a fan of triangles, each
// weighted by its signed area. Returns none if those add up to 0.
pub fn centroid(ring: [Point]) -> Point? {
  var weights = exactly(0), x = exactly(0), y = exactly(0)
  for (a, b) in sides(ring) {
    weight = between(ring[0], a).cross(between(ring[0], b))
    for corner in [ring[0], a, b] {
      weights = weights.plus(weight)
      x = x.plus(weight.times(exactly(corner.x)))
      y = y.plus(weight.times(exactly(corner.y)))
    }
  }

  Point { x: try x.ratio_to(weights), y: try y.ratio_to(weights) }
}

fn Number.ratio_to(self, other: Number) -> F64? {
  exponent = min(@exponent, other.exponent)
  @digits.shl(@exponent - exponent).divide_to_float(other.digits.shl(other.exponent - exponent))
}

// The cosine and sine of an angle. They're the model's only inexact numbers, and are right to about
// 1e-30, which is far finer than an F64 can tell.
pub type Turn { direction: Vector }

const turn_bits = 112

// Adds up the power series of e^(ix), in fixed point.
pub fn Turn.by(degrees: F64) -> Turn {
  pi = exactly(3.141592653589793).plus(exactly(1.2246467991473532e-16))
  scaled = pi.times(exactly(degrees))
  var term = Vector { x: exactly(1), y: exactly(0) }, sum = term
  for n in 1..36 {
    term = Vector { x: term.y.times(scaled).over(-180 * n), y: term.x.times(scaled).over(180 * n) }
    sum = Vector { x: sum.x.plus(term.x), y: sum.y.plus(term.y) }
  }

  Turn { direction: sum }
}

fn Number.over(self, divisor: Int) -> Number {
  shift = @exponent + turn_bits
  digits = if shift >= 0 { @digits.shl(shift) } else { @digits.shr(-shift) }
  division = digits.div_rem_truncated(Integer.from_int(divisor)) else panic("the divisor is 0")
  Number { digits: division.quotient, exponent: -turn_bits }
}

// Whether a box whose width lies at this angle is clear of the side from a to b.
pub fn Turn.clears(self, center: Point, extent: Point, a: Point, b: Point) -> Bool {
  clears_level_box(extent.x, extent.y, @undo(between(center, a)), @undo(between(center, b)))
}

fn Turn.undo(self, offset: Vector) -> Vector {
  Vector { x: @direction.dot(offset), y: @direction.cross(offset) }
}

// `extent` is the box's own width and height.
pub fn Turn.fits(self, polygon: Polygon, center: Point, extent: Point) -> Bool {
  is_strictly_inside(polygon, center)
    and all_sides(polygon).all(((a, b)) => @clears(center, extent, a, b))
}

test "the model's sines and cosines are right to 30 places" {
  (found, known) = each(
    (Turn.by(30).direction.y, 0.5),
    (Turn.by(-60).direction.x, 0.5),
    (Turn.by(90).direction.x, 0.0),
    (Turn.by(-90).direction.y, -1.0),
  )
  error = found.minus(exactly(known))
  expect error.times(error).minus(exactly(1e-60)).sign() < 0
}
