// A box that has been turned about its center, and one that may turn through a span of angles.

import vectors { vec2 }
import ./angles { Angles }
import ./figure { Figure, Measure, negligible_length }
import ./plane { Edge, Point, Rect }

// `sides` is as for a level box, and `direction` is the unit vector along its width.
pub data TurnedBox { sides: Point, direction: Point }

// The angle is in degrees, from the x axis toward the y axis.
pub fn TurnedBox.new(sides: Point, angle: F64) -> TurnedBox {
  TurnedBox { sides, direction: vec2(angle.to_radians().cos(), angle.to_radians().sin()) }
}

// They start at the one that has the least x and y at angle 0, and go along the width first.
pub fn TurnedBox.corners(self, center: Point, size: F64) -> List<Point> {
  along = @direction * (@sides.x * size)
  across = vec2(-@direction.y, @direction.x) * (@sides.y * size)
  [
    center - (along + across),
    center + (along - across),
    center + (along + across),
    center - (along - across),
  ]
}

// The offset of the corner that points most nearly at the edge, when the box's size is 1.
pub fn TurnedBox.corner_toward(self, center: Point, edge: Edge) -> Point {
  line = line_to_nearest(center, edge)
  way = @along_sides(if line.dot(edge.start - center) < 0.0 { -line } else { line })
  vec2(@sides.x.copysign(way.x), @sides.y.copysign(way.y)).rotate(@direction)
}

// How far an offset goes along the box's width, and along its height.
inline fn TurnedBox.along_sides(self, offset: Point) -> Point {
  vec2(@direction.dot(offset), @direction.cross(offset))
}

pub TurnedBox is Measure {
  fn distance_to_edge(self, point: Point, edge: Edge) -> F64 {
    seen = Edge { start: @along_sides(edge.start - point), end: @along_sides(edge.end - point) }
    Figure.box(@sides).distance_to_edge(vec2(0.0, 0.0), seen)
  }

  // Two rectangles meet once they overlap along the sides of both.
  fn distance_to_rect(self, point: Point, rect: Rect) -> F64 {
    if rect.low.x > rect.high.x { return F64.infinity() }
    middle = @along_sides((rect.low - point) + (rect.high - point)).abs()
    along_own = (middle - @spread(rect.size())) / (@sides * 2.0)
    along_axes = rect.gap_to(point) / @spread(@sides)
    max(max(along_own.x, along_own.y), max(along_axes.x, along_axes.y))
  }
}

// The size of a rectangle's bounds, once it's turned by the box's angle either way.
inline fn TurnedBox.spread(self, size: Point) -> Point {
  slant = @direction.abs()
  vec2(slant.x * size.x + slant.y * size.y, slant.y * size.x + slant.x * size.y)
}

// A box that may lie at any angle of a span.
pub type Sweep { first: TurnedBox, last: TurnedBox }

pub fn Sweep.new(sides: Point, angles: Angles) -> Sweep {
  Sweep { first: TurnedBox.new(sides, angles.least), last: TurnedBox.new(sides, angles.greatest) }
}

// The greatest distance at any of the angles. Like each of those, it's convex in the point.
//
// As a box turns, its distance only peaks where one of its sides squarely faces the edge's nearest
// point. So the greatest is at such an angle, or at an end of the span.
pub fn Sweep.distance_to_edge(self, point: Point, edge: Edge) -> F64 {
  var greatest = max(@first.distance_to_edge(point, edge), @last.distance_to_edge(point, edge))
  facing = line_to_nearest(point, edge)
  (before, after) = (@first.along_sides(facing), @last.along_sides(facing))
  room = Figure.circle.distance_to_edge(point, edge)
  if changes_sign(before.y, after.y) { greatest = max(greatest, room / @first.sides.x) }
  if changes_sign(before.x, after.x) { greatest = max(greatest, room / @first.sides.y) }
  greatest
}

// Returns a limit on the distance for each end of the span. At any angle between, the distance is
// at most a weighted mean of the two, with weights that are the same for every point and edge. So
// two edges that favor opposite ends can be played off against each other.
pub fn Sweep.limits_at_ends(self, point: Point, edge: Edge) -> (F64, F64) {
  (before, after) =
    (@first.along_sides(edge.end - edge.start), @last.along_sides(edge.end - edge.start))
  is_wide = @first.direction.dot(@last.direction) <= 0.0
  if is_wide or changes_sign(before.x, after.x) or changes_sign(before.y, after.y) {
    greatest = @distance_to_edge(point, edge)
    return (greatest, greatest)
  }

  // No side is ever parallel to the edge, so the distance would be convex if the direction moved
  // along the span's chord. Its arc lies farther out, by at most this factor.
  bulge = 2.0 / (@first.direction + @last.direction).length()
  (@first.distance_to_edge(point, edge) * bulge, @last.distance_to_edge(point, edge) * bulge)
}

fn changes_sign(before: F64, after: F64) -> Bool { (before < 0.0) != (after < 0.0) }

// A vector that's parallel to the shortest way from the point to the edge. Subtracting the nearest
// point would do too, but close to a long edge that leaves only rounding.
fn line_to_nearest(point: Point, edge: Edge) -> Point {
  (along, to_start, to_end) = (edge.end - edge.start, edge.start - point, edge.end - point)
  if along.max_abs_component() < negligible_length or to_start.dot(along) >= 0.0 { return to_start }
  if to_end.dot(along) <= 0.0 { to_end } else { along.perpendicular() }
}

// More than rounding can add to or take from a distance between points of this area, at any angle.
// Turning rounds too, and can bring the area's diagonal across the box's shorter side.
pub fn rounding_error(sides: Point, area: Rect) -> F64 {
  (area.size().length() * (32.0 * F64.epsilon()) + 4.0 * negligible_length) / min(sides.x, sides.y)
}
