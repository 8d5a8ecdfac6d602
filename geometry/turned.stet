// A box that has been turned about its center.

import vectors { vec2 }
import ./figure { Figure, Measure, negligible_length }
import ./plane { Edge, Point, Rect }

// `sides` is as for a level box, and `direction` is the unit vector along its width.
pub data TurnedBox { sides: Point, direction: Point }

// The angle is in degrees, from the x axis toward the y axis.
pub fn TurnedBox.new(sides: Point, angle: F64) -> TurnedBox {
  TurnedBox { sides, direction: vec2(angle.to_radians().cos(), angle.to_radians().sin()) }
}

// How far an offset goes along the box's width, and along its height.
inline fn TurnedBox.along_sides(self, offset: Point) -> Point {
  vec2(@direction.dot(offset), @direction.cross(offset))
}

pub TurnedBox is Measure {
  fn distance_to_edge(self, point: Point, edge: Edge) -> F64 {
    seen = Edge { start: @along_sides(edge.start - point), end: @along_sides(edge.end - point) }
    Figure.box(@sides).distance_to_edge(vec2(0.0, 0.0), seen)
  }

  // Two rectangles meet once they overlap along the sides of both.
  fn distance_to_rect(self, point: Point, rect: Rect) -> F64 {
    if rect.low.x > rect.high.x { return F64.infinity() }
    middle = @along_sides((rect.low - point) + (rect.high - point)).abs()
    along_own = (middle - @spread(rect.size())) / (@sides * 2.0)
    along_axes = rect.gap_to(point) / @spread(@sides)
    max(max(along_own.x, along_own.y), max(along_axes.x, along_axes.y))
  }
}

// The size of a rectangle's bounds, once it's turned by the box's angle either way.
inline fn TurnedBox.spread(self, size: Point) -> Point {
  slant = @direction.abs()
  vec2(slant.x * size.x + slant.y * size.y, slant.y * size.x + slant.x * size.y)
}

// More than rounding can add to or take from a distance between points of this area, at any angle.
// Turning rounds too, and can bring the area's diagonal across the box's shorter side.
pub fn rounding_error(sides: Point, area: Rect) -> F64 {
  (area.size().length() * (32.0 * F64.epsilon()) + 4.0 * negligible_length) / min(sides.x, sides.y)
}
