// The figure that has to fit, which decides how distance is measured. The distance from a point to
// anything is the size of the largest figure around the point that doesn't overlap it. A circle's
// size is its radius, and a box's is half of its longer side.

import vectors { vec2 }
import ./plane { Edge, Point, Rect, is_in_range }

// Anything shorter than this loses its precision when it's squared.
pub const negligible_length = 1e-150

// A box holds its width and height, scaled so that the longer one is 1.
pub type Figure = circle | box(Point)

pub spec fn Figure.is_sound(self) -> Bool {
  match self {
    :circle => true
    :box(sides) => 1e-100 <= sides.x <= 1.0 and 1e-100 <= sides.y <= 1.0
  }
}

// The width and height of the figure when the longer one is 1.
pub fn Figure.sides(self) -> Point {
  if self is :box(sides) { sides } else { vec2(1.0, 1.0) }
}

// The width and height of the figure when it has this size.
pub fn Figure.extent(self, size: F64) -> Point {
  match self {
    :circle => vec2(size, size) * 2.0
    :box(sides) => sides * size * 2.0
  }
}

// Returns a square that covers the bounds. For a box, it's square once the plane has been stretched
// to make the box square, since distance then changes as fast along both of its sides.
pub fn Figure.square_over(self, bounds: Rect) -> Rect {
  claim identical(result.low, bounds.low)
  claim if @is_sound() and is_in_range(bounds.low) and is_in_range(bounds.high) {
    result.high.x >= bounds.high.x and result.high.y >= bounds.high.y
  }

  sides = @sides()
  size = sides * (bounds.size() / sides).max_abs_component()
  Rect { low: bounds.low, high: bounds.high.max(bounds.low + size) }
}

// The size that the figure needs, to reach this far from its center.
pub inline fn Figure.length_of(self, offset: Point) -> F64 {
  claim if @is_sound() and 0.0 <= offset.x <= 1e25 and 0.0 <= offset.y <= 1e25 {
    (offset.x < 1e-20 or result >= offset.x * 0.6)
      and (offset.y < 1e-20 or result >= offset.y * 0.6)
  }

  match self {
    :circle => offset.length()
    :box(sides) => {
      prove if @is_sound() and 0.0 <= offset.x <= 1e25 {
        offset.x.abs() / sides.x >= offset.x >= offset.x * 0.6
      }

      prove if @is_sound() and 0.0 <= offset.y <= 1e25 {
        offset.y.abs() / sides.y >= offset.y >= offset.y * 0.6
      }

      max(offset.x.abs() / sides.x, offset.y.abs() / sides.y)
    }
  }
}

// A figure as an index of edges sees it. It's a trait so that each kind gets its own inner loop.
pub trait Measure {
  distance_to_rect(self, point: Point, rect: Rect) -> F64
  distance_to_edge(self, point: Point, edge: Edge) -> F64
}

pub Figure is Measure {
  inline fn distance_to_rect(self, point: Point, rect: Rect) -> F64 {
    @length_of(rect.gap_to(point))
  }

  inline fn distance_to_edge(self, point: Point, edge: Edge) -> F64 {
    (along, offset) = (edge.end - edge.start, point - edge.start)
    match self {
      :circle => {
        progress = offset.dot(along)
        if progress <= 0.0 { return offset.length() }
        if progress >= along.length_squared() { return (point - edge.end).length() }
        (offset - along * (progress / along.length_squared())).length()
      }
      :box(sides) => {
        // A growing box meets the edge once it has reached both the edge's bounds and its line.
        to_bounds = @distance_to_rect(point, edge.bounds())
        if along.max_abs_component() < negligible_length { return to_bounds }
        max(to_bounds, offset.cross(along).abs() / along.perpendicular().abs().dot(sides))
      }
    }
  }
}

// More than rounding can add to or take from a distance between points of this area. Only
// differences of coordinates are used, so it's the same far from the origin.
pub fn Figure.rounding_error(self, area: Rect) -> F64 {
  @length_of(area.size() * (16.0 * F64.epsilon()) + 2.0 * negligible_length)
}
