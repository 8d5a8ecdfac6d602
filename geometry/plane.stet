// Points, edges and rectangles, and the exact test of which side of an edge a point is on.

import math
import vectors { Vec2 }

// The limit on a coordinate, and on the ratio of a box's sides. Up to three such numbers get
// multiplied, and the product has to fit in an F64.
pub const max_magnitude = 1e100

pub type Point = Vec2<F64>

pub spec fn is_in_range(point: Point) -> Bool {
  -1e100 <= point.x <= 1e100 and -1e100 <= point.y <= 1e100
}

pub spec fn are_in_range(points: [Point]) -> Bool {
  every point in points { is_in_range(point) }
}

pub data Edge { start: Point, end: Point }

// A rectangle whose sides are parallel to the axes. It includes its border.
pub data Rect { low: Point, high: Point }

pub fn Edge.bounds(self) -> Rect { Rect { low: @start.min(@end), high: @start.max(@end) } }

// It touches nothing, is infinitely far from every point, and adds nothing to a union.
pub fn Rect.empty() -> Rect {
  far = Point { x: F64.infinity(), y: F64.infinity() }
  Rect { low: far, high: -far }
}

pub fn Rect.union(self, other: Rect) -> Rect {
  Rect { low: @low.min(other.low), high: @high.max(other.high) }
}

pub fn Rect.around(points: [Point]) -> Rect {
  claim if are_in_range(points) {
    every point in points { result.holds(point) }
  }

  claim if are_in_range(points) and points.size > 0 {
    is_in_range(result.low) and is_in_range(result.high)
  }

  var bounds = Rect.empty()
  for done, point in points {
    invariant if done == 0 { identical(bounds, Rect.empty()) }
    invariant if are_in_range(points) and done > 0 {
      is_in_range(bounds.low)
        and is_in_range(bounds.high)
        and every earlier in points[..done] { bounds.holds(earlier) }
    }

    bounds = bounds.union(Rect { low: point, high: point })
  }

  bounds
}

pub fn Rect.touches(self, other: Rect) -> Bool {
  @low.y <= other.high.y
    and other.low.y <= @high.y
    and @low.x <= other.high.x
    and other.low.x <= @high.x
}

pub spec fn Rect.holds(self, point: Point) -> Bool {
  @low.x <= point.x <= @high.x and @low.y <= point.y <= @high.y
}

pub fn Rect.center(self) -> Point { (@low + @high) / 2.0 }

// The width and the height.
pub fn Rect.size(self) -> Point { @high - @low }

// The length of the longer side.
pub fn Rect.span(self) -> F64 { @size().max_abs_component() }

// How far a point of it can be from its center, along each axis. The center is rounded, so this may
// be more than half of the size.
pub fn Rect.reach(self) -> Point { (@high - @center()).max(@center() - @low) }

// How far a point of it can be from the origin, along each axis.
pub fn Rect.farthest(self) -> Point { @low.abs().max(@high.abs()) }

pub fn Rect.corners(self) -> [Point; 4] {
  [@low, Point { x: @high.x, y: @low.y }, Point { x: @low.x, y: @high.y }, @high]
}

// Neighbors share the very same coordinates, so rounding leaves no crack between them.
pub fn Rect.quarters(self) -> [Rect; 4] {
  require @low.is_finite(), @high.is_finite()

  claim every point: Point {
    if @holds(point) {
      any part in result { part.holds(point) }
    }
  }

  middle = @center()
  [
    Rect { low: @low, high: middle },
    Rect { low: Point { x: middle.x, y: @low.y }, high: Point { x: @high.x, y: middle.y } },
    Rect { low: Point { x: @low.x, y: middle.y }, high: Point { x: middle.x, y: @high.y } },
    Rect { low: middle, high: @high },
  ]
}

// How far the point is outside the rectangle, along each axis.
pub fn Rect.gap_to(self, point: Point) -> Point {
  (@low - point).max(point - @high).max(Vec2.zero())
}

// What happens when a ray is cast to the right from a point.
pub type RayHit = misses | crosses | starts_on_edge

// An edge counts as holding its lower end and not its upper one, so a ray that passes through a
// vertex crosses the ring there once, and one that grazes a vertex crosses it twice or not at all.
pub fn Edge.spans_level(self, y: F64) -> Bool { (@start.y > y) != (@end.y > y) }

pub fn Edge.hit_by_ray(self, from: Point) -> RayHit {
  if from.y < @start.y and from.y < @end.y { return :misses }
  if from.y > @start.y and from.y > @end.y { return :misses }
  if from.x > @start.x and from.x > @end.x { return :misses }
  if from.x < @start.x and from.x < @end.x {
    return if @spans_level(from.y) { :crosses } else { :misses }
  }

  side = @side_of(from)
  if side == 0.0 { return :starts_on_edge }
  is_ahead = (side > 0.0) == (@end.y > @start.y)
  if is_ahead and @spans_level(from.y) { :crosses } else { :misses }
}

// Returns a number that's positive if the point is left of the edge's line, and negative if it's
// right of it. The sign is never wrong, but it's 0 for a point too near for an F64 to say how near.
fn Edge.side_of(self, point: Point) -> F64 {
  (a, b) = (@start, @end)
  first = (a.x - point.x) * (b.y - point.y)
  second = (a.y - point.y) * (b.x - point.x)
  worst_error = 4.0 * F64.epsilon() * (first.abs() + second.abs()) + F64.smallest_normal()
  if (first - second).abs() > worst_error { return first - second }

  // The same product multiplied out, so that no subtraction has to round.
  side = math.exact_dot(
    [a.x, -a.y, b.x, -b.y, point.x, -point.y],
    [b.y, b.x, point.y, point.x, a.y, a.x],
  )

  // Products that underflow do get rounded, and so a result this small can have the wrong sign.
  if side.abs() < F64.smallest_normal() { 0.0 } else { side }
}
