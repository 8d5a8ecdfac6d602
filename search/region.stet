// One polygon, made ready for a search, and the bounds on what a square of it could hold.
//
// A point's *clearance* is the size of the largest figure that fits around it. A square's *ceiling*
// is a clearance that no point in it exceeds. Both allow for rounding: a clearance is never too
// large, and a ceiling is never too small.

import ../geometry/edge_tree { EdgeTree }
import ../geometry/figure { Figure }
import ../geometry/interior
import ../geometry/plane { Point, Rect }
import ../geometry/polygon { Polygon }

// A point that's strictly inside the polygon at that position in the caller's list.
pub data Candidate { polygon: Size, anchor: Point, clearance: F64 }

// What examining a square showed.
pub data Finding { ceiling: F64, candidate: Candidate? }

pub type Region {
  polygon: Size,
  figure: Figure,
  tree: EdgeTree,
  outline_bounds: Rect,
  start: Point,
  rounding_error: F64,
}

// Returns none if the polygon has no inside.
pub fn Region.of(polygons: [Polygon], polygon: Size, figure: Figure) -> Region? {
  if polygons[polygon].outline.size < 3 { return none }
  tree = EdgeTree.new(polygons[polygon])
  start = try interior.find_point(tree)
  outline_bounds = Rect.around(polygons[polygon].outline)
  rounding_error = figure.rounding_error(figure.square_over(outline_bounds).union(tree.bounds()))
  Region { polygon, figure, tree, outline_bounds, start, rounding_error }
}

// The square that covers the whole polygon.
pub fn Region.cover(self) -> Rect { @figure.square_over(@outline_bounds) }

// A figure that fits in the polygon also fits in its bounds.
pub fn Region.ceiling(self) -> F64 {
  room = @outline_bounds.size() / @figure.extent(1.0)
  min(room.x, room.y) + @rounding_error
}

// A gap this small is only rounding, in the distances or in the coordinates of a square's center,
// so splitting can't be relied on to close it.
pub fn Region.resolution(self) -> F64 {
  magnitude = @cover().low.abs().max(@cover().high.abs())
  4.0 * @rounding_error + 2.0 * F64.epsilon() * @figure.length_of(magnitude)
}

pub fn Region.first_candidate(self) -> Candidate {
  @candidate(@start, @tree.nearest(@start, @figure).distance)
}

fn Region.candidate(self, anchor: Point, distance: F64) -> Candidate {
  Candidate { polygon: @polygon, anchor, clearance: max(distance - @rounding_error, 0.0) }
}

// Clearance can't grow faster than a point moves, so the center's distance from the nearest edge
// bounds the whole square.
pub fn Region.examine(self, square: Rect) -> Finding {
  center = square.center()
  reach = @figure.length_of((square.high - center).max(center - square.low)) + @rounding_error
  distance = @tree.nearest(center, @figure).distance
  if not @tree.contains(center) {
    return Finding { ceiling: reach - distance, candidate: none }
  }

  Finding { ceiling: reach + distance, candidate: @candidate(center, distance) }
}
