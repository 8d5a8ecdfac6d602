// Finds some point inside a polygon, so that a search has an anchor before it examines any square.
//
// This file has the stages of that search, and the scan of one level line. bands.stet chooses more
// lines to scan, and trapezoids.stet does without them.

part bands, trapezoids

import math
import random
import vectors { vec2 }
import ./edge_tree { EdgeTree, outline_ring }
import ./figure { negligible_length }
import ./plane { Edge, Point, Rect }
import ./polygon { Location }

// How many crossings the bands may read before the trapezoids take over. It only affects the time,
// and which point is found.
const quick_crossings = 20_000

// Where an edge meets the line that's being scanned.
data Crossing { x: F64, ring: Size, edge: Edge }

// Returns none if the polygon has no inside, or only one that's so thin that rounding hides it.
pub fn find_point(tree: EdgeTree) -> Point? {
  claim if result is some(point) { tree.contains(point) }

  // The line that's halfway up nearly always has a point, for the cost of one scan.
  halfway = tree.outline_bounds.center().y
  if point_on_line(tree, scan(tree, halfway), halfway) is some(point) { return point }

  // If it doesn't, a few bands are usually enough to find one, or to show that there's none.
  var bands = Bands.new(tree)
  while not bands.is_empty() and bands.crossings_read <= quick_crossings {
    if bands.try_next(tree) is some(point) { return point }
  }

  if bands.is_empty() { return none }

  // The halfway line may have had some inside after all, with an obstacle at the one spot that was
  // tried. Callers have placed labels from the bands' point in such polygons. The trapezoids would
  // find another and move those labels, so the bands go on, however long they take.
  if has_inside_on_line(tree, halfway) { return bands.try_all(tree) }

  // Overlapping holes make so many bands that trying them all takes minutes.
  find_point_in_trapezoids(tree)
}

// It's off by at most 3 epsilons of the larger of x and y, however long the edge is.
inline fn x_at(edge: Edge, y: F64) -> F64 {
  (a, b) = (edge.start, edge.end)
  shift = (b.x - a.x) * ((y - a.y) / (b.y - a.y))
  x = a.x + shift
  if shift.abs() <= max(x.abs(), y.abs()) { return x }

  // That sum canceled, and may have left only rounding. This is the same one multiplied out.
  math.exact_dot([a.x, -a.x, b.x, -b.x], [b.y, y, y, a.y]) / (b.y - a.y)
}

// Returns the crossings of a level line, from left to right.
fn scan(tree: EdgeTree, y: F64) -> List<Crossing> {
  var crossings = List<Crossing>()
  tree.each_near(line_across(tree, y), (ring, edge) => {
    if edge.spans_level(y) { crossings.push(Crossing { x: x_at(edge, y), ring, edge }) }
  })

  crossings.sort_by(crossing => crossing.x)
  crossings
}

fn line_across(tree: EdgeTree, y: F64) -> Rect {
  Rect { low: vec2(tree.bounds().low.x, y), high: vec2(tree.bounds().high.x, y) }
}

// Calls visit with both ends of each stretch between two crossings that seems to be inside.
fn each_stretch(crossings: [Crossing], visit: fn(F64, F64)) {
  var entered = Set<Size>()
  for i in 1..crossings.size {
    (left, right) = (crossings[i - 1], crossings[i])
    if entered.has(left.ring) { _ = entered.swap_remove(left.ring) } else { entered.add(left.ring) }
    if entered.size == 1 and entered.has(outline_ring) { visit(left.x, right.x) }
  }
}

// Tries the middle of the widest stretch.
fn point_on_line(tree: EdgeTree, crossings: [Crossing], y: F64) -> Point? {
  var widest = 0.0, middle: Point? = none
  each_stretch(crossings, (left, right) => {
    if right - left > widest {
      widest = right - left
      middle = vec2((left + right) / 2.0, y)
    }
  })

  // The crossings were rounded, and the line may run along an edge, so the exact test decides.
  point = try middle
  if tree.contains(point) { point } else { none }
}

// Tries every stretch of a line. A hole of one point or a level edge is an obstacle that doesn't
// cross the line, so each stretch is tried in pieces, between the vertices that lie on it.
fn has_inside_on_line(tree: EdgeTree, y: F64) -> Bool {
  vertices = vertices_on_line(tree, y)
  var has_inside = false
  each_stretch(scan(tree, y), (left, right) => {
    if has_inside or left == right { return }
    beyond = vertices[vertices.partition_point(x => x <= left)..]
    var start = left
    for end in beyond[..beyond.partition_point(x => x < right)] + [right] {
      has_inside = has_inside or (start < end and tree.contains(vec2((start + end) / 2.0, y)))
      start = end
    }
  })

  has_inside
}

// Returns the x of each, from left to right.
fn vertices_on_line(tree: EdgeTree, y: F64) -> List<F64> {
  var vertices = List<F64>()
  tree.each_near(line_across(tree, y), (_, edge) => {
    if edge.start.y == y { vertices.push(edge.start.x) }
  })

  vertices.sort_by(x => x)
  vertices
}
