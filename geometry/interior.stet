// Finds some point inside a polygon, so that a search has an anchor before it examines any square.
//
// It scans along a level line, and tries the middle of the widest stretch that's inside. The line
// through the middle of the outline nearly always has one. If it doesn't, the polygon is cut into
// bands at its vertices, and again wherever two edges cross. Each piece of such a band is a
// trapezoid, so the line through the band's middle meets them all.
//
// A few bands are usually enough. But overlapping holes make so many that trying them all takes
// minutes, so trapezoids.stet then takes over.

part trapezoids

import math
import random
import vectors { vec2 }
import ./edge_tree { EdgeTree, outline_ring }
import ./figure { negligible_length }
import ./plane { Edge, Point, Rect }
import ./polygon { Location }

// How many crossings the bands may read before the trapezoids take over. It only affects the time,
// and which point is found.
const quick_crossings = 20_000

// Where an edge meets the line that's being scanned.
data Crossing { x: F64, ring: Size, edge: Edge }

data Band { bottom: F64, top: F64 }

fn Band.middle(self) -> F64 { (@bottom + @top) / 2.0 }
fn is_taller(a: Band, b: Band) -> Bool { a.top - a.bottom > b.top - b.bottom }

// Returns none if the polygon has no inside, or only one that's so thin that rounding hides it.
pub fn find_point(tree: EdgeTree) -> Point? {
  claim if result is some(point) { tree.contains(point) }

  level = tree.outline_bounds.center().y
  point_on_line(tree, scan(tree, level), level) else find_point_in_bands(tree)
}

fn find_point_in_bands(tree: EdgeTree) -> Point? {
  var bands = Heap.of(bands_between_vertices(tree), is_taller)
  var crossings_read = 0, max_crossings = quick_crossings
  while bands.pop(is_taller) is some(band) {
    if crossings_read > max_crossings {
      if not has_inside_halfway(tree) { return find_point_in_trapezoids(tree) }

      // An obstacle hid that inside. Keep its point, so that placed labels don't move.
      max_crossings = Int.max_value()
    }

    crossings = scan(tree, band.middle())
    crossings_read += crossings.size
    if point_on_line(tree, crossings, band.middle()) is some(point) { return point }

    // If any edges cross within the band, then two that are neighbors on this line do.
    var cuts = List<F64>()
    for i in 1..crossings.size {
      if meeting_level(crossings[i - 1].edge, crossings[i].edge, band) is some(y) { cuts.push(y) }
    }

    if cuts.is_empty() { continue }
    for part in bands_between(cuts + [band.bottom, band.top]) { bands.push(part, is_taller) }
  }

  none
}

fn bands_between_vertices(tree: EdgeTree) -> List<Band> {
  var levels = List<F64>()
  tree.each_near(tree.bounds(), (_, edge) => levels.push(edge.start.y))
  bands_between(levels)
}

fn bands_between(take levels: List<F64>) -> List<Band> {
  levels.sort_by(y => y)
  var bands = List<Band>()
  for i in 1..levels.size {
    if levels[i - 1] < levels[i] { bands.push(Band { bottom: levels[i - 1], top: levels[i] }) }
  }

  bands
}

// Returns the level at which two edges cross within a band. Edges that stay within the noise of
// each other at either end don't count, or a ring that doubles back on itself would be cut without
// end.
fn meeting_level(a: Edge, b: Edge, band: Band) -> F64? {
  (first, second) = (band.part_of(a), band.part_of(b))
  (below, above) = (first.start.x - second.start.x, first.end.x - second.end.x)
  swing = min(-min(below, above), max(below, above))
  if swing <= negligible_length or band.top - band.bottom <= negligible_length { return none }

  // The noise is limited both by the edges' width and by their coordinates within the band. So
  // neither a distant origin nor an edge's distant end can hide a crossing.
  parts = first.bounds().union(second.bounds())
  magnitude = max(parts.low.max_abs_component(), parts.high.max_abs_component())
  width = a.bounds().union(b.bounds()).size().x
  if swing <= 6.0 * F64.epsilon() * min(width, magnitude) { return none }

  y = band.bottom + (band.top - band.bottom) * (below / (below - above))
  if band.bottom < y < band.top { y } else { none }
}

// The part of an edge that runs from the band's bottom to its top.
inline fn Band.part_of(self, edge: Edge) -> Edge {
  Edge { start: vec2(x_at(edge, @bottom), @bottom), end: vec2(x_at(edge, @top), @top) }
}

// It's off by at most 3 epsilons of the larger of x and y, however long the edge is.
inline fn x_at(edge: Edge, y: F64) -> F64 {
  (a, b) = (edge.start, edge.end)
  shift = (b.x - a.x) * ((y - a.y) / (b.y - a.y))
  x = a.x + shift
  if shift.abs() <= max(x.abs(), y.abs()) { return x }

  // That sum canceled, and may have left only rounding. This is the same one multiplied out.
  math.exact_dot([a.x, -a.x, b.x, -b.x], [b.y, y, y, a.y]) / (b.y - a.y)
}

// Returns the crossings of a level line, from left to right.
fn scan(tree: EdgeTree, y: F64) -> List<Crossing> {
  var crossings = List<Crossing>()
  tree.each_near(line_across(tree, y), (ring, edge) => {
    if edge.spans_level(y) { crossings.push(Crossing { x: x_at(edge, y), ring, edge }) }
  })

  crossings.sort_by(crossing => crossing.x)
  crossings
}

fn line_across(tree: EdgeTree, y: F64) -> Rect {
  Rect { low: vec2(tree.bounds().low.x, y), high: vec2(tree.bounds().high.x, y) }
}

// Calls visit with both ends of each stretch between two crossings that seems to be inside.
fn each_stretch(crossings: [Crossing], visit: fn(F64, F64)) {
  var entered = Set<Size>()
  for i in 1..crossings.size {
    (left, right) = (crossings[i - 1], crossings[i])
    if entered.has(left.ring) { _ = entered.swap_remove(left.ring) } else { entered.add(left.ring) }
    if entered.size == 1 and entered.has(outline_ring) { visit(left.x, right.x) }
  }
}

fn point_on_line(tree: EdgeTree, crossings: [Crossing], y: F64) -> Point? {
  var widest = 0.0, middle: Point? = none
  each_stretch(crossings, (left, right) => {
    if right - left > widest {
      widest = right - left
      middle = vec2((left + right) / 2.0, y)
    }
  })

  // The crossings were rounded, and the line may run along an edge, so the exact test decides.
  point = try middle
  if tree.contains(point) { point } else { none }
}

// Tries every stretch of the middle line. A vertex on the line ends one, by counting as two
// crossings.
fn has_inside_halfway(tree: EdgeTree) -> Bool {
  y = tree.outline_bounds.center().y
  var crossings = scan(tree, y)
  tree.each_near(line_across(tree, y), (ring, edge) => {
    if edge.start.y == y {
      crossings.grow_by(2, Crossing { x: edge.start.x, ring, edge })
    }
  })

  crossings.sort_by(crossing => crossing.x)
  var has_inside = false
  each_stretch(crossings, (left, right) => {
    has_inside = has_inside or (left < right and tree.contains(vec2((left + right) / 2.0, y)))
  })

  has_inside
}
