// One polygon, made ready for a search, and the bounds on what a square of it could hold.
//
// A point's *clearance* is the size of the largest figure that fits around it. A square's *ceiling*
// is a clearance that no point in it exceeds, at any of the square's angles. Both allow for
// rounding: a clearance is never too large, and a ceiling is never too small.
//
// level.stet has the bounds for a circle or a level box, and turning.stet those for a box that may
// turn. Both use ridge.stet.

part level, ridge, turning

import vectors { vec2 }
import ../geometry/angles { Angle, Angles }
import ../geometry/edge_tree { EdgeTree, Nearest, outline_ring }
import ../geometry/figure { Figure, Measure }
import ../geometry/interior
import ../geometry/plane { Edge, Point, Rect, are_in_range }
import ../geometry/polygon { Polygon }
import ../geometry/turned { Sweep, TurnedBox }

pub type Clearance = F64 where it >= 0.0 and it.is_finite()
pub type Ceiling = F64 where it.is_finite()
type Allowance = F64 where it > 0.0 and it.is_finite()

// A point that's strictly inside the polygon at that position in the caller's list.
pub data Candidate { polygon: Size, anchor: Point, angle: Angle = 0.0, clearance: Clearance }

// Which to cut into quarters when a square is split: its bounds, or its span of angles.
pub type Cut = bounds | angles

// What examining a square showed.
pub data Finding { ceiling: F64, candidate: Candidate?, cut: Cut = :bounds }

// What's known of a polygon before any of its squares is examined.
data Limits {
  // The square that covers the whole polygon.
  cover: Rect,
  // That square's ceiling.
  ceiling: F64,
  // More than rounding can add to or take from a distance.
  rounding_error: Allowance,
  // A gap this small is only rounding, in the distances or in the coordinates of a square's center,
  // so splitting can't be relied on to close it.
  resolution: F64,
}

// The resolution is no finer than the spacing of F64s at the corners of the cover. The prover can't
// follow a square root's rounding over all of F64's range, so the rest of that is only tested.
spec fn Limits.allow_for_spacing(self) -> Bool {
  farthest = max(@cover.low.max_abs_component(), @cover.high.max_abs_component())
  not (1e-20 <= farthest <= 1e25) or @resolution >= F64.epsilon() * farthest
}

pub type Region {
  pub readonly polygon: Size,
  figure: Figure,
  // The angles that the figure may lie at.
  pub readonly range: Angles,
  tree: EdgeTree,
  start: Point,
  limits: Limits,
}
  claim if @figure.is_sound() { @limits.allow_for_spacing() }

// It measures with this figure, against the edges of the polygon at its position in the shape.
pub spec fn Region.is_from(self, shape: [Polygon], figure: Figure, range: Angles) -> Bool {
  opaque

  @polygon < shape.size
    and identical(@figure, figure)
    and identical(@range, range)
    and not shape[@polygon].outline.is_empty()
    and if EdgeTree.new(shape[@polygon]) returns tree { identical(@tree, tree) }
}

// The candidate's clearance was measured in this region, at its own anchor and angle.
pub spec fn Region.vouches_for(self, candidate: Candidate) -> Bool {
  opaque

  if @range.is_level() {
    candidate.angle == 0.0 and @agrees_with_tree(candidate, @figure)
  } else {
    @agrees_with_tree(candidate, TurnedBox.new(@figure.sides(), candidate.angle))
  }
}

spec fn Region.agrees_with_tree(self, candidate: Candidate, figure: any Measure) -> Bool {
  candidate.polygon == @polygon
    and if @tree.nearest(candidate.anchor, figure) returns nearest {
      candidate.clearance == max(nearest.distance - @limits.rounding_error, 0.0)
    }
}

// Returns none if the polygon has no inside.
pub fn Region.of(polygons: [Polygon], polygon: Size, figure: Figure, range: Angles) -> Region? {
  // Only the polygon's own points decide that, and not the figure or its place in the list.
  claim (result is none)
    == (polygons[polygon].outline.size < 3
      or interior.find_point(EdgeTree.new(polygons[polygon])) is none)

  claim if result is some(region) { region.is_from(polygons, figure, range) }
  claim if result is some(region)
      and figure.is_sound()
      and are_in_range(polygons[polygon].outline) {
    every point: Point {
      if polygons[polygon].contains(point) { region.cover().holds(point) }
    }
  }

  if polygons[polygon].outline.size < 3 { return none }
  tree = EdgeTree.new(polygons[polygon])
  start = try interior.find_point(tree)
  limits = if range.is_level() { level_limits(tree, figure) } else { turning_limits(tree, figure) }
  Region { polygon, figure, range, tree, start, limits }
}

pub fn Region.cover(self) -> Rect { @limits.cover }
pub fn Region.ceiling(self) -> F64 { @limits.ceiling }
pub fn Region.resolution(self) -> F64 { @limits.resolution }

pub fn Region.first_candidate(self) -> Candidate {
  claim @vouches_for(result) and result.polygon == @polygon
  claim identical(result.anchor, @start) and identical(result.angle, @range.home())

  @candidate(@start, @range.home(), @distance_to_edges(@start, @range.home()))
}

// Measures one point, at one angle. Returns none unless it's strictly inside the polygon.
pub fn Region.try_point(self, anchor: Point, angle: Angle) -> Candidate? {
  proved require @range.holds(angle)

  claim if result is some(found) {
    @vouches_for(found)
      and found.polygon == @polygon
      and identical(found.anchor, anchor)
      and identical(found.angle, angle)
  }

  if not @tree.contains(anchor) { return none }
  @candidate(anchor, angle, @distance_to_edges(anchor, angle))
}

fn Region.distance_to_edges(self, point: Point, angle: Angle) -> F64 {
  if @range.is_level() { return @tree.nearest(point, @figure).distance }
  @tree.nearest(point, TurnedBox.new(@figure.sides(), angle)).distance
}

// Every candidate is made here, so that each clearance is rounded down.
fn Region.candidate(self, anchor: Point, angle: Angle, distance: F64) -> Candidate {
  Candidate {
    polygon: @polygon,
    anchor,
    angle,
    clearance: max(distance - @limits.rounding_error, 0.0),
  }
}

// `to_beat` is the best clearance so far. It only saves work on squares that can't beat it.
pub fn Region.examine(self, square: Rect, angles: Angles, to_beat: F64) -> Finding {
  proved require @range.includes(angles)

  claim if result.candidate is some(found) { @vouches_for(found) and angles.holds(found.angle) }

  if @range.is_level() {
    @examine_level(square, to_beat)
  } else {
    @examine_turned(square, angles, to_beat)
  }
}
