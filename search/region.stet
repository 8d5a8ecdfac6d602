// One polygon, made ready for a search, and the bounds on what a square of it could hold.
//
// A point's *clearance* is the size of the largest figure that fits around it. A square's *ceiling*
// is a clearance that no point in it exceeds, at any of the square's angles. Both allow for
// rounding: a clearance is never too large, and a ceiling is never too small.

part turning

import vectors { vec2 }
import ../geometry/angles { Angle, Angles }
import ../geometry/edge_tree { EdgeTree, Nearest, outline_ring }
import ../geometry/figure { Figure, Measure }
import ../geometry/interior
import ../geometry/plane { Edge, Point, Rect, are_in_range }
import ../geometry/polygon { Polygon }
import ../geometry/turned { Sweep, TurnedBox }

pub type Clearance = F64 where it >= 0.0 and it.is_finite()
pub type Ceiling = F64 where it.is_finite()
type Allowance = F64 where it > 0.0 and it.is_finite()

// A point that's strictly inside the polygon at that position in the caller's list.
pub data Candidate { polygon: Size, anchor: Point, angle: Angle = 0.0, clearance: Clearance }

// Which to cut into quarters when a square is split: its bounds, or its span of angles.
pub type Cut = bounds | angles

// What examining a square showed.
pub data Finding { ceiling: F64, candidate: Candidate?, cut: Cut = :bounds }

pub type Region {
  pub readonly polygon: Size,
  figure: Figure,
  // The angles that the figure may lie at.
  pub readonly range: Angles,
  tree: EdgeTree,
  start: Point,
  rounding_error: Allowance,
}

// It measures with this figure, against the edges of the polygon at its position in the shape.
pub spec fn Region.is_from(self, shape: [Polygon], figure: Figure, range: Angles) -> Bool {
  opaque

  @polygon < shape.size
    and identical(@figure, figure)
    and identical(@range, range)
    and not shape[@polygon].outline.is_empty()
    and if EdgeTree.new(shape[@polygon]) returns tree { identical(@tree, tree) }
}

// The candidate's clearance was measured in this region, at its own anchor and angle.
pub spec fn Region.vouches_for(self, candidate: Candidate) -> Bool {
  opaque

  if @range.is_level() {
    candidate.angle == 0.0 and @agrees_with_tree(candidate, @figure)
  } else {
    @agrees_with_tree(candidate, TurnedBox.new(@figure.sides(), candidate.angle))
  }
}

spec fn Region.agrees_with_tree(self, candidate: Candidate, figure: any Measure) -> Bool {
  candidate.polygon == @polygon
    and if @tree.nearest(candidate.anchor, figure) returns nearest {
      candidate.clearance == max(nearest.distance - @rounding_error, 0.0)
    }
}

// Returns none if the polygon has no inside.
pub fn Region.of(polygons: [Polygon], polygon: Size, figure: Figure, range: Angles) -> Region? {
  // Only the polygon's own points decide that, and not the figure or its place in the list.
  claim (result is none)
    == (polygons[polygon].outline.size < 3
      or interior.find_point(EdgeTree.new(polygons[polygon])) is none)

  claim if result is some(region) { region.is_from(polygons, figure, range) }
  claim if result is some(region)
      and figure.is_sound()
      and are_in_range(polygons[polygon].outline) {
    every point: Point {
      if polygons[polygon].contains(point) { region.cover().holds(point) }
    }
  }

  if polygons[polygon].outline.size < 3 { return none }
  tree = EdgeTree.new(polygons[polygon])
  start = try interior.find_point(tree)
  area = pattern_of(figure, range).square_over(tree.outline_bounds).union(tree.bounds())
  rounding_error = if range.is_level() {
    figure.rounding_error(area)
  } else {
    turned.rounding_error(figure.sides(), area)
  }

  Region { polygon, figure, range, tree, start, rounding_error }
}

// The figure whose proportions the squares have. No stretching suits a box at every angle, so one
// that turns gets true squares, as a circle does.
fn pattern_of(figure: Figure, range: Angles) -> Figure {
  if range.is_level() { figure } else { :circle }
}

// The square that covers the whole polygon.
pub fn Region.cover(self) -> Rect {
  pattern_of(@figure, @range).square_over(@tree.outline_bounds)
}

// A figure that fits in the polygon also fits in its bounds.
pub fn Region.ceiling(self) -> F64 {
  if not @range.is_level() { return @ceiling_at_any_angle() }
  room = @tree.outline_bounds.size() / @figure.extent(1.0)
  min(room.x, room.y) + @rounding_error
}

// A gap this small is only rounding, in the distances or in the coordinates of a square's center,
// so splitting can't be relied on to close it.
pub fn Region.resolution(self) -> F64 {
  // It's never finer than the spacing of F64s at the corners of the first square. The prover can't
  // follow a square root's rounding over all of F64's range, so the rest of that is only tested.
  spec farthest = max(@cover().low.max_abs_component(), @cover().high.max_abs_component())
  claim if @figure.is_sound() and 1e-20 <= farthest <= 1e25 { result >= F64.epsilon() * farthest }

  if not @range.is_level() { return @turned_resolution() }
  magnitude = @cover().farthest()
  prove if farthest <= 1e25 {
    0.0 <= magnitude.x <= farthest
      and 0.0 <= magnitude.y <= farthest
      and (magnitude.x == farthest or magnitude.y == farthest)
  }

  proof outweighs_spacing(farthest, @figure.length_of(magnitude), @rounding_error)
  4.0 * @rounding_error + 2.0 * F64.epsilon() * @figure.length_of(magnitude)
}

proof fn outweighs_spacing(coordinate: F64, length: F64, error: Allowance) {
  claim if 1e-20 <= coordinate <= 1e25 and length >= coordinate * 0.6 {
    4.0 * error + 2.0 * F64.epsilon() * length >= F64.epsilon() * coordinate
  }

  prove if 1e-20 <= coordinate <= 1e25 {
    2.0 * F64.epsilon() * (coordinate * 0.6) >= F64.epsilon() * coordinate
  }
}

pub fn Region.first_candidate(self) -> Candidate {
  claim @vouches_for(result) and result.polygon == @polygon
  claim identical(result.anchor, @start) and identical(result.angle, @range.home())

  @candidate(@start, @range.home(), @distance_to_edges(@start, @range.home()))
}

// Measures one point, at one angle. Returns none unless it's strictly inside the polygon.
pub fn Region.try_point(self, anchor: Point, angle: Angle) -> Candidate? {
  proved require @range.holds(angle)

  claim if result is some(found) {
    @vouches_for(found)
      and found.polygon == @polygon
      and identical(found.anchor, anchor)
      and identical(found.angle, angle)
  }

  if not @tree.contains(anchor) { return none }
  @candidate(anchor, angle, @distance_to_edges(anchor, angle))
}

fn Region.distance_to_edges(self, point: Point, angle: Angle) -> F64 {
  if @range.is_level() { return @tree.nearest(point, @figure).distance }
  @tree.nearest(point, TurnedBox.new(@figure.sides(), angle)).distance
}

// Every candidate is made here, so that each clearance is rounded down.
fn Region.candidate(self, anchor: Point, angle: Angle, distance: F64) -> Candidate {
  Candidate { polygon: @polygon, anchor, angle, clearance: max(distance - @rounding_error, 0.0) }
}

// `to_beat` is the best clearance so far. It only saves work on squares that can't beat it.
pub fn Region.examine(self, square: Rect, angles: Angles, to_beat: F64) -> Finding {
  claim if result.candidate is some(found) { @vouches_for(found) }
  claim if result.candidate is some(found) {
    if @range.is_level() { found.angle == 0.0 } else { angles.holds(found.angle) }
  }

  if @range.is_level() {
    @examine_level(square, to_beat)
  } else {
    @examine_turned(square, angles, to_beat)
  }
}

fn Region.examine_level(self, square: Rect, to_beat: F64) -> Finding {
  claim if result.candidate is some(found) {
    found.angle == 0.0 and @agrees_with_tree(found, @figure)
  }

  center = square.center()
  nearest = @tree.nearest(center, @figure)

  // Clearance can't grow faster than a point moves.
  reach = @figure.length_of(square.reach()) + @rounding_error
  if reach + nearest.distance <= to_beat {
    return Finding { ceiling: reach + nearest.distance, candidate: none }
  }

  is_inside = @tree.contains(center)
  candidate: Candidate? = if is_inside { @candidate(center, 0, nearest.distance) } else { none }
  ceiling = if is_inside { reach + nearest.distance } else { reach - nearest.distance }
  if ceiling <= to_beat { return Finding { ceiling, candidate } }

  ridge = @ridge_across(square, @figure, nearest)
  Finding {
    ceiling: min(ceiling, ridge.ceiling),
    candidate: @try_crest(max(to_beat, candidate?.clearance else 0.0), ridge, @figure, 0)
      else candidate,
  }
}

// Along the middle of a strip or a ring, every point is about as good as the best. The center's
// distance alone could only rule out squares there that are as small as the tolerance, so a square
// is also measured against the edges on both sides of it.
//
// `crest` is a point of the square that's about equally far from those edges, and `height` is its
// distance from the nearer one.
data Ridge { opposite: Edge, ceiling: F64, crest: Point, height: F64 }

// `nearest` was measured from the square's center.
fn Region.ridge_across(self, square: Rect, figure: any Measure, nearest: Nearest) -> Ridge {
  (corners, near) = (square.corners(), nearest.edge)
  to_near = distances(figure, corners, near)
  farthest = to_near.find_max_by(distance => distance) else panic("a square has corners")
  opposite = @tree.nearest(corners[farthest], figure).edge
  to_opposite = distances(figure, corners, opposite)

  // No point's clearance exceeds its distance from either edge, or the mean of the two. All three
  // are convex, so each is at its largest in a corner. That holds whichever edges are picked.
  var most_opposite = 0.0, most_mean = 0.0
  for corner in 0..4 {
    most_opposite = max(most_opposite, to_opposite[corner])
    most_mean = max(most_mean, (to_near[corner] + to_opposite[corner]) / 2.0)
  }

  // The near edge is the nearer at the center, and the opposite one is at the farthest corner.
  center = square.center()
  lead = figure.distance_to_edge(center, opposite) - nearest.distance
  lag = to_near[farthest] - to_opposite[farthest]
  share = if lead >= 0.0 and lag > 0.0 { lead / (lead + lag) } else { 1.0 }
  crest = center + (corners[farthest] - center) * share
  Ridge {
    opposite,
    ceiling: min(min(to_near[farthest], most_opposite), most_mean) + @rounding_error,
    crest,
    height: min(figure.distance_to_edge(crest, near), figure.distance_to_edge(crest, opposite)),
  }
}

fn distances(figure: any Measure, corners: [Point; 4], edge: Edge) -> [F64; 4] {
  var distances = [0.0; 4]
  for index, corner in corners { distances[index] = figure.distance_to_edge(corner, edge) }
  distances
}

// Returns the ridge's crest, if it's inside and has more than this clearance.
fn Region.try_crest(
  self,
  clearance: F64,
  ridge: Ridge,
  figure: any Measure,
  angle: Angle,
) -> Candidate? {
  claim if result is some(found) {
    identical(found.angle, angle) and @agrees_with_tree(found, figure)
  }

  if ridge.height - @rounding_error <= clearance { return none }
  candidate = @candidate(ridge.crest, angle, @tree.nearest(ridge.crest, figure).distance)
  if candidate.clearance > clearance and @tree.contains(ridge.crest) { candidate } else { none }
}
