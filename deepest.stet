// Finds the point inside a shape that's farthest from its edges, or the best center and angle for a
// box of given proportions. It suits placing a label or a marker.

pub module

import vectors { vec2 }
import ./geometry/angles { Angles, level }
import ./geometry/centroid
import ./geometry/figure { Figure }
import ./geometry/plane { are_in_range, is_in_range, max_magnitude }
import ./geometry/polygon as polygons
import ./geometry/turned { TurnedBox }
import ./search/middle
import ./search/region { Region }
import ./search/search

// It has an `x` and a `y`, and is the same type as `vectors.vec2` makes.
pub type Point = plane.Point

// It has an `outline` and a list of `holes`, each of which is a list of points.
pub type Polygon = polygons.Polygon

// It's `within_tolerance`, `out_of_budget` or `out_of_precision`. With `prefer_middle` it can also
// be `widened_by_move`: the search finished, and the move to the middle then widened the gap.
pub type Ending = search.Ending

pub data Spot {
  // The center of the circle or box. It's strictly inside the polygon, and outside its holes.
  anchor: Point,
  // That polygon's position in the shape.
  polygon: Size,
  // The circle's radius, or half of the box's longer side. The tolerance and the gap measure this.
  clearance: F64,
  // The size of the box that fits. For a circle, both are its diameter.
  width: F64,
  height: F64,
  // No other spot has a clearance of more than `clearance + gap`.
  gap: F64,
  squares_examined: Size,
  ending: Ending,
}

// A Spot's fields, and how its box lies. `width` and `height` are the box's own sides, and `gap`
// speaks for every allowed angle.
pub data TurnedSpot {
  anchor: Point,
  polygon: Size,
  clearance: F64,
  width: F64,
  height: F64,
  gap: F64,
  squares_examined: Size,
  ending: Ending,
  // The direction of the box's width, in degrees. 0 is along the x axis, and 90 along the y axis.
  angle: F64,
  // All four, as a ring that can be drawn or passed as a hole. It starts at the corner that would
  // have the least x and y at angle 0, and goes along the width first.
  corners: List<Point>,
}

pub type Problem =
  | bad_point(Vertex)
  | bad_tolerance
  | bad_budget
  | bad_proportions
  | no_interior
  | bad_angles

// Says where in a shape a point is, counting from 0. `hole` is none for a point of the outline.
pub data Vertex { polygon: Size, hole: Size?, index: Size }

Problem is Shown {
  fn text(self) -> Text {
    match self {
      :bad_point(vertex) => {
        ring: Text = if vertex.hole is some(hole) { "hole {hole}" } else { "the outline" }
        place = "point {vertex.index} of {ring} of polygon {vertex.polygon}"
        "{place} has a coordinate that isn't a number from -{max_magnitude} to {max_magnitude}"
      }
      :bad_tolerance => "the tolerance has to be 0 or more"
      :bad_budget => "the budget has to be 0 or more"
      :bad_proportions =>
        "a box's sides have to be finite, positive and within a factor of {max_magnitude}"
      :no_interior => "the shape has no inside, or only one that's too thin for an F64 to measure"
      :bad_angles => "the angles have to be from -90 to 90 degrees, with the least one first"
    }
  }
}

// Finds the largest circle that fits in any one of the shape's polygons, to within `tolerance` of
// its radius. It examines at most `budget` squares, and returns the best spot so far if that's too
// few. With `prefer_middle`, the anchor then moves to its outline's center of area, if that costs
// no more clearance than the tolerance plus that polygon's rounding.
pub fn largest_circle(
  shape: [Polygon],
  tolerance: F64,
  budget: Int,
  prefer_middle: Bool = false,
) -> Spot fails Problem {
  claim if succeeds { keeps_promises(result, shape, tolerance, budget) }
  claim if succeeds { Region.examine.calls.size == result.squares_examined }
  claim if succeeds {
    any search.run(regions, _, _, _) returned found {
      follows(result, found, regions, shape, tolerance, prefer_middle)
    }
  }

  claim if succeeds {
    identical(result.width, result.clearance * 2.0) and identical(result.height, result.width)
  }

  claim before search.run(regions, _, _, _) { are_regions_of(regions, shape, :circle, level) }
  claim if fails problem {
    is_true_of(problem, shape, :circle, level, tolerance, budget)
  }

  claim never fails :bad_proportions
  claim never fails :bad_angles

  find_spot(shape, :circle, level, tolerance, budget, prefer_middle).spot
}

// Does the same for a box whose sides are parallel to the axes, and in the ratio `width` to
// `height`.
pub fn largest_box(
  shape: [Polygon],
  width: F64,
  height: F64,
  tolerance: F64,
  budget: Int,
  prefer_middle: Bool = false,
) -> Spot fails Problem {
  claim if succeeds { keeps_promises(result, shape, tolerance, budget) }
  claim if succeeds { Region.examine.calls.size == result.squares_examined }
  claim if succeeds {
    any search.run(regions, _, _, _) returned found {
      follows(result, found, regions, shape, tolerance, prefer_middle)
    }
  }

  claim if succeeds {
    identical(result.width, width / max(width, height) * result.clearance * 2.0)
      and identical(result.height, height / max(width, height) * result.clearance * 2.0)
  }

  spec box = Figure.box(vec2(width, height) / max(width, height))
  claim before search.run(regions, _, _, _) { are_regions_of(regions, shape, box, level) }
  claim if fails problem { is_true_of(problem, shape, box, level, tolerance, budget) }
  claim (fails :bad_proportions) == not are_sound_proportions(width, height)
  claim never fails :bad_angles

  find_spot(shape, :box(sides_of(width, height)), level, tolerance, budget, prefer_middle).spot
}

// Does the same for a box that may lie at any angle from `least_angle` to `greatest_angle`, in
// degrees. It stays at the allowed angle that's nearest to 0, unless turning makes it larger than
// it could be anywhere at that angle.
pub fn largest_turned_box(
  shape: [Polygon],
  width: F64,
  height: F64,
  least_angle: F64,
  greatest_angle: F64,
  tolerance: F64,
  budget: Int,
  prefer_middle: Bool = false,
) -> TurnedSpot fails Problem {
  claim if succeeds { keeps_promises(spot_of(result), shape, tolerance, budget) }
  claim if succeeds { Region.examine.calls.size == result.squares_examined }
  claim if succeeds { least_angle <= result.angle <= greatest_angle }
  claim if succeeds {
    any search.run(regions, _, _, _) returned found {
      follows(spot_of(result), found, regions, shape, tolerance, prefer_middle)
        and identical(result.angle, found.best.angle)
    }
  }

  claim if succeeds {
    identical(result.width, width / max(width, height) * result.clearance * 2.0)
      and identical(result.height, height / max(width, height) * result.clearance * 2.0)
  }

  spec box = Figure.box(vec2(width, height) / max(width, height))
  claim before search.run(regions, allowed, _, _) {
    allowed.least == least_angle
      and allowed.greatest == greatest_angle
      and are_regions_of(regions, shape, box, allowed)
  }

  claim if fails problem {
    if Angles.between(least_angle, greatest_angle) is some(allowed) {
      is_true_of(problem, shape, box, allowed, tolerance, budget)
    }
  }

  claim (fails :bad_proportions) == not are_sound_proportions(width, height)
  claim (fails :bad_angles)
    == (are_sound_proportions(width, height)
      and not (-90.0 <= least_angle <= greatest_angle <= 90.0))

  sides = sides_of(width, height)
  range = Angles.between(least_angle, greatest_angle) else fail :bad_angles
  Placing { spot, angle } = find_spot(shape, :box(sides), range, tolerance, budget, prefer_middle)
  TurnedSpot {
    anchor: spot.anchor,
    polygon: spot.polygon,
    clearance: spot.clearance,
    width: spot.width,
    height: spot.height,
    gap: spot.gap,
    squares_examined: spot.squares_examined,
    ending: spot.ending,
    angle,
    corners: TurnedBox.new(sides, angle).corners(spot.anchor, spot.clearance),
  }
}

spec fn spot_of(spot: TurnedSpot) -> Spot {
  Spot {
    anchor: spot.anchor,
    polygon: spot.polygon,
    clearance: spot.clearance,
    width: spot.width,
    height: spot.height,
    gap: spot.gap,
    squares_examined: spot.squares_examined,
    ending: spot.ending,
  }
}

spec fn are_sound_proportions(width: F64, height: F64) -> Bool {
  0.0 < width < F64.infinity()
    and 0.0 < height < F64.infinity()
    and min(width, height) / max(width, height) >= 1e-100
}

// Scales a box so that its longer side is 1.
fn sides_of(width: F64, height: F64) -> Point fails Problem {
  sides = vec2(width, height) / max(width, height)
  is_sound = width > 0.0 and height > 0.0 and sides.is_finite()
  if not is_sound or min(sides.x, sides.y) < 1.0 / max_magnitude { fail :bad_proportions }
  sides
}

spec fn keeps_promises(spot: Spot, shape: [Polygon], tolerance: F64, budget: Int) -> Bool {
  tolerance >= 0.0
    and (every polygon in shape { has_sound_points(polygon) })
    and spot.polygon < shape.size
    and shape[spot.polygon].contains(spot.anchor)
    and spot.clearance >= 0.0
    and spot.gap >= 0.0
    and spot.squares_examined <= budget
    and (spot.ending == :within_tolerance) == (spot.gap <= tolerance)
    and (spot.ending != :out_of_budget or budget - spot.squares_examined < 4)
    and (spot.ending != :widened_by_move or budget - spot.squares_examined >= 4)
}

// The caller is told just what the search found.
spec fn reports(spot: Spot, outcome: search.Outcome) -> Bool {
  identical(spot.anchor, outcome.best.anchor)
    and spot.polygon == outcome.best.polygon
    and identical(spot.clearance, outcome.best.clearance)
    and identical(spot.gap, outcome.gap)
    and spot.ending == outcome.ending
}

// The caller is told what the search found, or asked for the middle and is given it. Its gap then
// reaches up to the same ceiling as the search's. Only a move that widens a finished search's gap
// gets the ending that says so.
spec fn follows(
  spot: Spot,
  found: search.Outcome,
  regions: [Region],
  shape: [Polygon],
  tolerance: F64,
  prefer_middle: Bool,
) -> Bool {
  spot.polygon == found.best.polygon
    and spot.squares_examined == found.squares_examined
    and ((reports(spot, found) and spot.ending != :widened_by_move)
      or (prefer_middle
        and (any region in regions {
          region.polygon == spot.polygon
            and spot.clearance >= found.best.clearance - (tolerance + region.resolution())
        })
        and identical(spot.gap, max(found.ceiling, spot.clearance) - spot.clearance)
        and (spot.ending != :widened_by_move
          or (found.ending != :out_of_budget and spot.gap > found.gap))
        and is_at_middle(spot, shape)))
}

spec fn is_at_middle(spot: Spot, shape: [Polygon]) -> Bool {
  spot.polygon < shape.size
    and if centroid.of(shape[spot.polygon].outline) returns center {
      identical(center, some(spot.anchor))
    }
}

spec fn is_true_of(
  problem: Problem,
  shape: [Polygon],
  figure: Figure,
  range: Angles,
  tolerance: F64,
  budget: Int,
) -> Bool {
  match problem {
    :bad_point(vertex) => point_at(vertex, shape) is some(point) and not is_in_range(point)
    :bad_tolerance => not (tolerance >= 0.0)
    :bad_budget => budget < 0
    :bad_proportions | :bad_angles => true  // Each call claims exactly when.
    :no_interior => are_regions_of([], shape, figure, range)
  }
}

spec fn point_at(vertex: Vertex, shape: [Polygon]) -> Point? {
  polygon = try shape.get(vertex.polygon)
  hole = vertex.hole else return polygon.outline.get(vertex.index)
  (try polygon.holes.get(hole)).get(vertex.index)
}

// Each polygon in which a first point can be found has its region in the list, and that region's
// first square holds all of its inside. Nothing else is in the list.
spec fn are_regions_of(regions: [Region], shape: [Polygon], figure: Figure, range: Angles) -> Bool {
  (every listed in regions { listed.is_from(shape, figure, range) })
    and every index in 0..shape.size {
      if Region.of(shape, index, figure, range) returns some(region) {
        (any listed in regions { identical(listed, region) }) and every point: Point {
          if shape[index].contains(point) { region.cover().holds(point) }
        }
      }
    }
}

data Placing { spot: Spot, angle: F64 }

fn find_spot(
  shape: [Polygon],
  figure: Figure,
  range: Angles,
  tolerance: F64,
  budget: Int,
  prefer_middle: Bool,
) -> Placing fails Problem {
  proved require figure.is_sound()

  claim if succeeds { keeps_promises(result.spot, shape, tolerance, budget) }
  claim if succeeds {
    identical(vec2(result.spot.width, result.spot.height), figure.extent(result.spot.clearance))
  }

  claim before search.run(regions, allowed, _, _) {
    identical(allowed, range) and are_regions_of(regions, shape, figure, range)
  }

  claim if fails problem { is_true_of(problem, shape, figure, range, tolerance, budget) }
  claim never fails :bad_proportions
  claim if succeeds { Region.examine.calls.size == result.spot.squares_examined }
  claim if succeeds {
    any search.run(regions, _, _, _) returned found {
      follows(result.spot, found, regions, shape, tolerance, prefer_middle)
        and identical(result.angle, found.best.angle)
        and (result.angle == range.home() or result.spot.clearance > found.home.ceiling())
    }
  }

  // Any other answer is the one that was measured at the middle, with the caller's own settings.
  claim if succeeds {
    (any search.run returned found { reports(result.spot, found) })
      or any middle.prefer returned moved { reports(result.spot, moved) }
  }

  claim before middle.prefer(found, region, _, allowed_loss, limit) {
    region.is_from(shape, figure, range)
      and identical(allowed_loss, tolerance)
      and limit == budget
      and any search.run returned outcome { identical(outcome, found) }
  }

  claim if succeeds { range.holds(result.angle) }
  claim never fails :bad_angles

  if tolerance.is_nan() or tolerance < 0.0 { fail :bad_tolerance }
  if budget < 0 { fail :bad_budget }
  if first_bad_point(shape) is some(vertex) { fail :bad_point(vertex) }

  var regions = List<Region>()
  for index in 0..shape.size {
    invariant every listed in regions { listed.is_from(shape, figure, range) }
    invariant every done in 0..index {
      if Region.of(shape, done, figure, range) returns some(region) {
        any listed in regions { identical(listed, region) }
      }
    }

    if Region.of(shape, index, figure, range) is some(region) { regions.push(region) }
  }

  if regions.is_empty() { fail :no_interior }
  var outcome = search.run(regions, range, tolerance, budget)
  winner = outcome.best.polygon
  if prefer_middle and centroid.of(shape[winner].outline) is some(center) {
    region = regions.first_where(listed => listed.polygon == winner)
      else panic("the best spot is in one of the regions")
    spec found = outcome
    outcome = middle.prefer(outcome, region, center, tolerance, budget)

    // Any other ending of the search's would still be true, unless the gap had grown.
    prove outcome.ending != :widened_by_move
      or (found.ending != :out_of_budget and outcome.gap > found.gap)
  }

  best = outcome.best

  // The search asked its index, and this asks the caller's own polygon.
  if not shape[best.polygon].contains(best.anchor) {
    panic("the edge tree and the polygon disagree")
  }

  extent = figure.extent(best.clearance)
  spot = Spot {
    anchor: best.anchor,
    polygon: best.polygon,
    clearance: best.clearance,
    width: extent.x,
    height: extent.y,
    gap: outcome.gap,
    squares_examined: outcome.squares_examined,
    ending: outcome.ending,
  }

  Placing { spot, angle: best.angle }
}

spec fn has_sound_points(polygon: Polygon) -> Bool {
  are_in_range(polygon.outline) and every hole in polygon.holes { are_in_range(hole) }
}

fn first_bad_point(shape: [Polygon]) -> Vertex? {
  claim (result is none) == every polygon in shape { has_sound_points(polygon) }
  claim if result is some(vertex) {
    point_at(vertex, shape) is some(point) and not is_in_range(point)
  }

  for polygon, rings in shape {
    if rings.outline.find_where(is_out_of_range) is some(index) {
      return Vertex { polygon, hole: none, index }
    }

    for hole, points in rings.holes {
      if points.find_where(is_out_of_range) is some(index) {
        return Vertex { polygon, hole, index }
      }
    }
  }

  none
}

// A NaN is out of range too.
fn is_out_of_range(point: Point) -> Bool {
  not (point.x.abs() <= max_magnitude and point.y.abs() <= max_magnitude)
}
