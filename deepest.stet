// Finds the point inside a shape that's farthest from its edges, or the best center and angle for a
// box of given proportions. It suits placing a label or a marker.
//
// This file has what a caller sees. input.stet refuses bad input, answer.stet takes a call through
// its steps, and promises.stet defines the terms that the claims use.

pub module

part answer, input, promises

import vectors { vec2 }
import ./geometry/angles { Angles, level }
import ./geometry/centroid
import ./geometry/figure { Figure }
import ./geometry/plane { are_in_range, is_in_range, max_magnitude }
import ./geometry/polygon as polygons
import ./geometry/turned { TurnedBox }
import ./search/middle
import ./search/region { Candidate, Region }
import ./search/search

// It has an `x` and a `y`, and is the same type as `vectors.vec2` makes.
pub type Point = plane.Point

// It has an `outline` and a list of `holes`, each of which is a list of points.
pub type Polygon = polygons.Polygon

// It's `within_tolerance`, `out_of_budget` or `out_of_precision`. With `prefer_middle` it can also
// be `widened_by_move`: the search finished, and the move to the middle then widened the gap.
pub type Ending = search.Ending

pub data Spot {
  // The center of the circle or box. It's strictly inside the polygon, and outside its holes.
  anchor: Point,
  // That polygon's position in the shape.
  polygon: Size,
  // The circle's radius, or half of the box's longer side. The tolerance and the gap measure this.
  clearance: F64,
  // The size of the box that fits. For a circle, both are its diameter.
  width: F64,
  height: F64,
  // No other spot has a clearance of more than `clearance + gap`.
  gap: F64,
  squares_examined: Size,
  ending: Ending,
}

// A Spot's fields, and how its box lies. `width` and `height` are the box's own sides, and `gap`
// speaks for every allowed angle.
pub data TurnedSpot {
  anchor: Point,
  polygon: Size,
  clearance: F64,
  width: F64,
  height: F64,
  gap: F64,
  squares_examined: Size,
  ending: Ending,
  // The direction of the box's width, in degrees. 0 is along the x axis, and 90 along the y axis.
  angle: F64,
  // All four, as a ring that can be drawn or passed as a hole. It starts at the corner that would
  // have the least x and y at angle 0, and goes along the width first.
  corners: List<Point>,
}

pub type Problem =
  | bad_point(Vertex)
  | bad_tolerance
  | bad_budget
  | bad_proportions
  | no_interior
  | bad_angles

// Says where in a shape a point is, counting from 0. `hole` is none for a point of the outline.
pub data Vertex { polygon: Size, hole: Size?, index: Size }

Problem is Shown {
  fn text(self) -> Text {
    match self {
      :bad_point(vertex) => {
        ring: Text = if vertex.hole is some(hole) { "hole {hole}" } else { "the outline" }
        place = "point {vertex.index} of {ring} of polygon {vertex.polygon}"
        "{place} has a coordinate that isn't a number from -{max_magnitude} to {max_magnitude}"
      }
      :bad_tolerance => "the tolerance has to be 0 or more"
      :bad_budget => "the budget has to be 0 or more"
      :bad_proportions =>
        "a box's sides have to be finite, positive and within a factor of {max_magnitude}"
      :no_interior => "the shape has no inside, or only one that's too thin for an F64 to measure"
      :bad_angles => "the angles have to be from -90 to 90 degrees, with the least one first"
    }
  }
}

// Finds the largest circle that fits in any one of the shape's polygons, to within `tolerance` of
// its radius. It examines at most `budget` squares, and returns the best spot so far if that's too
// few. With `prefer_middle`, the anchor then moves to its outline's center of area, if that costs
// no more clearance than the tolerance plus that polygon's rounding.
pub fn largest_circle(
  shape: [Polygon],
  tolerance: F64,
  budget: Int,
  prefer_middle: Bool = false,
) -> Spot fails Problem {
  claim if succeeds { keeps_promises(result, shape, tolerance, budget) }
  claim if succeeds { Region.examine.calls.size == result.squares_examined }
  claim if succeeds {
    any search.run(regions, _, _, _) returned found {
      follows(result, found, regions, shape, tolerance, prefer_middle)
    }
  }

  claim if succeeds {
    identical(result.width, result.clearance * 2.0) and identical(result.height, result.width)
  }

  claim before search.run(regions, _, _, _) { are_regions_of(regions, shape, :circle, level) }
  claim if fails problem {
    is_true_of(problem, shape, :circle, level, tolerance, budget)
  }

  claim never fails :bad_proportions
  claim never fails :bad_angles

  Spot.of(find_best(shape, :circle, level, tolerance, budget, prefer_middle), :circle)
}

// Does the same for a box whose sides are parallel to the axes, and in the ratio `width` to
// `height`.
pub fn largest_box(
  shape: [Polygon],
  width: F64,
  height: F64,
  tolerance: F64,
  budget: Int,
  prefer_middle: Bool = false,
) -> Spot fails Problem {
  claim if succeeds { keeps_promises(result, shape, tolerance, budget) }
  claim if succeeds { Region.examine.calls.size == result.squares_examined }
  claim if succeeds {
    any search.run(regions, _, _, _) returned found {
      follows(result, found, regions, shape, tolerance, prefer_middle)
    }
  }

  claim if succeeds {
    identical(result.width, width / max(width, height) * result.clearance * 2.0)
      and identical(result.height, height / max(width, height) * result.clearance * 2.0)
  }

  spec box = Figure.box(vec2(width, height) / max(width, height))
  claim before search.run(regions, _, _, _) { are_regions_of(regions, shape, box, level) }
  claim if fails problem { is_true_of(problem, shape, box, level, tolerance, budget) }
  claim (fails :bad_proportions) == not are_sound_proportions(width, height)
  claim never fails :bad_angles

  figure = Figure.box(sides_of(width, height))
  Spot.of(find_best(shape, figure, level, tolerance, budget, prefer_middle), figure)
}

// Does the same for a box that may lie at any angle from `least_angle` to `greatest_angle`, in
// degrees. It stays at the allowed angle that's nearest to 0, unless turning makes it larger than
// it could be anywhere at that angle.
pub fn largest_turned_box(
  shape: [Polygon],
  width: F64,
  height: F64,
  least_angle: F64,
  greatest_angle: F64,
  tolerance: F64,
  budget: Int,
  prefer_middle: Bool = false,
) -> TurnedSpot fails Problem {
  claim if succeeds { keeps_promises(spot_of(result), shape, tolerance, budget) }
  claim if succeeds { Region.examine.calls.size == result.squares_examined }
  claim if succeeds { least_angle <= result.angle <= greatest_angle }
  claim if succeeds {
    any search.run(regions, _, _, _) returned found {
      follows(spot_of(result), found, regions, shape, tolerance, prefer_middle)
        and identical(result.angle, found.best.angle)
    }
  }

  claim if succeeds {
    identical(result.width, width / max(width, height) * result.clearance * 2.0)
      and identical(result.height, height / max(width, height) * result.clearance * 2.0)
  }

  spec box = Figure.box(vec2(width, height) / max(width, height))
  claim before search.run(regions, allowed, _, _) {
    allowed.least == least_angle
      and allowed.greatest == greatest_angle
      and are_regions_of(regions, shape, box, allowed)
  }

  claim if fails problem {
    if Angles.between(least_angle, greatest_angle) is some(allowed) {
      is_true_of(problem, shape, box, allowed, tolerance, budget)
    }
  }

  claim (fails :bad_proportions) == not are_sound_proportions(width, height)
  claim (fails :bad_angles)
    == (are_sound_proportions(width, height)
      and not (-90.0 <= least_angle <= greatest_angle <= 90.0))

  sides = sides_of(width, height)
  range = Angles.between(least_angle, greatest_angle) else fail :bad_angles
  outcome = find_best(shape, :box(sides), range, tolerance, budget, prefer_middle)
  TurnedSpot.of(outcome, sides)
}
