// Any of the package's three calls, and the rules that every answer has to keep. rules.tests and
// middle_rules.tests add the rules that compare one answer with others.

import deepest { Point, Polygon, Spot, TurnedSpot }
import random
import vectors { vec2 }
import ../geometry/angles { Angles, level }
import ../geometry/figure { Figure }
import ../geometry/plane { Rect }
import ./cells
import ./exact { Turn }
import ./samples
import ./shapes { rectangle }

pub type Kind = circle | level_box | turned_box

// A box with a range goes to `largest_turned_box`, even if that range is 0 to 0.
pub data Call {
  shape: List<Polygon>,
  figure: Figure,
  range: Angles? = none,
  tolerance: F64,
  budget: Int,
  prefer_middle: Bool = false,
}

// Only a turned box has corners.
pub data Answer { spot: Spot, angle: F64 = 0.0, corners: List<Point>? = none }

// A box gets its sides at random, and a turned one its range too.
pub fn any_call(
  kind: Kind,
  take shape: List<Polygon>,
  tolerance: F64,
  budget: Int,
  edit rng: random.Rng,
) -> Call {
  figure: Figure = if kind == :circle { :circle } else { :box(samples.any_sides(edit rng)) }
  range: Angles? = if kind == :turned_box { samples.any_angles(edit rng) } else { none }
  Call { shape, figure, range, tolerance, budget }
}

// A box's sides are tripled, since only their ratio should matter. The tests use sides whose ratio
// comes through that exactly.
pub fn Call.run(self) -> Answer {
  :box(sides) = @figure
    else return Answer { spot: deepest.largest_circle(@shape, @tolerance, @budget, @prefer_middle) }

  (width, height) = (3.0 * sides.x, 3.0 * sides.y)
  range = @range else {
    spot = deepest.largest_box(@shape, width, height, @tolerance, @budget, @prefer_middle)
    return Answer { spot }
  }

  answer_of(
    deepest.largest_turned_box(
      @shape, width, height, range.least, range.greatest, @tolerance, @budget, @prefer_middle,
    )
  )
}

fn answer_of(turned: TurnedSpot) -> Answer {
  spot = Spot {
    anchor: turned.anchor,
    polygon: turned.polygon,
    clearance: turned.clearance,
    width: turned.width,
    height: turned.height,
    gap: turned.gap,
    squares_examined: turned.squares_examined,
    ending: turned.ending,
  }

  Answer { spot, angle: turned.angle, corners: turned.corners }
}

pub fn Call.angles(self) -> Angles { @range else level }

pub fn Call.home(self) -> F64 { F64(0).clamp(@angles().least, @angles().greatest) }

pub fn Call.sides(self) -> Point {
  if @figure is :box(sides) { sides } else { vec2(1.0, 1.0) }
}

// Whether the call's figure fits around a point, by exact arithmetic.
pub fn Call.fits(self, polygon: Size, center: Point, angle: F64, clearance: F64) -> Bool {
  if @range is none {
    return exact.fits(@shape[polygon], @figure, clearance, center)
  }

  Turn.by(angle).fits(@shape[polygon], center, @sides() * clearance * 2.0)
}

// The most that a polygon's resolution can be.
pub fn Call.resolution_of(self, polygon: Size) -> F64 {
  outline = Rect.around(@shape[polygon].outline)
  var bounds = outline
  for hole in @shape[polygon].holes {
    if Rect.around(hole).touches(outline) { bounds = bounds.union(Rect.around(hole)) }
  }

  @resolution_for(bounds.span(), outline.low.abs().max(outline.high.abs()).max_abs_component())
}

// These are README.md's figures, and don't come from the code.
pub fn Call.resolution_for(self, size: F64, largest_coordinate: F64) -> F64 {
  shorter_side = min(@sides().x, @sides().y)
  if @angles().is_level() {
    (2.1e-14 * size + 7e-16 * largest_coordinate + 1e-149) / shorter_side
  } else {
    (1.7e-13 * size + 2.6e-15 * largest_coordinate + 7e-149) / shorter_side
  }
}

// Makes the call and checks its answer. Returns none if the shape is rightly refused.
pub fn Call.checked(self) -> Answer? {
  answer = @run() catch :no_interior {
    expect @shape.all(polygon => cells.roomy_point(polygon) is none)
    return none
  }

  spot = answer.spot
  expect @angles().least <= answer.angle <= @angles().greatest

  // What a caller draws has the size of the clearance and the right proportions, and it fits.
  expect vec2(spot.width, spot.height) == @sides() * spot.clearance * 2.0
  expect @fits(spot.polygon, spot.anchor, answer.angle, spot.clearance)
  if answer.corners is some(corners) { check_corners(corners, spot, answer.angle) }

  squares_left = @budget - spot.squares_examined
  expect squares_left >= 0
  expect spot.gap >= 0.0 and (spot.gap <= @tolerance) == (spot.ending == :within_tolerance)
  expect spot.ending != :out_of_budget or squares_left < 4
  expect spot.ending != :widened_by_move or (@prefer_middle and squares_left >= 4)
  answer
}

fn check_corners(corners: [Point], spot: Spot, angle: F64) {
  expect corners.size == 4
  for index, share in rectangle(-0.5, -0.5, 0.5, 0.5) {
    corner = spot.anchor + (share * vec2(spot.width, spot.height)).rotate(direction_of(angle))
    expect (corners[index] - corner).length() <= 1e-15 * (spot.anchor.length() + spot.clearance)
  }
}

pub fn direction_of(angle: F64) -> Point {
  vec2(angle.to_radians().cos(), angle.to_radians().sin())
}
