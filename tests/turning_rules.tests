// Checks the rules for a box that may turn on generated shapes, with exact arithmetic.

import deepest { Point, Polygon, TurnedSpot }
import random
import vectors { vec2 }
import ../geometry/angles { Angles }
import ../geometry/plane { Rect }
import ./cells
import ./exact { Turn }
import ./samples
import ./shapes { parcel, rectangle, ring }

data Call { shape: List<Polygon>, sides: Point, range: Angles }

fn any_call(take shape: List<Polygon>, edit rng: random.Rng) -> Call {
  Call { shape, sides: samples.any_sides(edit rng), range: samples.any_angles(edit rng) }
}

// The sides are scaled, since only their ratio should matter.
fn Call.run(self, tolerance: F64, budget: Int) -> TurnedSpot {
  box = @sides * 3.0
  deepest.largest_turned_box(@shape, box.x, box.y, @range.least, @range.greatest, tolerance, budget)
}

fn direction_of(angle: F64) -> Point { vec2(angle.to_radians().cos(), angle.to_radians().sin()) }

// Whether a box of this size is found to fit at this angle. Each polygon is turned the other way,
// so that the level search can propose a center without any of the code for turning.
fn Call.has_rival(self, size: F64, angle: F64) -> Bool {
  (turn, back) = (Turn.by(angle), direction_of(-angle))
  @shape.any(polygon => {
    leveled = Polygon {
      outline: polygon.outline.map(point => point.rotate(back)),
      holes: polygon.holes.map(hole => hole.map(point => point.rotate(back))),
    }

    // Turning can round a sliver away, or take a coordinate out of range.
    rival = deepest.largest_box([leveled], @sides.x, @sides.y, 0, 200) catch _ { return false }
    turn.fits(polygon, rival.anchor.rotate(direction_of(angle)), @sides * size * 2.0)
  })
}

fn Call.check_drawing(self, spot: TurnedSpot) {
  extent = vec2(spot.width, spot.height)
  expect @range.least <= spot.angle <= @range.greatest
  expect Turn.by(spot.angle).fits(@shape[spot.polygon], spot.anchor, extent)
  expect max(spot.width, spot.height) == 2.0 * spot.clearance
  expect (spot.width * @sides.y).is_near(spot.height * @sides.x, 1e-15 * spot.height * @sides.x)

  expect spot.corners.size == 4
  for index, share in rectangle(-0.5, -0.5, 0.5, 0.5) {
    corner = spot.anchor + (share * extent).rotate(direction_of(spot.angle))
    expect (spot.corners[index] - corner).length()
      <= 1e-15 * (spot.anchor.length() + spot.clearance)
  }
}

fn Call.check(self, tolerance: F64, budget: Int, edit rng: random.Rng) {
  spot = @run(tolerance, budget) catch :no_interior {
    expect @shape.all(polygon => cells.roomy_point(polygon) is none)
    return
  }

  @check_drawing(spot)
  expect spot.squares_examined <= budget
  expect spot.ending != :out_of_budget or budget - spot.squares_examined < 4
  expect spot.gap >= 0.0 and (spot.gap <= tolerance) == (spot.ending == :within_tolerance)

  longer = @run(0, budget + 1000)
  @check_drawing(longer)
  expect longer.clearance >= spot.clearance and longer.gap <= spot.gap
  expect longer.clearance <= spot.clearance + spot.gap

  home = F64(0).clamp(@range.least, @range.greatest)
  for answer in [spot, longer] {
    expect answer.angle == home or not @has_rival(answer.clearance, home)
    for angle in [longer.angle, samples.angle_in(@range, edit rng)] {
      expect not @has_rival(answer.clearance + answer.gap, angle)
    }
  }
}

test "the rules for turning hold for tangled shapes, at any budget" (seed: u32, budget: u8) {
  var rng = random.new(seed)
  shape = List.filled_by(rng.between(1, 4), _ => samples.tangle(edit rng))
  tolerance = [0.0, 1e-6, 0.01, 0.5][rng.below(4)]
  any_call(shape, edit rng).check(tolerance, 5 * Int(budget), edit rng)
}

test "the rules for turning hold among many holes, and however far they reach" (
  seed: u32,
  budget: u8,
) {
  var rng = random.new(seed)
  polygon = if rng.chance(0.5) { samples.riddled(edit rng) } else { samples.far_flung(edit rng) }
  any_call([polygon], edit rng).check(0.01, budget, edit rng)
}

test "the rules for turning hold at the ends of F64's range and precision" (seed: u32) {
  var rng = random.new(seed)
  (scale, offset) = samples.any_placing(edit rng)
  var call = any_call([samples.moved(samples.tangle(edit rng), scale, offset)], edit rng)
  call.sides = [call.sides, vec2(1.0, 1e-9), vec2(1e-100, 1.0)][rng.below(3)]
  call.check(scale / 1000.0, 200, edit rng)
}

test "the rules for turning hold when one polygon mixes huge and tiny coordinates" (seed: u32) {
  var rng = random.new(seed)
  palette = samples.any_palette(edit rng)
  shape = List.filled_by(rng.between(1, 2), _ => samples.scrambled(edit rng, palette))
  var call = any_call(shape, edit rng)
  call.sides = [call.sides, vec2(1.0, 1e-9), vec2(1e-99, 1.0)][rng.below(3)]
  call.check(0, 40, edit rng)
}

test "a tolerance of 0 ends within rounding for a turned box, at any scale" (seed: u32) {
  var rng = random.new(seed)
  scale = [1.0, 1e-100, 1e80][rng.below(3)]
  offset = vec2(1.0, -1.0).map(sign => sign * scale * [0.0, 7e3, -5e6, 3e12][rng.below(4)])
  outline = ring([(0, 0), (4, 1), (1, 3)])
    .map(corner => (corner + vec2(rng.float(), rng.float())) * scale + offset)
  call = any_call([Polygon { outline }], edit rng)
  spot = call.run(0, 100_000)

  // NOTES.md gives these two shares, of the triangle's size and of its coordinates.
  bounds = Rect.around(outline)
  farthest = max(bounds.low.max_abs_component(), bounds.high.max_abs_component())
  rounding = (1.7e-13 * bounds.span() + 2.6e-15 * farthest) / min(call.sides.x, call.sides.y)
  expect spot.ending == :out_of_precision and spot.gap <= rounding
}

// The parcel holds a turned label of 40. Beside it is a level strip that just beats that, ties with
// it or just loses, and the tolerance may be the very difference.
test "a near tie between a level label and a turned one is settled, and a true tie stays level" {
  level_best = each(40.5, 40.0, 40.0 - 1e-6, 39.5)
  tolerance = each(0.0, 1e-9, 0.5)
  strip = Polygon { outline: rectangle(100, 0, 200, level_best / 4.0) }
  range = Angles { least: -90, greatest: 90 }
  spot = Call { shape: [parcel(), strip], sides: vec2(1.0, 0.125), range }.run(tolerance, 20_000)
  expect spot.ending == if tolerance == 0.0 { :out_of_precision } else { :within_tolerance }
  expect spot.angle == 0.0 or spot.clearance > level_best
  expect spot.clearance >= max(level_best, 40.0) - max(tolerance, 1e-9)
}
