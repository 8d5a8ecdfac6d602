// Checks the rules for preferring the middle on generated shapes, with exact arithmetic.

import deepest { Point, Polygon, Spot }
import random
import vectors { vec2 }
import ../geometry/angles { Angles }
import ../geometry/figure { Figure }
import ../geometry/plane { Rect }
import ./exact { Turn }
import ./samples
import ./shapes { ring, rough_parcel }

// Only a box has a range.
data Call { shape: List<Polygon>, figure: Figure, range: Angles?, tolerance: F64 }

data Answer { spot: Spot, angle: F64 = 0.0 }

fn any_call(take shape: List<Polygon>, tolerance: F64, edit rng: random.Rng) -> Call {
  figure: Figure = if rng.chance(0.3) { :circle } else { :box(samples.any_sides(edit rng)) }
  is_turned = figure != :circle and rng.chance(0.6)
  range: Angles? = if is_turned { samples.any_angles(edit rng) } else { none }
  Call { shape, figure, range, tolerance }
}

fn Call.run(self, budget: Int, prefer_middle: Bool) -> Answer {
  :box(sides) = @figure
    else return Answer { spot: deepest.largest_circle(@shape, @tolerance, budget, prefer_middle) }

  range = @range else {
    spot = deepest.largest_box(@shape, sides.x, sides.y, @tolerance, budget, prefer_middle)
    return Answer { spot }
  }

  turned = deepest.largest_turned_box(
    @shape, sides.x, sides.y, range.least, range.greatest, @tolerance, budget, prefer_middle,
  )
  spot = Spot {
    anchor: turned.anchor,
    polygon: turned.polygon,
    clearance: turned.clearance,
    width: turned.width,
    height: turned.height,
    gap: turned.gap,
    squares_examined: turned.squares_examined,
    ending: turned.ending,
  }

  Answer { spot, angle: turned.angle }
}

fn Call.home(self) -> F64 {
  if @range is some(range) { F64(0).clamp(range.least, range.greatest) } else { 0.0 }
}

// Whether the figure fits around a point, in the answer's polygon and at its angle.
fn Call.fits(self, answer: Answer, center: Point, size: F64) -> Bool {
  polygon = @shape[answer.spot.polygon]
  :box(sides) = @figure else return exact.circle_fits(polygon, center, size)
  Turn.by(answer.angle).fits(polygon, center, sides * size * 2.0)
}

// The most that a polygon's resolution can be, by NOTES.md's figures.
fn Call.rounding(self, polygon: Size) -> F64 {
  outline = Rect.around(@shape[polygon].outline)
  var bounds = outline
  for hole in @shape[polygon].holes {
    if Rect.around(hole).touches(outline) { bounds = bounds.union(Rect.around(hole)) }
  }

  (size, farthest) = (bounds.span(), outline.low.abs().max(outline.high.abs()).max_abs_component())
  shorter_side = if @figure is :box(sides) { min(sides.x, sides.y) } else { 1.0 }
  if @range is some(range) and not range.is_level() {
    (1.7e-13 * size + 2.6e-15 * farthest + 7e-149) / shorter_side
  } else {
    (2.1e-14 * size + 7e-16 * farthest + 1e-149) / shorter_side
  }
}

// The rules that hold whether or not the anchor moved. Returns the answers without the option and
// with it, or none if the shape is refused.
fn Call.check(self, budget: Int) -> (Answer, Answer)? {
  off = @run(budget, false) catch :no_interior {
    expect @run(budget, true) fails :no_interior
    return none
  }

  on = @run(budget, true)
  (found, spot) = (off.spot, on.spot)
  expect spot.polygon == found.polygon and on.angle == off.angle
  expect spot.squares_examined == found.squares_examined
  expect spot.clearance >= found.clearance - (@tolerance + @rounding(spot.polygon))
  expect @fits(on, spot.anchor, spot.clearance)
  expect max(spot.width, spot.height) == 2.0 * spot.clearance

  ceiling = found.clearance + found.gap
  expect spot.gap >= 0.0 and (spot.clearance + spot.gap).is_near(ceiling, 1e-15 * ceiling)
  expect (spot.gap <= @tolerance) == (spot.ending == :within_tolerance)
  expect spot.ending != :out_of_budget or budget - spot.squares_examined < 4
  expect found.ending != :widened_by_move
  if spot.ending == :widened_by_move {
    expect spot.anchor != found.anchor and spot.gap > found.gap
    expect found.ending != :out_of_budget and budget - spot.squares_examined >= 4
  }

  if on.angle != @home() {
    at_home = Call { ..self, range: Angles.only(@home()), tolerance: 0 }.run(400, false)
    expect spot.clearance > at_home.spot.clearance
  }

  // README.md says why a larger budget may lose more than this otherwise.
  longer = @run(budget + 200, true)
  is_alike = longer.spot.polygon == spot.polygon and longer.angle == on.angle
  if is_alike or longer.spot.ending == :within_tolerance {
    expect longer.spot.clearance >= spot.clearance - (@tolerance + @rounding(longer.spot.polygon))
  }

  if on != off {
    middle = exact.centroid(@shape[spot.polygon].outline) else panic("it moved to no middle")
    expect (spot.anchor - middle).max_abs_component() <= 1e-15 * middle.max_abs_component()
  }

  (off, on)
}

// It's more than rounding can hide in a shape that's near the origin and of an ordinary size.
const margin = 1e-8

// For such a shape, the model also says when the anchor has to move, and how much room it then has.
fn Call.check_choice(self, budget: Int) {
  (off, on) = @check(budget) else return
  found = off.spot
  expect on.spot.ending != :out_of_precision or on.spot.gap <= margin
  if on != off {
    expect not @fits(on, on.spot.anchor, on.spot.clearance + margin)
    return
  }

  // To stay, the middle has to be too small for the tolerance or for its tilt.
  middle = exact.centroid(@shape[found.polygon].outline) else return
  var needed = max(found.clearance - @tolerance, 0.0)
  if off.angle != @home() { needed = max(needed, found.clearance) }
  expect (found.anchor - middle).length() <= margin or not @fits(off, middle, needed + margin)
}

fn any_tolerance(edit rng: random.Rng) -> F64 {
  [0.0, 1e-6, 0.1, 0.5, 2.0, F64.infinity()][rng.below(6)]
}

test "the middle is taken just when it should be, in tangled shapes" (seed: u32, budget: u8) {
  var rng = random.new(seed)
  shape = List.filled_by(rng.between(1, 3), _ => samples.tangle(edit rng))
  any_call(shape, any_tolerance(edit rng), edit rng).check_choice(budget)
}

test "the middle is taken just when it should be, in rough parcels" (seed: u32, budget: u8) {
  var rng = random.new(seed)
  shape =
    List.filled_by(rng.between(1, 2), _ => rough_parcel([0.0, 0.1, 3.0][rng.below(3)], edit rng))
  any_call(shape, any_tolerance(edit rng), edit rng).check_choice(8 * Int(budget))
}

test "a rectangular parcel's label goes to its middle" (seed: u32) {
  var rng = random.new(seed)
  polygon = rough_parcel(0, edit rng)
  spot = any_call([polygon], 0.1, edit rng).run(1_000_000, true).spot
  expect (spot.anchor - (polygon.outline[0] + polygon.outline[2]) / 2.0).length() <= margin
  expect spot.ending == :within_tolerance
}

// Its middle is as good as any spot, at every angle, so only rounding could seem to cost anything.
test "a rectangle's label goes to its middle at any tolerance, budget and place" (
  seed: u32,
  budget: u8,
) {
  var rng = random.new(seed)
  (scale, offset) = [(1.0, 0.0), (1.0, 5400000.1), (1e-100, 0.0), (1e80, -3e85)][rng.below(4)]
  polygon = samples.moved(rough_parcel(0, edit rng), scale, offset)
  tolerance = scale * [0.0, 1e-12, 1e-9, 1e-6][rng.below(4)]
  call = any_call([polygon], tolerance, edit rng)
  Answer { spot, angle } = call.run(16 * Int(budget), true)
  middle = (polygon.outline[0] + polygon.outline[2]) / 2.0
  expect (spot.anchor - middle).length() <= scale * margin or call.barely_earns(angle, spot)
}

// A tilt that's only earned by rounding may not be earned at the middle, and the label then stays.
fn Call.barely_earns(self, angle: F64, spot: Spot) -> Bool {
  at_home = Call { ..self, range: Angles.only(@home()), tolerance: 0 }.run(4000, false)
  angle != @home() and spot.clearance <= at_home.spot.clearance + @rounding(spot.polygon)
}

test "a rectangle's label stays if its middle would lose a tilt of half a billionth of a degree" {
  outline = ring([
    (-3e85, -3e85),
    (-3.000330013666256e85, -2.9991952017456545e85),
    (-3.0005855317396932e85, -2.9992999788817312e85),
    (-3.0002555180734373e85, -3.0001047771360764e85),
  ])

  range = Angles { least: -1e-9, greatest: 0 }
  call = Call { shape: [Polygon { outline }], figure: :box(vec2(1.0, 0.3)), range, tolerance: 0 }
  expect call.check(128) is some((off, on)) and on == off and call.barely_earns(on.angle, on.spot)
}

test "the rules for the middle hold at the ends of F64's range and precision" (
  seed: u32,
  budget: u8,
) {
  var rng = random.new(seed)
  (scale, offset) = samples.any_placing(edit rng)
  shape = [samples.moved(samples.tangle(edit rng), scale, offset)]
  _ = any_call(shape, scale * any_tolerance(edit rng), edit rng).check(budget)
}

test "the rules for the middle hold among many holes, and however far they reach" (
  seed: u32,
  budget: u8,
) {
  var rng = random.new(seed)
  polygon = if rng.chance(0.5) { samples.riddled(edit rng) } else { samples.far_flung(edit rng) }
  _ = any_call([polygon], any_tolerance(edit rng), edit rng).check(budget)
}
