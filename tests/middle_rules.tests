// Checks the rules for preferring the middle on generated shapes, with exact arithmetic.

import deepest { Polygon }
import random
import vectors { vec2 }
import ../geometry/angles { Angles }
import ./calls { Answer, Call, Kind, any_call }
import ./exact
import ./samples
import ./shapes { ring, rough_parcel }

fn centered(call: Call) -> Call { Call { ..call, prefer_middle: true } }

// The best clearance that this budget finds at the home angle alone.
fn clearance_at_home(call: Call, budget: Int) -> F64 {
  Call { ..call, range: Angles.only(call.home()), tolerance: 0, budget }.run().spot.clearance
}

// The rules that hold whether or not the anchor moved. Returns the answers without the option and
// with it, or none if the shape is refused.
fn check_move(call: Call) -> (Answer, Answer)? {
  off = call.checked() else {
    expect centered(call).run() fails :no_interior
    return none
  }

  on = centered(call).checked() else panic("the option changes no refusal")
  (found, spot) = (off.spot, on.spot)
  expect spot.polygon == found.polygon and on.angle == off.angle
  expect spot.squares_examined == found.squares_examined
  expect spot.clearance >= found.clearance - (call.tolerance + call.resolution_of(spot.polygon))

  ceiling = found.clearance + found.gap
  expect (spot.clearance + spot.gap).is_near(ceiling, 1e-15 * ceiling)
  if spot.ending == :widened_by_move {
    expect spot.anchor != found.anchor and spot.gap > found.gap and found.ending != :out_of_budget
  }

  expect on.angle == call.home() or spot.clearance > clearance_at_home(call, 400)

  // README.md says why a larger budget may lose more than this otherwise.
  longer = Call { ..centered(call), budget: call.budget + 200 }.run()
  is_alike = longer.spot.polygon == spot.polygon and longer.angle == on.angle
  if is_alike or longer.spot.ending == :within_tolerance {
    allowed_loss = call.tolerance + call.resolution_of(longer.spot.polygon)
    expect longer.spot.clearance >= spot.clearance - allowed_loss
  }

  if on != off {
    middle = exact.centroid(call.shape[spot.polygon].outline) else panic("it moved to no middle")
    expect (spot.anchor - middle).max_abs_component() <= 1e-15 * middle.max_abs_component()
  }

  (off, on)
}

// It's more than rounding can hide in a shape that's near the origin and of an ordinary size.
const margin = 1e-8

// For such a shape, the model also says when the anchor has to move, and how much room it then has.
fn check_choice(call: Call) {
  (off, on) = check_move(call) else return
  (found, spot) = (off.spot, on.spot)
  expect spot.ending != :out_of_precision or spot.gap <= margin
  if on != off {
    expect not call.fits(spot.polygon, spot.anchor, on.angle, spot.clearance + margin)
    return
  }

  // To stay, the middle has to be too small for the tolerance or for its tilt.
  middle = exact.centroid(call.shape[found.polygon].outline) else return
  var needed = max(found.clearance - call.tolerance, 0.0)
  if off.angle != call.home() { needed = max(needed, found.clearance) }
  expect (found.anchor - middle).length() <= margin
    or not call.fits(found.polygon, middle, off.angle, needed + margin)
}

// These are looser than the search's tests draw, since a loose one lets more anchors move.
fn any_tolerance(edit rng: random.Rng) -> F64 {
  [0.0, 1e-6, 0.1, 0.5, 2.0, F64.infinity()][rng.below(6)]
}

test "the middle is taken just when it should be, in tangled shapes" (seed: u32, budget: u8) {
  var rng = random.new(seed)
  shape = List.filled_by(rng.between(1, 3), _ => samples.tangle(edit rng))
  check_choice(any_call(each(Kind.all), shape, any_tolerance(edit rng), budget, edit rng))
}

test "the middle is taken just when it should be, in rough parcels" (seed: u32, budget: u8) {
  var rng = random.new(seed)
  shape =
    List.filled_by(rng.between(1, 2), _ => rough_parcel([0.0, 0.1, 3.0][rng.below(3)], edit rng))
  check_choice(any_call(each(Kind.all), shape, any_tolerance(edit rng), 8 * Int(budget), edit rng))
}

test "a rectangular parcel's label goes to its middle" (seed: u32) {
  var rng = random.new(seed)
  polygon = rough_parcel(0, edit rng)
  spot = centered(any_call(each(Kind.all), [polygon], 0.1, 1_000_000, edit rng)).run().spot
  expect (spot.anchor - (polygon.outline[0] + polygon.outline[2]) / 2.0).length() <= margin
  expect spot.ending == :within_tolerance
}

// Its middle is as good as any spot, at every angle, so only rounding could seem to cost anything.
test "a rectangle's label goes to its middle at any tolerance, budget and place" (
  seed: u32,
  budget: u8,
) {
  var rng = random.new(seed)
  (scale, offset) = [(1.0, 0.0), (1.0, 5400000.1), (1e-100, 0.0), (1e80, -3e85)][rng.below(4)]
  polygon = samples.moved(rough_parcel(0, edit rng), scale, offset)
  tolerance = scale * [0.0, 1e-12, 1e-9, 1e-6][rng.below(4)]
  call = any_call(each(Kind.all), [polygon], tolerance, 16 * Int(budget), edit rng)
  answer = centered(call).run()
  middle = (polygon.outline[0] + polygon.outline[2]) / 2.0
  expect (answer.spot.anchor - middle).length() <= scale * margin or barely_earns(call, answer)
}

// A tilt that's only earned by rounding may not be earned at the middle, and the label then stays.
fn barely_earns(call: Call, answer: Answer) -> Bool {
  rounding = call.resolution_of(answer.spot.polygon)
  answer.angle != call.home() and answer.spot.clearance <= clearance_at_home(call, 4000) + rounding
}

test "a rectangle's label stays if its middle would lose a tilt of half a billionth of a degree" {
  outline = ring([
    (-3e85, -3e85),
    (-3.000330013666256e85, -2.9991952017456545e85),
    (-3.0005855317396932e85, -2.9992999788817312e85),
    (-3.0002555180734373e85, -3.0001047771360764e85),
  ])

  range = Angles { least: -1e-9, greatest: 0 }
  call = Call {
    shape: [Polygon { outline }],
    figure: :box(vec2(1.0, 0.3)),
    range,
    tolerance: 0,
    budget: 128,
  }

  expect check_move(call) is some((off, on)) and on == off and barely_earns(call, on)
}

test "the rules for the middle hold at the ends of F64's range and precision" (
  seed: u32,
  budget: u8,
) {
  var rng = random.new(seed)
  (scale, offset) = samples.any_placing(edit rng)
  shape = [samples.moved(samples.tangle(edit rng), scale, offset)]
  _ = check_move(any_call(each(Kind.all), shape, scale * any_tolerance(edit rng), budget, edit rng))
}

test "the rules for the middle hold among many holes" (seed: u32, budget: u8) {
  var rng = random.new(seed)
  shape = [samples.riddled(edit rng)]
  _ = check_move(any_call(each(Kind.all), shape, any_tolerance(edit rng), budget, edit rng))
}

test "the rules for the middle hold however far the holes reach" (seed: u32, budget: u8) {
  var rng = random.new(seed)
  shape = [samples.far_flung(edit rng)]
  _ = check_move(any_call(each(Kind.all), shape, any_tolerance(edit rng), budget, edit rng))
}
