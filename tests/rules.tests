// Checks the search's rules for all three calls on generated shapes, with exact arithmetic.

import deepest { Polygon }
import random
import vectors { vec2 }
import ../geometry/plane { Rect }
import ./calls { Answer, Call, Kind, any_call, direction_of }
import ./exact { Turn }
import ./samples
import ./shapes { ring }

// Checks an answer, and then challenges it with a longer search and with other rivals. Returns none
// if the shape is refused.
fn check_search(call: Call, edit rng: random.Rng) -> Answer? {
  answer = try call.checked()

  // A box that turns needs more squares to get as far.
  budget = call.budget + if call.range is none { 400 } else { 1000 }
  longer = Call { ..call, tolerance: 0, budget }.checked() else panic("it was answered before")
  (spot, ceiling) = (answer.spot, ceiling_of(answer))
  expect spot.clearance <= longer.spot.clearance <= ceiling and longer.spot.gap <= spot.gap
  expect not call.fits(longer.spot.polygon, longer.spot.anchor, longer.angle, ceiling)

  // The level search can propose rivals for a turned box, but only chance can for the level search.
  if call.range is some(range) {
    for found in [answer, longer] {
      expect found.angle == call.home() or not has_rival(call, found.spot.clearance, call.home())
      for angle in [longer.angle, samples.angle_in(range, edit rng)] {
        expect not has_rival(call, ceiling_of(found), angle)
      }
    }
  } else {
    for index, polygon in call.shape {
      bounds = Rect.around(polygon.outline)
      for _ in 0..8 {
        rival = bounds.low + bounds.size() * vec2(rng.float(), rng.float())
        expect not call.fits(index, rival, 0, ceiling)
      }
    }
  }

  answer
}

fn ceiling_of(answer: Answer) -> F64 { answer.spot.clearance + answer.spot.gap }

// Whether a box of this size is found to fit at this angle. Each polygon is turned the other way,
// so that the level search can propose a center without any of the code for turning.
fn has_rival(call: Call, size: F64, angle: F64) -> Bool {
  (turn, back, sides) = (Turn.by(angle), direction_of(-angle), call.sides())
  call.shape.any(polygon => {
    leveled = Polygon {
      outline: polygon.outline.map(point => point.rotate(back)),
      holes: polygon.holes.map(hole => hole.map(point => point.rotate(back))),
    }

    // Turning can round a sliver away, or take a coordinate out of range.
    rival = deepest.largest_box([leveled], sides.x, sides.y, 0, 200) catch _ { return false }
    turn.fits(polygon, rival.anchor.rotate(direction_of(angle)), sides * size * 2.0)
  })
}

// The kinds of shape that are drawn. `extreme` is at the ends of F64's range and precision, and
// `mixed_scales` has huge and tiny coordinates in one polygon.
type Family = tangled | many_holes | far_holes | extreme | mixed_scales

fn check_family(family: Family, kind: Kind, seed: u32, budget: Int) {
  var rng = random.new(seed)
  call = match family {
    :tangled => {
      shape = List.filled_by(rng.between(1, 4), _ => samples.tangle(edit rng))
      any_call(kind, shape, [0.0, 1e-6, 0.01, 0.5][rng.below(4)], budget, edit rng)
    }
    :many_holes => any_call(kind, [samples.riddled(edit rng)], 0.01, budget, edit rng)
    :far_holes => {
      shape = List.filled_by(rng.between(1, 2), _ => samples.far_flung(edit rng))
      any_call(kind, shape, 0.01, budget, edit rng)
    }
    :extreme => {
      (scale, offset) = samples.any_placing(edit rng)
      shape = [samples.moved(samples.tangle(edit rng), scale, offset)]
      stretched(any_call(kind, shape, scale / 1000.0, budget, edit rng), 1e-100, edit rng)
    }
    :mixed_scales => {
      palette = samples.any_palette(edit rng)
      shape = List.filled_by(rng.between(1, 2), _ => samples.scrambled(edit rng, palette))
      stretched(any_call(kind, shape, 0, budget, edit rng), 1e-99, edit rng)
    }
  }

  _ = check_search(call, edit rng)
}

// Two times in three, it gives a box a ratio of a billion or one near the limit.
fn stretched(take call: Call, shortest_side: F64, edit rng: random.Rng) -> Call {
  if call.figure == :circle { return call }
  sides = [call.sides(), vec2(1.0, 1e-9), vec2(shortest_side, 1.0)][rng.below(3)]
  Call { ..call, figure: :box(sides) }
}

// A costly test is given fewer runs, so the turned box has tests of its own.
const unturned = [Kind.circle, :level_box]

test "the rules hold for tangled shapes, at any budget" (seed: u32, budget: u8) {
  check_family(:tangled, each(unturned), seed, budget)
}

test "the rules for turning hold for tangled shapes, at any budget" (seed: u32, budget: u8) {
  check_family(:tangled, :turned_box, seed, 5 * Int(budget))
}

test "the rules hold among many holes" (seed: u32, budget: u8) {
  check_family(:many_holes, each(unturned), seed, budget)
}

test "the rules for turning hold among many holes" (seed: u32, budget: u8) {
  check_family(:many_holes, :turned_box, seed, budget)
}

test "the rules hold however far the holes reach" (seed: u32, budget: u8) {
  check_family(:far_holes, each(unturned), seed, budget)
}

test "the rules for turning hold however far the holes reach" (seed: u32, budget: u8) {
  check_family(:far_holes, :turned_box, seed, budget)
}

test "the rules hold at the ends of F64's range and precision" (seed: u32) {
  check_family(:extreme, each(unturned), seed, 200)
}

test "the rules for turning hold at the ends of F64's range and precision" (seed: u32) {
  check_family(:extreme, :turned_box, seed, 200)
}

test "the rules hold when one polygon mixes huge and tiny coordinates" (seed: u32) {
  check_family(:mixed_scales, each(unturned), seed, 40)
}

test "the rules for turning hold when one polygon mixes huge and tiny coordinates" (seed: u32) {
  check_family(:mixed_scales, :turned_box, seed, 40)
}

// The rivals here are each polygon's own best spot.
test "the rules hold for many polygons, and none has a spot that beats the gap" (
  seed: u32,
  budget: u8,
) {
  var rng = random.new(seed)
  shape = List.filled_by(rng.between(4, 12), _ => {
    samples.moved(samples.tangle(edit rng, max_vertices: 5), 0.5 + rng.float(), 0)
  })

  call = any_call(each(unturned), shape, 0.01, budget, edit rng)
  answer = check_search(call, edit rng) else return
  for index, polygon in call.shape {
    alone = Call { ..call, shape: [polygon], tolerance: 0.001, budget: 100 }.checked() else continue
    expect not call.fits(index, alone.spot.anchor, 0, ceiling_of(answer))
  }
}

test "a longer search is no worse when many squares tie" {
  shape = [
    Polygon {
      outline: ring([(5, 8), (3, 8), (2, 8), (5, 7), (4, 4), (5, 2)]),
      holes: [ring([(2, 6), (7, 0)]), ring([(3, 5), (3, 2), (2, 4)])],
    },
    Polygon { outline: ring([(7, 8), (3, 2), (8, 4)]), holes: [ring([(5, 7)])] },
    Polygon { outline: ring([(6, 7), (3, 8), (2, 8), (0, 6), (6, 4), (0, 1), (8, 2)]) },
  ]

  var rng = random.new(1)
  call = Call { shape, figure: :box(vec2(1.0, 0.02)), tolerance: 0.5, budget: 40 }
  expect check_search(call, edit rng) is not none
}

test "a shape with room isn't refused because one of its holes is far away" {
  bow_tie = ring([(0, 0), (4, 4), (0, 4), (4, 0)])
  shape = [Polygon { outline: bow_tie, holes: [ring([(1e18, 1e18)])] }]
  var rng = random.new(1)
  expect check_search(Call { shape, figure: :circle, tolerance: 0.01, budget: 100 }, edit rng)
    is not none
}

test "holes that lie wholly to one side of their outline change nothing" (seed: u32, budget: u8) {
  var rng = random.new(seed)
  shape = List.filled_by(rng.between(1, 3), _ => samples.tangle(edit rng))
  plain = any_call(each(Kind.all), shape, 1e-6, budget, edit rng)
  var littered = copy plain
  for edit polygon in littered.shape {
    side = ring([(1, 0), (-1, 0), (0, 1), (0, -1), (1, -1)])[rng.below(5)]
    offset = side * [9.0, 1e7, 1e18, 1e100][rng.below(4)]
    stray = shapes.shifted(samples.tangle(edit rng).outline, offset)
    polygon.holes.insert(rng.below(polygon.holes.size + 1), stray)
  }

  answer = plain.run() catch :no_interior {
    expect littered.run() fails :no_interior
    return
  }

  expect littered.run() == answer
}

// At a tolerance of 0, a search of a triangle has to get down to rounding within this budget.
fn check_triangle(seed: u32, kind: Kind, budget: Int) {
  var rng = random.new(seed)
  scale = [1.0, 1e-100, 1e80][rng.below(3)]
  offset = vec2(1.0, -1.0).map(sign => sign * scale * [0.0, 7e3, -5e6, 3e12][rng.below(4)])
  corners = ring([(0, 0), (4, 1), (1, 3)])
    .map(corner => (corner + vec2(rng.float(), rng.float())) * scale + offset)

  call = any_call(kind, [Polygon { outline: corners }], 0, budget, edit rng)
  spot = call.run().spot
  expect spot.ending == :out_of_precision and spot.gap <= call.resolution_of(0)

  // The triangle is at most 5 across, which leaves room for its own share of its coordinates.
  expect spot.gap <= call.resolution_for(5.0 * scale, offset.max_abs_component())

  // An incircle has a formula, so this knows the answer without a search.
  (first, second) = (corners[1] - corners[0], corners[2] - corners[0])
  radius = first.cross(second) / (first.length() + second.length() + (second - first).length())
  expect kind != :circle or spot.clearance <= radius <= spot.clearance + spot.gap
}

test "a tolerance of 0 ends within rounding of a triangle's best spot, at any scale" (seed: u32) {
  kind = each(Kind.all)
  check_triangle(seed, kind, if kind == :turned_box { 1_000_000 } else { 4000 })
}

test "a turned box usually gets down to rounding within 100,000 squares" {
  for seed in 0..2000 { check_triangle(u32(seed), :turned_box, 100_000) }
}

// The best box is a square that lies along one side, and it hardly shrinks as it turns away.
test "a turned box needs more squares to get down to rounding if many angles nearly tie" {
  check_triangle(1851488401, :turned_box, 160_000)
}
