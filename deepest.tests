import random
import ./tests/cells
import ./tests/exact
import ./tests/samples
import ./tests/shapes { rectangle, ring, round }

fn frame() -> Polygon {
  Polygon { outline: rectangle(0, 0, 10, 10), holes: [rectangle(1, 1, 9, 9)] }
}

// A wide, low arm along the bottom, and a tall one up the left.
fn letter_l() -> Polygon {
  Polygon { outline: ring([(0, 0), (20, 0), (20, 2), (3, 2), (3, 12), (0, 12)]) }
}

fn has_clearance(spot: Spot, best: F64) -> Bool {
  spot.ending == :within_tolerance and spot.clearance <= best <= spot.clearance + spot.gap
}

test "a frame's deepest point is in a corner" {
  spot = largest_circle([frame()], 1e-3, 1_000_000)
  expect has_clearance(spot, 2.0 - F64(2).sqrt())
  expect spot.width == 2.0 * spot.clearance and spot.height == spot.width
}

test "a wide box goes in the wide arm, and a tall one in the tall arm" {
  wide = largest_box([letter_l()], 8, 1, 1e-2, 1_000_000)
  expect has_clearance(wide, 8) and wide.anchor.y < 2.0 and wide.width == 8.0 * wide.height
  tall = largest_box([letter_l()], 1, 2, 1e-2, 1_000_000)
  expect has_clearance(tall, 3) and tall.anchor.x < 3.0 and tall.height == 2.0 * tall.width
}

test "the best of several polygons is chosen, and those with no inside are passed over" {
  island = Polygon { outline: ring([(2, 2), (6, 2), (2, 5)]) }
  spot = largest_circle([Polygon { outline: [] }, frame(), island], 1e-6, 1_000_000)
  expect has_clearance(spot, 1) and spot.polygon == 2
}

test "the best polygon is found wherever it is in a long list" {
  var shape = List.filled(40, Polygon { outline: rectangle(0, 0, 1, 1) })
  position = each(0..40)
  shape[position] = Polygon { outline: ring([(0, 0), (12, 0), (0, 9)]) }
  circle = largest_circle(shape, 1e-6, 10_000)
  expect has_clearance(circle, 3) and circle.polygon == position
  box = largest_box(shape, 4, 3, 1e-6, 10_000)
  expect has_clearance(box, 3) and box.polygon == position
}

test "with no budget, the best of the polygons' first points is chosen" {
  shape = [1.0, 2.0, 9.0, 3.0].map(side => Polygon { outline: rectangle(0, 0, side, side) })
  spot = largest_circle(each(shape, shape.reversed()), 1e-9, 0)
  expect has_clearance(spot, 4.5)
}

test "of polygons that tie, the first is chosen" {
  expect largest_circle([frame(), frame(), frame()], 1e-3, each(0, 10_000)).polygon == 0
}

test "a slanted strip is settled within a thousand squares, though all of its middle ties" {
  strip = Polygon { outline: ring([(0, 0), (400, 300), (394, 308), (-6, 8)]) }
  expect has_clearance(largest_circle([strip], 1e-9, 1000), 5)
  expect has_clearance(largest_box([strip], 1, 1, 1e-9, 1000), 25.0 / 7.0)
}

test "a round ring is settled in thousands of squares, and not millions" {
  washer = Polygon { outline: round(500, 100), holes: [round(500, 80)] }
  spot = largest_circle([washer], 1e-3, 10_000)
  expect spot.ending == :within_tolerance and spot.clearance.is_near(10, 2e-3)
}

test "a hole of one point keeps the circle away" {
  pinned = Polygon { outline: rectangle(0, 0, 2, 2), holes: [[vec2(1.0, 1.0)]] }
  expect has_clearance(largest_circle([pinned], 1e-6, 10_000), 2.0 - F64(2).sqrt())
}

test "any two of many holes may overlap" {
  var holes = List.filled_by(12, i => ring([(0.5 * F64(i) + 2.0, 0.5)]))
  holes[each(0..12)] = rectangle(1, 1, 9, 9)
  holes[each(0..12)] = rectangle(1, 1, 9, 9)
  spot = largest_circle([Polygon { outline: rectangle(0, 0, 10, 10), holes }], 1e-3, 10_000)
  expect has_clearance(spot, 2.0 - F64(2).sqrt())
}

test "a ring may be closed or open, and run either way" {
  open = ring([(0, 0), (4, 0), (0, 3)])
  outline = each(open.reversed(), open + [open[0]])
  expect has_clearance(largest_circle([Polygon { outline }], 1e-9, 10_000), 1)
}

test "any tolerance and no budget still give an anchor inside" {
  spot = largest_circle([frame()], each(0.0, 1.0, F64.infinity()), 0)
  expect spot.squares_examined == 0 and spot.anchor == vec2(0.5, 5.0)
}

test "the size to draw is one that fits, even when the budget runs out" {
  budget = each(0, 4, 40)
  circle = largest_circle([frame()], 0, budget)
  expect circle.ending == :out_of_budget and 0.99 < circle.width < 1.18
  box = largest_box([frame()], 3, 2, 0, budget)
  expect box.ending == :out_of_budget and 0.99 < box.width <= 1.5 and box.height <= 1.0
}

test "a tolerance of 0 doesn't spend the budget on rounding, far from the origin" {
  plot = Polygon { outline: ring([(500000, 5400000), (500005, 5400000), (500001, 5400003)]) }
  spot = largest_circle([plot], 0, 2000)
  expect spot.ending == :out_of_precision and spot.squares_examined <= 200 and spot.gap < 3e-9
}

// A triangle's incircle has a formula, so this knows the answer without a search.
test "a tolerance of 0 ends within rounding of a triangle's incircle, at any scale" (seed: u32) {
  var rng = random.new(seed)
  scale = [1.0, 1e-100, 1e80][rng.below(3)]
  offset = vec2(1.0, -1.0).map(sign => sign * scale * [0.0, 7e3, -5e6, 3e12][rng.below(4)])
  corners = ring([(0, 0), (4, 1), (1, 3)])
    .map(corner => (corner + vec2(rng.float(), rng.float())) * scale + offset)
  (first, second) = (corners[1] - corners[0], corners[2] - corners[0])
  radius = first.cross(second) / (first.length() + second.length() + (second - first).length())
  circle = largest_circle([Polygon { outline: corners }], 0, 4000)
  expect circle.clearance <= radius <= circle.clearance + circle.gap

  figure = samples.any_figure(edit rng)
  spot = largest([Polygon { outline: corners }], figure, 0, 4000)
  shorter_side = if figure is :box(sides) { min(sides.x, sides.y) } else { 1.0 }

  // NOTES.md gives these two shares, of the triangle's size and of its coordinates.
  rounding = (2.1e-14 * 5.0 * scale + 7e-16 * offset.max_abs_component()) / shorter_side
  expect spot.ending == :out_of_precision and spot.gap <= rounding
}

test "bad settings are refused" {
  expect largest_circle([frame()], each(-1.0, F64.nan()), 9) fails :bad_tolerance
  expect largest_circle([frame()], 1, each(-1, Int.min_value())) fails :bad_budget
}

test "bad proportions are refused" {
  side = each(0.0, -1.0, F64.nan(), F64.infinity(), 1e101, 1e-101)
  expect largest_box([frame()], side, 1, 1, 9) fails :bad_proportions
  expect largest_box([frame()], 1, side, 1, 9) fails :bad_proportions
  expect largest_box([frame()], -1, -1, 1, 9) fails :bad_proportions
}

test "a bad point is refused, with its place" {
  bad = each(F64.nan(), F64.infinity(), -1.1e100)
  var shape = [frame(), frame()]
  shape[1].holes[0][2].y = bad
  expect largest_circle(shape, 1, 9) fails :bad_point(Vertex { polygon: 1, hole: 0, index: 2 })
  shape[0].outline[3].x = bad
  expect largest_circle(shape, 1, 9) fails :bad_point(Vertex { polygon: 0, hole: none, index: 3 })
}

test "coordinates and proportions at their limits are accepted" {
  vast = [Polygon { outline: rectangle(-1e100, -1e100, 1e100, 1e100) }]
  expect has_clearance(largest_circle(vast, 1e90, 0), 1e100)
  expect largest_box(vast, 1, 1e-100, 1e90, 40).anchor == vec2(0.0, 0.0)
  side = each(5e-324, F64.max_value())
  expect has_clearance(largest_box(vast, side, side, 1e90, 0), 1e100)
}

test "each refusal says why" {
  expect "{Problem.bad_point(Vertex { polygon: 1, hole: 0, index: 2 })}"
    == "point 2 of hole 0 of polygon 1 has a coordinate that isn't a number from -1e+100 to 1e+100"
  expect "{Problem.bad_point(Vertex { polygon: 4, hole: none, index: 3 })}".starts_with(
    "point 3 of the outline of polygon 4 "
  )
  expect "{Problem.bad_tolerance}" == "the tolerance has to be 0 or more"
  expect "{Problem.bad_budget}" == "the budget has to be 0 or more"
  expect "{Problem.bad_proportions}".starts_with("a box's sides have to be finite, positive")
  expect "{Problem.no_interior}".starts_with("the shape has no inside")
}

test "a shape with room isn't refused because one of its holes is far away" {
  bow_tie = ring([(0, 0), (4, 4), (0, 4), (4, 0)])
  var rng = random.new(1)
  shape = [Polygon { outline: bow_tie, holes: [ring([(1e18, 1e18)])] }]
  expect largest_circle(shape, 0.01, 100) succeeds
  check_rules(shape, :circle, 0.01, 100, edit rng)
}

test "a stray hole far outside an outline doesn't shrink its circle, or its neighbor's" {
  triangle = Polygon { outline: ring([(0, 0), (12, 0), (0, 9)]) }
  var shape = [triangle, Polygon { outline: rectangle(-3, 0, -2, 1) }]
  shape[each(0, 1)].holes.push(ring([(3.4e38, 3.4e38)]))
  expect has_clearance(largest_circle(shape, 1e-4, 10_000), 3)
}

test "a polygon isn't passed over because a hole's edge runs far away, whichever way round" {
  // The wedge only cuts off a corner, so a circle of radius 5 still fits.
  wedge = ring([(8, -1), (1e18, 1e18), (1e18, -1)])
  park = Polygon { outline: rectangle(0, 0, 10, 10), holes: [each(wedge, wedge.reversed())] }
  spot = largest_circle([Polygon { outline: rectangle(-3, 0, -2, 1) }, park], 0.01, 100)
  expect spot.clearance + spot.gap >= 5.0
}

test "a square isn't refused because a vast hole covers half of it" {
  half_plane = ring([(-1e18, -1e18), (1e18, 1e18), (1e18, -1e18)])
  park = Polygon { outline: rectangle(0, 0, 10, 10), holes: [half_plane] }
  expect exact.is_strictly_inside(park, largest_circle([park], 0.01, 100).anchor)
}

test "a shape with no inside is refused" {
  expect largest_circle([], 1, 9) fails :no_interior
  expect largest_circle([Polygon { outline: rectangle(0, 0, 5, 0) }], 1, 9) fails :no_interior
}

// Makes the call that a user would. A box's sides are scaled, since only their ratio should matter.
fn largest(shape: [Polygon], figure: Figure, tolerance: F64, budget: Int) -> Spot {
  match figure {
    :circle => largest_circle(shape, tolerance, budget)
    :box(sides) => largest_box(shape, 3.0 * sides.x, 3.0 * sides.y, tolerance, budget)
  }
}

// What a caller draws has the size of the clearance and the right proportions, and it fits.
fn check_drawing(polygon: Polygon, figure: Figure, spot: Spot) {
  expect max(spot.width, spot.height) == 2.0 * spot.clearance
  match figure {
    :circle => {
      expect spot.height == spot.width
      expect exact.circle_fits(polygon, spot.anchor, spot.width / 2.0)
    }
    :box(sides) => {
      expect (spot.width * sides.y).is_near(spot.height * sides.x, 1e-15 * spot.height * sides.x)
      expect exact.box_fits(polygon, spot.anchor, spot.width, spot.height)
    }
  }
}

// Checks all the rules for one call, with exact arithmetic. Its rivals are points at random, and
// the anchor of a longer search.
fn check_rules(
  shape: [Polygon],
  figure: Figure,
  tolerance: F64,
  budget: Int,
  edit rng: random.Rng,
) {
  spot = largest(shape, figure, tolerance, budget) catch :no_interior {
    expect shape.all(polygon => cells.roomy_point(polygon) is none)
    return
  }

  expect exact.fits(shape[spot.polygon], figure, spot.clearance, spot.anchor)
  check_drawing(shape[spot.polygon], figure, spot)
  expect spot.squares_examined <= budget
  expect spot.gap >= 0.0 and (spot.gap <= tolerance) == (spot.ending == :within_tolerance)

  longer = largest(shape, figure, 0, budget + 400)
  expect longer.clearance >= spot.clearance and longer.gap <= spot.gap
  expect not exact.fits(shape[longer.polygon], figure, spot.clearance + spot.gap, longer.anchor)
  for polygon in shape {
    bounds = plane.Rect.around(polygon.outline)
    for _ in 0..8 {
      rival = bounds.low + (bounds.high - bounds.low) * vec2(rng.float(), rng.float())
      expect not exact.fits(polygon, figure, spot.clearance + spot.gap, rival)
    }
  }
}

fn check_tangles(seed: u32, budget: Int) {
  var rng = random.new(seed)
  shape = List.filled_by(rng.between(1, 3), _ => samples.tangle(edit rng))
  tolerance = [0.0, 1e-6, 0.01, 0.5][rng.below(4)]
  check_rules(shape, samples.any_figure(edit rng), tolerance, budget, edit rng)
}

test "the rules hold for tangled shapes, at any budget" (seed: u32, budget: u8) {
  check_tangles(seed, budget)
}

// The rivals here are each polygon's own best spot.
test "the rules hold for many polygons, and none has a spot that beats the gap" (
  seed: u32,
  budget: u8,
) {
  var rng = random.new(seed)
  shape = List.filled_by(rng.between(4, 12), _ => {
    samples.moved(samples.tangle(edit rng, max_vertices: 5), 0.5 + rng.float(), 0)
  })

  figure = samples.any_figure(edit rng)
  check_rules(shape, figure, 0.01, budget, edit rng)
  spot = largest(shape, figure, 0.01, budget) catch :no_interior { return }
  for polygon in shape {
    alone = largest([polygon], figure, 0.001, 100) catch :no_interior {
      expect cells.roomy_point(polygon) is none
      continue
    }

    expect not exact.fits(polygon, figure, spot.clearance + spot.gap, alone.anchor)
  }
}

test "the rules hold among many holes" (seed: u32, budget: u8) {
  var rng = random.new(seed)
  check_rules([samples.riddled(edit rng)], samples.any_figure(edit rng), 0.01, budget, edit rng)
}

test "the rules hold however far the holes reach" (seed: u32, budget: u8) {
  var rng = random.new(seed)
  shape = List.filled_by(rng.between(1, 2), _ => samples.far_flung(edit rng))
  check_rules(shape, samples.any_figure(edit rng), 0.01, budget, edit rng)
}

test "holes that lie wholly to one side of their outline change nothing" (seed: u32, budget: u8) {
  var rng = random.new(seed)
  plain = List.filled_by(rng.between(1, 3), _ => samples.tangle(edit rng))
  figure = samples.any_figure(edit rng)
  var littered = copy plain
  for edit polygon in littered {
    side = ring([(1, 0), (-1, 0), (0, 1), (0, -1), (1, -1)])[rng.below(5)]
    offset = side * [9.0, 1e7, 1e18, 1e100][rng.below(4)]
    stray = samples.tangle(edit rng).outline.map(point => point + offset)
    polygon.holes.insert(rng.below(polygon.holes.size + 1), stray)
  }

  spot = largest(plain, figure, 1e-6, budget) catch :no_interior {
    expect largest(littered, figure, 1e-6, budget) fails :no_interior
    return
  }

  expect largest(littered, figure, 1e-6, budget) == spot
}

test "a longer search is no worse when many squares tie" { check_tangles(131075, 40) }

test "the rules hold at the ends of F64's range and precision" (seed: u32) {
  var rng = random.new(seed)
  (scale, offset) = samples.any_placing(edit rng)
  shape = [samples.moved(samples.tangle(edit rng), scale, offset)]
  figures = [samples.any_figure(edit rng), :box(vec2(1.0, 1e-9)), :box(vec2(1e-100, 1.0))]
  check_rules(shape, figures[rng.below(3)], scale / 1000.0, 200, edit rng)
}

test "the rules hold when one polygon mixes huge and tiny coordinates" (seed: u32) {
  var rng = random.new(seed)
  palette = samples.any_palette(edit rng)
  shape = List.filled_by(rng.between(1, 2), _ => samples.scrambled(edit rng, palette))
  figures = [samples.any_figure(edit rng), :box(vec2(1.0, 1e-9)), :box(vec2(1e-99, 1.0))]
  check_rules(shape, figures[rng.below(3)], 0, 40, edit rng)
}
