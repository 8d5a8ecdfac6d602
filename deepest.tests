import ./tests/exact
import ./tests/shapes { rectangle, ring, round }

fn frame() -> Polygon {
  Polygon { outline: rectangle(0, 0, 10, 10), holes: [rectangle(1, 1, 9, 9)] }
}

// A wide, low arm along the bottom, and a tall one up the left.
fn letter_l() -> Polygon {
  Polygon { outline: ring([(0, 0), (20, 0), (20, 2), (3, 2), (3, 12), (0, 12)]) }
}

fn has_clearance(spot: Spot, best: F64) -> Bool {
  spot.ending == :within_tolerance and spot.clearance <= best <= spot.clearance + spot.gap
}

test "a frame's deepest point is in a corner" {
  spot = largest_circle([frame()], 1e-3, 1_000_000)
  expect has_clearance(spot, 2.0 - F64(2).sqrt())
  expect spot.width == 2.0 * spot.clearance and spot.height == spot.width
}

test "a wide box goes in the wide arm, and a tall one in the tall arm" {
  wide = largest_box([letter_l()], 8, 1, 1e-2, 1_000_000)
  expect has_clearance(wide, 8) and wide.anchor.y < 2.0 and wide.width == 8.0 * wide.height
  tall = largest_box([letter_l()], 1, 2, 1e-2, 1_000_000)
  expect has_clearance(tall, 3) and tall.anchor.x < 3.0 and tall.height == 2.0 * tall.width
}

test "the best of several polygons is chosen, and those with no inside are passed over" {
  island = Polygon { outline: ring([(2, 2), (6, 2), (2, 5)]) }
  spot = largest_circle([Polygon { outline: [] }, frame(), island], 1e-6, 1_000_000)
  expect has_clearance(spot, 1) and spot.polygon == 2
}

test "the best polygon is found wherever it is in a long list" {
  var shape = List.filled(40, Polygon { outline: rectangle(0, 0, 1, 1) })
  position = each(0..40)
  shape[position] = Polygon { outline: ring([(0, 0), (12, 0), (0, 9)]) }
  circle = largest_circle(shape, 1e-6, 10_000)
  expect has_clearance(circle, 3) and circle.polygon == position
  box = largest_box(shape, 4, 3, 1e-6, 10_000)
  expect has_clearance(box, 3) and box.polygon == position
}

test "with no budget, the best of the polygons' first points is chosen" {
  shape = [1.0, 2.0, 9.0, 3.0].map(side => Polygon { outline: rectangle(0, 0, side, side) })
  spot = largest_circle(each(shape, shape.reversed()), 1e-9, 0)
  expect has_clearance(spot, 4.5)
}

test "of polygons that tie, the first is chosen" {
  expect largest_circle([frame(), frame(), frame()], 1e-3, each(0, 10_000)).polygon == 0
}

test "a slanted strip is settled within a thousand squares, though all of its middle ties" {
  strip = Polygon { outline: ring([(0, 0), (400, 300), (394, 308), (-6, 8)]) }
  expect has_clearance(largest_circle([strip], 1e-9, 1000), 5)
  expect has_clearance(largest_box([strip], 1, 1, 1e-9, 1000), 25.0 / 7.0)
}

test "a round ring is settled in thousands of squares, and not millions" {
  washer = Polygon { outline: round(500, 100), holes: [round(500, 80)] }
  spot = largest_circle([washer], 1e-3, 10_000)
  expect spot.ending == :within_tolerance and spot.clearance.is_near(10, 2e-3)
}

test "a hole of one point keeps the circle away" {
  pinned = Polygon { outline: rectangle(0, 0, 2, 2), holes: [[vec2(1.0, 1.0)]] }
  expect has_clearance(largest_circle([pinned], 1e-6, 10_000), 2.0 - F64(2).sqrt())
}

test "any two of many holes may overlap" {
  var holes = List.filled_by(12, i => ring([(0.5 * F64(i) + 2.0, 0.5)]))
  holes[each(0..12)] = rectangle(1, 1, 9, 9)
  holes[each(0..12)] = rectangle(1, 1, 9, 9)
  spot = largest_circle([Polygon { outline: rectangle(0, 0, 10, 10), holes }], 1e-3, 10_000)
  expect has_clearance(spot, 2.0 - F64(2).sqrt())
}

test "a ring may be closed or open, and run either way" {
  open = ring([(0, 0), (4, 0), (0, 3)])
  outline = each(open.reversed(), open + [open[0]])
  expect has_clearance(largest_circle([Polygon { outline }], 1e-9, 10_000), 1)
}

test "any tolerance and no budget still give an anchor inside" {
  spot = largest_circle([frame()], each(0.0, 1.0, F64.infinity()), 0)
  expect spot.squares_examined == 0 and spot.anchor == vec2(0.5, 5.0)
}

test "the size to draw is one that fits, even when the budget runs out" {
  budget = each(0, 4, 40)
  circle = largest_circle([frame()], 0, budget)
  expect circle.ending == :out_of_budget and 0.99 < circle.width < 1.18
  box = largest_box([frame()], 3, 2, 0, budget)
  expect box.ending == :out_of_budget and 0.99 < box.width <= 1.5 and box.height <= 1.0
}

test "a tolerance of 0 doesn't spend the budget on rounding, far from the origin" {
  plot = Polygon { outline: ring([(500000, 5400000), (500005, 5400000), (500001, 5400003)]) }
  spot = largest_circle([plot], 0, 2000)
  expect spot.ending == :out_of_precision and spot.squares_examined <= 200 and spot.gap < 3e-9
}

test "bad settings are refused" {
  expect largest_circle([frame()], each(-1.0, F64.nan()), 9) fails :bad_tolerance
  expect largest_circle([frame()], 1, each(-1, Int.min_value())) fails :bad_budget
}

test "bad proportions are refused" {
  side = each(0.0, -1.0, F64.nan(), F64.infinity(), 1e101, 1e-101)
  expect largest_box([frame()], side, 1, 1, 9) fails :bad_proportions
  expect largest_box([frame()], 1, side, 1, 9) fails :bad_proportions
  expect largest_box([frame()], -1, -1, 1, 9) fails :bad_proportions
}

test "a bad point is refused, with its place" {
  bad = each(F64.nan(), F64.infinity(), -1.1e100)
  var shape = [frame(), frame()]
  shape[1].holes[0][2].y = bad
  expect largest_circle(shape, 1, 9) fails :bad_point(Vertex { polygon: 1, hole: 0, index: 2 })
  shape[0].outline[3].x = bad
  expect largest_circle(shape, 1, 9) fails :bad_point(Vertex { polygon: 0, hole: none, index: 3 })
}

test "coordinates and proportions at their limits are accepted" {
  vast = [Polygon { outline: rectangle(-1e100, -1e100, 1e100, 1e100) }]
  expect has_clearance(largest_circle(vast, 1e90, 0), 1e100)
  expect largest_box(vast, 1, 1e-100, 1e90, 40).anchor == vec2(0.0, 0.0)
  side = each(5e-324, F64.max_value())
  expect has_clearance(largest_box(vast, side, side, 1e90, 0), 1e100)
}

test "each refusal says why" {
  expect "{Problem.bad_point(Vertex { polygon: 1, hole: 0, index: 2 })}"
    == "point 2 of hole 0 of polygon 1 has a coordinate that isn't a number from -1e+100 to 1e+100"
  expect "{Problem.bad_point(Vertex { polygon: 4, hole: none, index: 3 })}".starts_with(
    "point 3 of the outline of polygon 4 "
  )
  expect "{Problem.bad_tolerance}" == "the tolerance has to be 0 or more"
  expect "{Problem.bad_budget}" == "the budget has to be 0 or more"
  expect "{Problem.bad_proportions}".starts_with("a box's sides have to be finite, positive")
  expect "{Problem.no_interior}".starts_with("the shape has no inside")
}

test "a stray hole far outside an outline doesn't shrink its circle, or its neighbor's" {
  triangle = Polygon { outline: ring([(0, 0), (12, 0), (0, 9)]) }
  var shape = [triangle, Polygon { outline: rectangle(-3, 0, -2, 1) }]
  shape[each(0, 1)].holes.push(ring([(3.4e38, 3.4e38)]))
  expect has_clearance(largest_circle(shape, 1e-4, 10_000), 3)
}

test "a polygon isn't passed over because a hole's edge runs far away, whichever way round" {
  // The wedge only cuts off a corner, so a circle of radius 5 still fits.
  wedge = ring([(8, -1), (1e18, 1e18), (1e18, -1)])
  park = Polygon { outline: rectangle(0, 0, 10, 10), holes: [each(wedge, wedge.reversed())] }
  spot = largest_circle([Polygon { outline: rectangle(-3, 0, -2, 1) }, park], 0.01, 100)
  expect spot.clearance + spot.gap >= 5.0
}

test "a square isn't refused because a vast hole covers half of it" {
  half_plane = ring([(-1e18, -1e18), (1e18, 1e18), (1e18, -1e18)])
  park = Polygon { outline: rectangle(0, 0, 10, 10), holes: [half_plane] }
  expect exact.is_strictly_inside(park, largest_circle([park], 0.01, 100).anchor)
}

test "a shape with no inside is refused" {
  expect largest_circle([], 1, 9) fails :no_interior
  expect largest_circle([Polygon { outline: rectangle(0, 0, 5, 0) }], 1, 9) fails :no_interior
}
