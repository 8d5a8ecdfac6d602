// Tests of preferring the middle, as a user calls it.

import deepest { Ending, Point, Polygon, Spot, largest_box, largest_circle, largest_turned_box }
import vectors { vec2 }
import ./shapes { parcel, rectangle, ring }

fn triangle() -> Polygon { Polygon { outline: ring([(0, 0), (36, 0), (0, 27)]) } }

fn centered(shape: [Polygon], tolerance: F64 = 0.1, budget: Int = 1_000_000) -> Spot {
  largest_circle(shape, tolerance, budget, prefer_middle: true)
}

fn stays(shape: [Polygon], tolerance: F64 = 0.1, budget: Int = 1_000_000) -> Bool {
  centered(shape, tolerance, budget) == largest_circle(shape, tolerance, budget)
}

fn is_at(point: Point, x: F64, y: F64) -> Bool { (point - vec2(x, y)).length() <= 1e-6 }

test "a parcel's circle goes to its middle, however the outline is written" {
  reworded = ring([(0, 0), (-6, 8), (74, 68), (80, 60), (8, 6), (4, 3), (0, 0)])
  spot = centered([Polygon { outline: each(parcel().outline, reworded) }])
  expect is_at(spot.anchor, 37, 34) and spot.clearance.is_near(5, 1e-6)
  expect spot.ending == :within_tolerance
}

test "the middle is found far from the origin" {
  spot = centered([parcel(vec2(500000.1, 5400000.1))])
  expect is_at(spot.anchor, 500037.1, 5400034.1) and spot.clearance.is_near(5, 1e-6)
}

test "unless the middle is asked for, the first spot that's found is kept" {
  expect is_at(largest_circle([parcel()], 0.1, 1_000_000).anchor, 34.464286, 32.098214)
  expect is_at(largest_box([parcel()], 8, 1, 0.1, 1_000_000).anchor, 19.928571, 21.196429)
  turned = largest_turned_box([parcel()], 3, 1, -90, 90, 0.1, 1_000_000)
  expect is_at(turned.anchor, 29.857143, 28.642857)
}

test "a level box goes to the middle" {
  spot = largest_box([parcel()], 8, 1, 0.1, 1_000_000, prefer_middle: true)
  expect is_at(spot.anchor, 37, 34) and spot.clearance.is_near(50.0 / 7.0, 1e-6)
}

test "a turned box goes to the middle with its corners, at the angle that was found" {
  spot = largest_turned_box([parcel()], 3, 1, -90, 90, 0.1, 1_000_000, prefer_middle: true)
  expect is_at(spot.anchor, 37, 34) and 14.9 <= spot.clearance <= 15.0
  expect spot.angle == largest_turned_box([parcel()], 3, 1, -90, 90, 0.1, 1_000_000).angle
  [a, b, c, d] = spot.corners else panic("a box has four corners")
  expect is_at((a + b + c + d) / 4.0, 37, 34)
}

// A polygon with no inside is passed over, but still counts as a position in the shape.
test "the middle is that of the polygon that won, and a hole doesn't shift it" {
  square = Polygon { outline: rectangle(100, 0, 106, 6) }
  first = each(square, Polygon { outline: [] })
  spot = centered([first, Polygon { ..parcel(), holes: [rectangle(0, 4, 3, 7)] }])
  expect is_at(spot.anchor, 37, 34) and spot.polygon == 1 and spot.clearance.is_near(5, 1e-6)
}

test "a hole limits the clearance at the middle, and the tolerance decides whether that will do" {
  shape = [Polygon { ..parcel(), holes: [ring([(34.06, 37.92)])] }]
  spot = centered(shape, 0.5)
  expect is_at(spot.anchor, 37, 34) and spot.clearance.is_near(4.9, 1e-6)
  expect spot.width.is_near(9.8, 1e-6) and spot.height.is_near(9.8, 1e-6)
  expect spot.gap.is_near(largest_circle(shape, 0.5, 1_000_000).gap + 0.1, 1e-6)
  expect stays(shape, 0.01)
}

test "a triangle's middle is too cramped, unless the budget finds nothing better" {
  expect stays([triangle()])
  spot = centered([triangle()], budget: 0)
  expect is_at(spot.anchor, 12, 9) and spot.clearance.is_near(7.2, 1e-6)
  expect spot.squares_examined == 0 and spot.ending == :out_of_budget
}

test "a bow tie has no middle, and a line is still refused" {
  expect stays([Polygon { outline: ring([(0, 0), (10, 10), (10, 0), (0, 10)]) }])
  expect centered([Polygon { outline: ring([(0, 0), (1, 1), (2, 2)]) }]) fails :no_interior
}

test "a middle that isn't strictly inside is never taken, whatever the tolerance" {
  polygon = each(
    Polygon { outline: rectangle(0, 0, 10, 10), holes: [rectangle(1, 1, 9, 9)] },
    Polygon { outline: ring([(0, 0), (20, 0), (20, 2), (2, 2), (2, 20), (0, 20)]) },
    Polygon { ..parcel(), holes: [ring([(37, 34)])] },
  )
  expect stays([polygon], each(0.1, 100.0, F64.infinity()))
}

test "a middle that brings the gap within the tolerance finishes the search" {
  expect largest_circle([triangle()], 7, 0).ending == :out_of_budget
  spot = centered([triangle()], 7, 0)
  expect spot.gap.is_near(6.3, 1e-6) and spot.ending == :within_tolerance
}

test "the middle is tried when another polygon's rounding has ended the search" {
  sliver = Polygon { outline: rectangle(0, -2, 1e18, -1) }
  spot = centered([sliver, triangle()])
  expect is_at(spot.anchor, 12, 9) and spot.ending == :out_of_precision
}

test "a parcel with one corner a little off still gets its label in the middle" {
  shape = [Polygon { outline: ring([(0, 0), (80, 60), (74.05, 68), (-6, 8)]) }]
  spot = largest_turned_box(shape, 3, 1, -90, 90, 0.1, 1_000_000, prefer_middle: true)
  expect spot.anchor.x.is_near(36.99227, 5e-6) and spot.anchor.y.is_near(33.98525, 5e-6)
  expect spot.clearance.is_near(14.92858, 5e-6) and spot.gap.is_near(0.11045, 5e-6)
  expect spot.angle == 36.9140625 and spot.squares_examined == 680
  expect spot.ending == :widened_by_move

  found = largest_turned_box(shape, 3, 1, -90, 90, 0.1, 1_000_000)
  expect found.angle == spot.angle and found.squares_examined == spot.squares_examined
}

test "a rectangle's circle and box go to its middle, even at a tolerance of 0" {
  circle = centered([parcel()], 0)
  expect (circle.anchor - vec2(37.0, 34.0)).length() <= 1e-9 and circle.clearance.is_near(5, 1e-9)
  box = largest_box([parcel()], 8, 1, 0, 1_000_000, prefer_middle: true)
  expect (box.anchor - vec2(37.0, 34.0)).length() <= 1e-9
  expect box.clearance.is_near(50.0 / 7.0, 1e-9)
}

test "a loss of a millionth is more than rounding" {
  shape = [Polygon { ..parcel(), holes: [ring([(34.0000006, 37.9999992)])] }]
  expect centered(shape).clearance.is_near(4.999999, 1e-9)
  expect stays(shape, 0)
}

test "another polygon's rounding doesn't pay for the move" {
  sliver = Polygon { outline: rectangle(0, -2, 1e18, -1) }
  shape = [sliver, Polygon { ..parcel(), holes: [rectangle(37.5, 33.9, 38, 34.1)] }]
  expect is_at(centered(shape, 3).anchor, 37, 34) and centered(shape, 0).gap > 1000.0
  expect stays(shape, 0)
}

// The search finishes with a gap of 0.36, and the middle would add 0.3 to that.
test "a move that widens the gap beyond the tolerance says so, unless the budget is spent" {
  shape = [Polygon { ..parcel(), holes: [ring([(34.18, 37.76)])] }]
  found = largest_circle(shape, 0.5, 1_000_000)
  (spare, ending) =
    each((1_000_000, Ending.widened_by_move), (4, :widened_by_move), (3, :out_of_budget))
  spot = centered(shape, 0.5, found.squares_examined + spare)
  expect is_at(spot.anchor, 37, 34) and spot.gap > 0.5 and spot.ending == ending
  expect spot.gap.is_near(found.gap + 0.3, 1e-6)
}

// The parcel's middle holds a turned box of 12, and the strip a level one of 12.75.
test "a turned label doesn't move to where a level one would beat it" {
  pinned = Polygon { ..parcel(), holes: [ring([(34.6, 37.2)])] }
  shape = [pinned, Polygon { outline: rectangle(100, 0, 200, 8.5) }]
  found = largest_turned_box(shape, 3, 1, -90, 90, 2, 1_000_000)
  expect found.angle != 0.0 and 12.75 < found.clearance < 13.9
  budget = each(found.squares_examined, 1_000_000)
  expect largest_turned_box(shape, 3, 1, -90, 90, 2, budget, prefer_middle: true) == found

  fixed = largest_turned_box(shape[..1], 3, 1, found.angle, found.angle, 9, 0, prefer_middle: true)
  expect is_at(fixed.anchor, 37, 34) and fixed.clearance.is_near(12, 0.01)
}

// Only the winner's middle may be tried, and four squares are enough to change the winner.
test "a larger budget that changes the polygon can lose more than the tolerance" {
  shape = [
    Polygon { outline: ring([(30, 15), (20, 40), (20, 10)]) },
    Polygon { outline: ring([(10, 0), (20, 0), (0, 20)]) },
  ]

  (short, longer) = (centered(shape, budget: 0), centered(shape, budget: 4))
  expect short.polygon == 0 and short.clearance.is_near(3.333, 1e-3)
  expect longer.polygon == 1 and longer.clearance.is_near(2.929, 1e-3)
  expect centered(shape).clearance >= short.clearance - 0.1
}
