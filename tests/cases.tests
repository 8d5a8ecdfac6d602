// Answers that callers rely on, for inputs whose meaning isn't obvious.

import deepest { Point, Polygon, Spot, Vertex, largest_box, largest_circle, largest_turned_box }
import vectors { vec2 }
import ./shapes { parcel, rectangle, ring }

const budget = 1_000_000

fn circle_in(shape: [Polygon], tolerance: F64 = 0.01, prefer_middle: Bool = false) -> Spot {
  largest_circle(shape, tolerance, budget, prefer_middle)
}

fn is_at(point: Point, x: F64, y: F64) -> Bool {
  point.x.is_near(x, 1e-9) and point.y.is_near(y, 1e-9)
}

test "of several things that are wrong with a call, each is blamed in its turn" {
  var shape = [Polygon { outline: ring([(0, 0), (1, 1), (F64.nan(), 2)]) }]
  expect largest_turned_box(shape, 0, 1, 10, -10, -1, -1) fails :bad_proportions
  expect largest_turned_box(shape, 8, 1, 10, -10, -1, -1) fails :bad_angles
  expect largest_turned_box(shape, 8, 1, -10, 10, -1, -1) fails :bad_tolerance
  expect largest_turned_box(shape, 8, 1, -10, 10, 0, -1) fails :bad_budget
  expect largest_turned_box(shape, 8, 1, -10, 10, 0, 0) fails :bad_point(Vertex {
    polygon: 0,
    hole: none,
    index: 2,
  })

  shape[0].outline[2] = vec2(2.0, 2.0)
  expect largest_turned_box(shape, 8, 1, -10, 10, 0, 0) fails :no_interior
}

test "polygons that touch don't merge" {
  halves = [rectangle(0, 0, 5, 10), rectangle(5, 0, 10, 10)]
  spot = circle_in(halves.map(outline => Polygon { outline }))
  expect is_at(spot.anchor, 2.5, 5) and spot.polygon == 0 and spot.clearance.is_near(2.5, 1e-9)
  expect spot.ending == :within_tolerance
}

test "a seam is an edge" {
  outline = ring([(0, 0), (10, 0), (10, 5), (1, 5), (10, 5), (10, 10), (0, 10)])
  spot = circle_in([Polygon { outline }])
  expect is_at(spot.anchor, 5, 2.5) and spot.clearance.is_near(2.5, 1e-9)
  expect spot.ending == :within_tolerance
}

test "one polygon's hole doesn't cover another polygon" {
  shore = Polygon { outline: rectangle(0, 0, 20, 20), holes: [rectangle(2, 2, 18, 18)] }
  spot = circle_in([shore, Polygon { outline: rectangle(5, 5, 15, 15) }])
  expect is_at(spot.anchor, 10, 10) and spot.polygon == 1 and spot.clearance.is_near(5, 1e-9)
}

test "the center of a star that's drawn in one stroke is outside it" {
  outline = List.filled_by(5, k => {
    angle = (144.0 * F64(k)).to_radians()
    vec2(angle.sin(), angle.cos()) * 100.0
  })

  star = [Polygon { outline }]
  spot = circle_in(star)

  // The pentagon in the center reaches 38.2 from it.
  expect 16.30 <= spot.clearance <= 16.32 and spot.anchor.length() > 38.2
  tolerance = each(0.01, 100.0)
  expect circle_in(star, tolerance, prefer_middle: true) == circle_in(star, tolerance)
}

test "an upright box's corners start at opposite ends for 90 and -90 degrees" {
  (angle, corners) = each(
    (90.0, ring([(10, 10), (10, 90), (0, 90), (0, 10)])),
    (-90.0, ring([(0, 90), (0, 10), (10, 10), (10, 90)])),
  )
  tower = [Polygon { outline: rectangle(0, 0, 10, 100) }]
  spot = largest_turned_box(tower, 8, 1, angle, angle, 0.01, budget, prefer_middle: true)
  expect is_at(spot.anchor, 5, 50) and spot.clearance.is_near(40, 1e-9) and spot.corners.size == 4
  for index, corner in corners { expect is_at(spot.corners[index], corner.x, corner.y) }
}

test "a box that may turn from 0 to 0 gets exactly a level box's answer" {
  shape = [parcel()]
  prefer_middle = each(false, true)
  level = largest_box(shape, 8, 1, 0, budget, prefer_middle)
  turned = largest_turned_box(shape, 8, 1, 0, 0, 0, budget, prefer_middle)
  expect turned.anchor == level.anchor and turned.polygon == level.polygon
  expect turned.clearance == level.clearance and turned.gap == level.gap
  expect turned.width == level.width and turned.height == level.height
  expect turned.squares_examined == level.squares_examined and turned.ending == level.ending
  expect level.clearance.is_near(50.0 / 7.0, 1e-9)
  expect level.ending == :out_of_precision and level.squares_examined == 360
}

test "a hole that overlaps its outline's bounds counts toward rounding in full" {
  hole = ring([(30, 20), (1e18, 20), (30, 21)])
  spot = circle_in([Polygon { outline: ring([(0, 0), (36, 0), (0, 27)]), holes: [hole] }])
  expect is_at(spot.anchor, 9, 13.5) and spot.clearance == 0.0 and 3500.0 <= spot.gap <= 3600.0
  expect spot.ending == :out_of_precision and spot.squares_examined == 0
}
