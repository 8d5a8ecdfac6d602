// Tests of the box that may turn, as a user calls it.

import deepest { Point, Polygon, Problem, TurnedSpot, largest_turned_box }
import random
import vectors { vec2 }
import ./exact
import ./shapes { parcel, rectangle, ring, round }

// Makes the call, and checks that its box fits and that it keeps to the range and the budget.
fn label(
  shape: [Polygon],
  least: F64 = -90.0,
  greatest: F64 = 90.0,
  width: F64 = 8.0,
  height: F64 = 1.0,
  tolerance: F64 = 0.1,
  budget: Int = 1_000_000,
) -> TurnedSpot {
  spot = largest_turned_box(shape, width, height, least, greatest, tolerance, budget)
  extent = vec2(spot.width, spot.height)
  expect exact.Turn.by(spot.angle).fits(shape[spot.polygon], spot.anchor, extent)
  expect least <= spot.angle <= greatest and spot.squares_examined <= budget
  spot
}

// `best` is the true best clearance, to three places.
fn reaches(spot: TurnedSpot, best: F64) -> Bool {
  spot.ending == :within_tolerance
    and spot.gap <= 0.1
    and spot.clearance - 5e-4 <= best <= spot.clearance + spot.gap + 5e-4
}

fn are_near(corners: [Point], others: [Point], distance: F64) -> Bool {
  corners.size == 4 and [0, 1, 2, 3].all(i => (corners[i] - others[i]).length() <= distance)
}

test "a label lies along a slanted parcel, however far that is from the origin" {
  offset = each(vec2(0.0, 0.0), vec2(500000.0, 5400000.0))
  spot = label([parcel(offset)])
  expect reaches(spot, 40) and spot.angle.is_near(36.87, 0.1)
}

test "a box that fills the parcel has its corners, in order" {
  spot = label([parcel()], width: 10)
  expect reaches(spot, 50) and are_near(spot.corners, parcel().outline, 0.3)
}

test "a label turns toward the parcel as far as its range allows" {
  spot = label([parcel()], -20, 20)
  expect reaches(spot, 12.2) and spot.angle >= 19.7
  steep = label([parcel()], 45, 90)
  expect reaches(steep, 18.856) and steep.angle == 45.0
}

test "equal ends fix the angle" {
  (angle, best) = each((-20.0, 5.52), (0.0, 7.143))
  spot = label([parcel()], angle, angle)
  expect reaches(spot, best) and spot.angle == angle
}

test "in a square, a label takes the diagonal only if it may and that makes it larger" {
  square = [Polygon { outline: rectangle(0, 0, 10, 10) }]
  spot = label(square)
  expect reaches(spot, 6.285) and spot.angle.abs().is_near(45, 2)
  for level in [label(square, -10, 10), label(square, width: 1)] {
    expect reaches(level, 5) and level.angle == 0.0
  }
}

test "the width and the height are the box's own sides" {
  tower = [Polygon { outline: rectangle(0, 0, 10, 100) }]
  wide = label(tower)
  expect reaches(wide, 40) and wide.angle.abs().is_near(90, 0.1)
  expect wide.width.is_near(80, 0.2) and wide.height.is_near(10, 0.025)
  tall = label(tower, width: 1, height: 8)
  expect reaches(tall, 40) and tall.angle == 0.0
  expect tall.width.is_near(10, 0.025) and tall.height.is_near(80, 0.2)
}

test "the range decides which polygon is the best" {
  shape = [Polygon { outline: rectangle(100, 0, 160, 20) }, parcel()]
  free = label(shape)
  expect reaches(free, 40) and free.polygon == 1
  limited = label(shape, -20, 20)
  expect reaches(limited, 30) and limited.polygon == 0 and limited.angle == 0.0
}

test "a hole of one point keeps a turned label away" {
  expect reaches(label([Polygon { ..parcel(), holes: [ring([(37, 34)])] }]), 25)
}

test "a small budget gets a true gap, and a turn only if that beats every level box" {
  var previous = 0.0
  for budget in [0, 3, 40, 400] {
    spot = label([parcel()], budget: budget)
    expect spot.clearance + spot.gap >= 40.0 and spot.clearance >= previous
    expect spot.angle == 0.0 or spot.clearance > 50.0 / 7.0
    previous = spot.clearance
  }
}

test "a tolerance of 0 doesn't spend the whole budget at the home angle" {
  expect label([parcel()], tolerance: 0).clearance > 39.9
}

test "a bad range is refused, with a reason of its own" {
  (least, greatest) = each(
    (10.0, -10.0),
    (-91.0, 0.0),
    (0.0, 90.5),
    (F64.nan(), 0.0),
    (0.0, F64.nan()),
    (0.0, F64.infinity()),
  )
  expect label([parcel()], least, greatest) fails :bad_angles
  expect "{Problem.bad_angles}".starts_with("the angles have to be from -90 to 90")
}

test "a turned box's other refusals are a level one's" {
  expect label([parcel()], width: 0) fails :bad_proportions
  expect label([Polygon { outline: ring([(0, 0), (1, 1), (2, 2)]) }]) fails :no_interior
  expect label([parcel()], tolerance: each(-1.0, F64.nan())) fails :bad_tolerance
  expect label([parcel()], budget: -1) fails :bad_budget
  expect label([Polygon { ..parcel(), holes: [ring([(2e100, 0)])] }]) fails :bad_point(_)
}

test "a label's corners can be passed as a hole, to keep the next one clear" {
  first = label([parcel()], tolerance: 1e-6)
  second = label([Polygon { ..parcel(), holes: [first.corners] }])
  expect 6.0 < second.clearance < 11.0
}

test "a long label in a lake with many short edges is settled in thousands of squares" {
  (ratio, budget) = each((8.0, 4000), (30.0, 10_000))
  spot = label([shapes.lake(500)], width: ratio, budget: budget)
  expect spot.ending == :within_tolerance
  expect spot.clearance.is_near(100.0 / F64(1).hypot(2.0 / ratio), 0.11)
}

test "a round pond needs no squares, and keeps its label level" {
  spot = label([Polygon { outline: round(360, 100) }], budget: 0)
  expect reaches(spot, 99.227) and spot.angle == 0.0
}

// Between the angles of two sides that are nearly parallel, all angles nearly tie.
test "a parcel that's only roughly a rectangle is cheap, even at a fine tolerance" (seed: u32) {
  var rng = random.new(seed)
  shape = [shapes.rough_parcel(1, edit rng)]
  expect label(shape, tolerance: 1e-4, budget: 20_000).ending == :within_tolerance
}

// The parcel holds a turned label of 40. Beside it is a level strip that just beats that, ties with
// it or just loses, and the tolerance may be the very difference.
test "a near tie between a level label and a turned one is settled, and a true tie stays level" {
  level_best = each(40.5, 40.0, 40.0 - 1e-6, 39.5)
  tolerance = each(0.0, 1e-9, 0.5)
  strip = Polygon { outline: rectangle(100, 0, 200, level_best / 4.0) }
  spot = label([parcel(), strip], tolerance: tolerance, budget: 20_000)
  expect spot.ending == if tolerance == 0.0 { :out_of_precision } else { :within_tolerance }
  expect spot.angle == 0.0 or spot.clearance > level_best
  expect spot.clearance >= max(level_best, 40.0) - max(tolerance, 1e-9)
}
