// Runs the package as a user would, on shapes too large for a plain test. Each has a known answer,
// which depends on a polygon, hole or edge near the end of a long list.

import deepest { Point, Polygon }
import vectors { vec2 }
import ../tests/shapes { lake, parcel, rectangle, round }

// More than 16 bits can count.
const many = 70_000

type WrongAnswer { shape: Text, spot: Text }

WrongAnswer is Shown {
  fn text(self) -> Text { "wrong answer for the {@shape}: {@spot}" }
}

fn square(left: F64, bottom: F64, side: F64) -> List<Point> {
  rectangle(left, bottom, left + side, bottom + side)
}

fn check(name: Str, shape: [Polygon], radius: F64, half_side: F64) {
  circle = deepest.largest_circle(shape, 1e-4, 100_000)
  box = deepest.largest_box(shape, 1, 1, 1e-4, 100_000)
  for (spot, best) in [(circle, radius), (box, half_side)] {
    is_right =
      spot.ending == :within_tolerance and spot.width / 2.0 <= best <= spot.clearance + spot.gap
    if not is_right { fail WrongAnswer { shape: name, spot: "{spot}" } }
  }
}

// `best` is the clearance of the largest 8:1 box at any angle from `least` to 90.
fn check_turned(name: Str, shape: [Polygon], least: F64, best: F64, angle: F64) {
  spot = deepest.largest_turned_box(shape, 8, 1, least, 90, 0.1, 100_000)
  is_right = spot.ending == :within_tolerance
    and spot.width / 2.0 <= best <= spot.clearance + spot.gap
    and spot.angle.is_near(angle, 0.5)
  if not is_right { fail WrongAnswer { shape: name, spot: "{spot}" } }
}

fn check_islands() {
  var islands = List.filled_by(many, i => Polygon { outline: square(2.0 * F64(i), 0, 1) })
  islands.push(Polygon { outline: [vec2(0.0, 2.0), vec2(12.0, 2.0), vec2(0.0, 8.0)] })
  check("islands", islands, 9.0 - F64(45).sqrt(), 2)

  islands.push(parcel(vec2(0.0, 20.0)))
  check_turned("islands", islands, -90, 40, 36.87)
}

// Were two holes taken for one ring, they'd cancel out where they overlap. So each of the small
// holes lies within the first, and the last one halves the room that's left.
fn check_holes() {
  var holes: List<List<Point>> = [square(0, 0, 100)]
  for i in 0..many {
    holes.push(square(F64(i % 280) * 0.35 + 1.0, F64(i / 280) * 0.35 + 1.0, 0.3))
  }

  holes.push(square(110, 0, 100))
  outline = rectangle(0, 0, 120, 100)
  check("holes", [Polygon { outline, holes }], 5, 5)
  check_turned("holes", [Polygon { outline, holes }], 0, 40, 90)
}

// One vertex, near the end of the ring, is pulled in to the center.
fn check_edges() {
  var outline = round(1_000_000, 1000)
  outline[999_999] = vec2(0.0, 0.0)
  spot = deepest.largest_circle([Polygon { outline }], 1, 100_000)
  if spot.ending != :within_tolerance or not (499.0 <= spot.clearance <= 500.0) {
    fail WrongAnswer { shape: "edges", spot: "{spot}" }
  }
}

fn check_lake() {
  check_turned("lake", [lake(1_000_000)], -90, 100.0 / F64(1).hypot(0.25), 36.87)
}

// Each call has to end up at the middle of a strip that's 100 by 10, at 36.87 degrees.
fn check_middle(name: Str, shape: [Polygon], middle: Point) {
  circle = deepest.largest_circle(shape, 0.1, 100_000, prefer_middle: true)
  box = deepest.largest_box(shape, 8, 1, 0.1, 100_000, prefer_middle: true)
  turned = deepest.largest_turned_box(shape, 3, 1, -90, 30, 0.1, 100_000, prefer_middle: true)
  for anchor in [circle.anchor, box.anchor, turned.anchor] {
    if (anchor - middle).length() > 1e-6 { fail WrongAnswer { shape: name, spot: "{anchor}" } }
  }
}

// The strip comes after many islands, far from the origin. Nearly all of its million vertices are
// at one end, where many holes are too.
fn check_middles() {
  origin = vec2(500000.1, 5400000.1)
  var outline = List.filled_by(1_000_000, i => origin + vec2(-6.0, 8.0) * (F64(i) / 1e6))
  outline.extend(parcel(origin).outline[1..].reversed())
  holes = List.filled_by(many, i => {
    square(origin.x + F64(i % 280) * 0.01, origin.y + F64(i / 280) * 0.01 + 4.0, 0.005)
  })

  var shape = List.filled_by(many, i => Polygon { outline: square(2.0 * F64(i), 0, 1) })
  shape.push(Polygon { outline, holes })
  check_middle("middles", shape, origin + vec2(37.0, 34.0))
}

fn main() {
  check_islands()
  check_holes()
  check_edges()
  check_lake()
  check_middles()
}
