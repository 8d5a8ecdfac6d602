import vectors { vec2 }
import ../geometry/angles { level }
import ../geometry/plane { Point }
import ../geometry/polygon { Polygon }
import ../tests/shapes { rectangle, ring }

// The largest circle in this triangle has its center at (1, 1), and a radius of 1.
fn triangle() -> List<Region> {
  polygon = Polygon { outline: ring([(0, 0), (4, 0), (0, 3)]) }
  [Region.of([polygon], 0, :circle, level) else panic("a triangle has an inside")]
}

test "it closes in on a triangle's incircle" {
  outcome = run(triangle(), level, 1e-9, 10_000)
  expect outcome.ending == :within_tolerance and outcome.gap <= 1e-9
  expect outcome.best.clearance <= 1.0 <= outcome.best.clearance + outcome.gap
  expect outcome.best.anchor.x.is_near(1, 1e-8) and outcome.best.anchor.y.is_near(1, 1e-8)
}

test "it spends a small budget four squares at a time, and no more" {
  budget = each(0..10)
  outcome = run(triangle(), level, 0, budget)
  expect outcome.ending == :out_of_budget and outcome.squares_examined == budget / 4 * 4
}

test "a tolerance of 0 ends when the gap is down to rounding" {
  outcome = run(triangle(), level, 0, Int.max_value())
  expect outcome.ending == :out_of_precision and outcome.gap < 1e-13
}

test "a rectangle needs no squares" {
  polygon = Polygon { outline: rectangle(0, 0, 1000, 1) }
  outcome =
    run([Region.of([polygon], 0, :circle, level) else panic("it has an inside")], level, 1e-9, 0)
  expect outcome.ending == :within_tolerance and outcome.best.anchor.x == 500.0
}

fn turn_in(outline: List<Point>, ratio: F64, tolerance: F64, budget: Int) -> Outcome {
  range = Angles { least: -90, greatest: 90 }
  region = Region.of([Polygon { outline }], 0, :box(vec2(1.0, 1.0 / ratio)), range)
  run([region else panic("it has an inside")], range, tolerance, budget)
}

test "a long box takes a square's diagonal, but only once it beats any level one" {
  for budget in 0..400 by 8 {
    best = turn_in(rectangle(0, 0, 10, 10), 8, 0, budget).best
    expect best.angle == 0.0 or best.clearance > 5.0
  }

  expect turn_in(rectangle(0, 0, 10, 10), 8, 1e-6, 100_000).best.angle.abs().is_near(45, 0.001)
}

test "a quarter turn that only ties leaves the box level, however fine the tolerance" {
  outcome = turn_in(ring([(0, 0), (4, 0), (0, 3)]), 1, each(0.1, 1e-9, 0.0), 100_000)
  expect outcome.best.angle == 0.0 and outcome.ending != :out_of_budget
}
