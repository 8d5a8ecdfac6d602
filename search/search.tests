import ../geometry/polygon { Polygon }
import ../tests/samples { rectangle, ring }

// The largest circle in this triangle has its center at (1, 1), and a radius of 1.
fn triangle() -> List<Region> {
  polygon = Polygon { outline: ring([(0, 0), (4, 0), (0, 3)]) }
  [Region.of([polygon], 0, :circle) else panic("a triangle has an inside")]
}

test "it closes in on a triangle's incircle" {
  outcome = run(triangle(), 1e-9, 10_000)
  expect outcome.ending == :within_tolerance and outcome.gap <= 1e-9
  expect outcome.best.clearance <= 1.0 <= outcome.best.clearance + outcome.gap
  expect outcome.best.anchor.x.is_near(1, 1e-8) and outcome.best.anchor.y.is_near(1, 1e-8)
}

test "it spends a small budget four squares at a time, and no more" {
  budget = each(0..10)
  outcome = run(triangle(), 0, budget)
  expect outcome.ending == :out_of_budget and outcome.squares_examined == budget / 4 * 4
}

test "a tolerance of 0 ends when the gap is down to rounding" {
  outcome = run(triangle(), 0, Int.max_value())
  expect outcome.ending == :out_of_precision and outcome.gap < 1e-13
}

test "a rectangle needs no squares" {
  polygon = Polygon { outline: rectangle(0, 0, 1000, 1) }
  outcome = run([Region.of([polygon], 0, :circle) else panic("it has an inside")], 1e-9, 0)
  expect outcome.ending == :within_tolerance and outcome.best.anchor.x == 500.0
}
