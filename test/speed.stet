// Times the built package on shapes that are large in awkward ways. Every check runs, and each one
// that fails is logged.

import deepest { Point, Polygon }
import vectors { vec2 }

type Checks { failures: Size = 0 }

fn Checks.verify(edit self, is_right: Bool, complaint: Str) {
  if is_right { return }
  Log.line("{complaint}")
  @failures += 1
}

fn time_of(call: fn() fails deepest.Problem) -> Duration {
  start = Clock.monotonic()
  call()
  Clock.monotonic() - start
}

fn swapped(polygon: Polygon) -> Polygon {
  Polygon {
    outline: polygon.outline.map(point => vec2(point.y, point.x)),
    holes: polygon.holes.map(hole => hole.map(point => vec2(point.y, point.x))),
  }
}

// Neither way round may take more than three times as long as the other. The best of up to three
// tries counts, since the machine may be busy during one.
fn Checks.compare_ways(
  edit self,
  name: Str,
  polygon: Polygon,
  call: fn([Polygon]) fails deepest.Problem,
) {
  (given, other) = ([polygon], [swapped(polygon)])
  var first = 24h, second = 24h
  for _ in 0..3 {
    first = min(first, time_of(() => call(given)))
    second = min(second, time_of(() => call(other)))
    if first <= second * 3 and second <= first * 3 { return }
  }

  @verify(false, "{name} took {first.ms()} ms, and {second.ms()} ms with x and y swapped")
}

// Its teeth point up, and are 1 wide and 1 apart.
fn comb(teeth: Size, height: F64) -> List<Point> {
  var outline: List<Point> = [vec2(0.0, -1.0)]
  for tooth in 0..teeth {
    x = 2.0 * F64(tooth)
    outline.extend([vec2(x, height), vec2(x + 1.0, height), vec2(x + 1.0, 0.0), vec2(x + 2.0, 0.0)])
  }

  outline + [vec2(2.0 * F64(teeth), -1.0)]
}

fn Checks.comb(edit self) {
  upright = Polygon { outline: comb(5000, 100) }
  spot = deepest.largest_circle([upright], 0.01, 500_000)
  @verify(spot.clearance.is_near(0.62113, 5e-6) and spot.ending == :out_of_budget, "comb: {spot}")
  @compare_ways("the comb's circle", upright, shape => {
    _ = deepest.largest_circle(shape, 0.01, 500_000)
  })

  @compare_ways("the comb's turned box", upright, shape => {
    _ = deepest.largest_turned_box(shape, 8, 1, -90, 90, 0.1, 500_000)
  })
}

fn main() -> u8 {
  var checks = Checks {}
  checks.comb()
  if checks.failures == 0 { 0 } else { 1 }
}
