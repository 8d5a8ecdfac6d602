// Times the built package on shapes that are large in awkward ways. Every check runs, and each one
// that fails is logged.

import deepest { Point, Polygon }
import random
import vectors { vec2 }

type Checks { failures: Size = 0 }

fn Checks.verify(edit self, is_right: Bool, complaint: Str) {
  if is_right { return }
  Log.line("{complaint}")
  @failures += 1
}

fn time_of(call: fn() fails deepest.Problem) -> Duration {
  start = Clock.monotonic()
  call()
  Clock.monotonic() - start
}

fn swapped(polygon: Polygon) -> Polygon {
  Polygon {
    outline: polygon.outline.map(point => vec2(point.y, point.x)),
    holes: polygon.holes.map(hole => hole.map(point => vec2(point.y, point.x))),
  }
}

// Neither way round may take more than three times as long as the other. The best of up to three
// tries counts, since the machine may be busy during one.
fn Checks.compare_ways(
  edit self,
  name: Str,
  polygon: Polygon,
  call: fn([Polygon]) fails deepest.Problem,
) {
  (given, other) = ([polygon], [swapped(polygon)])
  var first = 24h, second = 24h
  for _ in 0..3 {
    first = min(first, time_of(() => call(given)))
    second = min(second, time_of(() => call(other)))
    if first <= second * 3 and second <= first * 3 { return }
  }

  @verify(false, "{name} took {first.ms()} ms, and {second.ms()} ms with x and y swapped")
}

fn rectangle(left: F64, bottom: F64, right: F64, top: F64) -> List<Point> {
  [vec2(left, bottom), vec2(right, bottom), vec2(right, top), vec2(left, top)]
}

// Its teeth point up, and are 1 wide and 1 apart.
fn comb(teeth: Size, height: F64) -> List<Point> {
  var outline: List<Point> = [vec2(0.0, -1.0)]
  for tooth in 0..teeth {
    x = 2.0 * F64(tooth)
    outline.extend([vec2(x, height), vec2(x + 1.0, height), vec2(x + 1.0, 0.0), vec2(x + 2.0, 0.0)])
  }

  outline + [vec2(2.0 * F64(teeth), -1.0)]
}

fn Checks.check_comb(edit self) {
  upright = Polygon { outline: comb(5000, 100) }
  spot = deepest.largest_circle([upright], 0.01, 500_000)
  @verify(spot.clearance.is_near(0.62113, 5e-6) and spot.ending == :out_of_budget, "comb: {spot}")
  @compare_ways("the comb's circle", upright, shape => {
    _ = deepest.largest_circle(shape, 0.01, 500_000)
  })

  @compare_ways("the comb's turned box", upright, shape => {
    _ = deepest.largest_turned_box(shape, 8, 1, -90, 90, 0.1, 500_000)
  })
}

// The ways in which a polygon can have thousands of parts side by side.
type Row = teeth | teeth_and_a_hole | toothed_hole | slots | zigzag

fn any_row(kind: Row, edit rng: random.Rng) -> Polygon {
  (count, height) = (rng.between(2000, 4000), 30.0 + 100.0 * rng.float())
  frame = rectangle(-0.5, -1.5, 2.0 * F64(count) + 0.5, height + 0.5)
  match kind {
    :teeth => Polygon { outline: comb(count, height) }
    :teeth_and_a_hole => Polygon { outline: comb(count, height), holes: [[vec2(0.5, 0.5)]] }
    :toothed_hole => Polygon { outline: frame, holes: [comb(count, height)] }
    :slots => {
      var holes = List.filled_by(count, i => rectangle(2.0 * F64(i), 0, 2.0 * F64(i) + 1.0, height))
      rng.shuffle(edit holes)
      Polygon { outline: frame, holes }
    }
    :zigzag => {
      peaks = List.filled_by(2 * count + 1, i => vec2(F64(i), height * F64(i % 2)))
      Polygon { outline: peaks + [vec2(2.0 * F64(count), -1.0), vec2(0.0, -1.0)] }
    }
  }
}

// A circle has no direction, so the way that a shape lies shouldn't matter much to its cost.
fn Checks.check_rows(edit self) {
  var rng = random.new(1)
  for kind in Row.all {
    @compare_ways("a row of {kind}", any_row(kind, edit rng), shape => {
      _ = deepest.largest_circle(shape, 0, 100_000)
    })
  }
}

fn main() -> u8 {
  var checks = Checks {}
  checks.check_comb()
  checks.check_rows()
  if checks.failures == 0 { 0 } else { 1 }
}
