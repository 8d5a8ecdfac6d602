// Times the built package on shapes that are large in awkward ways. Every check runs, and each one
// that fails is logged.

import deepest { Point, Polygon, Spot }
import random
import vectors { vec2 }
import ../tests/shapes { rectangle, round }

type Checks { failures: Size = 0 }

fn Checks.verify(edit self, is_right: Bool, complaint: Str) {
  if is_right { return }
  Log.line("{complaint}")
  @failures += 1
}

fn time_of(call: fn() fails deepest.Problem) -> Duration {
  start = Clock.monotonic()
  call()
  Clock.monotonic() - start
}

fn swapped(polygon: Polygon) -> Polygon {
  Polygon {
    outline: polygon.outline.map(point => vec2(point.y, point.x)),
    holes: polygon.holes.map(hole => hole.map(point => vec2(point.y, point.x))),
  }
}

// Neither way round may take more than three times as long as the other. The best of up to three
// tries counts, since the machine may be busy during one.
fn Checks.compare_ways(
  edit self,
  name: Str,
  polygon: Polygon,
  call: fn([Polygon]) fails deepest.Problem,
) {
  (given, other) = ([polygon], [swapped(polygon)])
  var first = 24h, second = 24h
  for _ in 0..3 {
    first = min(first, time_of(() => call(given)))
    second = min(second, time_of(() => call(other)))
    if first <= second * 3 and second <= first * 3 { return }
  }

  @verify(false, "{name} took {first.ms()} ms, and {second.ms()} ms with x and y swapped")
}

// Its teeth point up, and are 1 wide and 1 apart.
fn comb(teeth: Size, height: F64) -> List<Point> {
  var outline: List<Point> = [vec2(0.0, -1.0)]
  for tooth in 0..teeth {
    x = 2.0 * F64(tooth)
    outline.extend([vec2(x, height), vec2(x + 1.0, height), vec2(x + 1.0, 0.0), vec2(x + 2.0, 0.0)])
  }

  outline + [vec2(2.0 * F64(teeth), -1.0)]
}

fn Checks.check_comb(edit self) {
  upright = Polygon { outline: comb(5000, 100) }
  spot = deepest.largest_circle([upright], 0.01, 500_000)
  @verify(spot.clearance.is_near(0.62113, 5e-6) and spot.ending == :out_of_budget, "comb: {spot}")
  @compare_ways("the comb's circle", upright, shape => {
    _ = deepest.largest_circle(shape, 0.01, 500_000)
  })

  @compare_ways("the comb's turned box", upright, shape => {
    _ = deepest.largest_turned_box(shape, 8, 1, -90, 90, 0.1, 500_000)
  })
}

// The ways in which a polygon can have thousands of parts side by side.
type Row = teeth | teeth_and_a_hole | toothed_hole | slots | zigzag

fn any_row(kind: Row, edit rng: random.Rng) -> Polygon {
  (count, height) = (rng.between(2000, 4000), 30.0 + 100.0 * rng.float())
  frame = rectangle(-0.5, -1.5, 2.0 * F64(count) + 0.5, height + 0.5)
  match kind {
    :teeth => Polygon { outline: comb(count, height) }
    :teeth_and_a_hole => Polygon { outline: comb(count, height), holes: [[vec2(0.5, 0.5)]] }
    :toothed_hole => Polygon { outline: frame, holes: [comb(count, height)] }
    :slots => {
      var holes = List.filled_by(count, i => rectangle(2.0 * F64(i), 0, 2.0 * F64(i) + 1.0, height))
      rng.shuffle(edit holes)
      Polygon { outline: frame, holes }
    }
    :zigzag => {
      peaks = List.filled_by(2 * count + 1, i => vec2(F64(i), height * F64(i % 2)))
      Polygon { outline: peaks + [vec2(2.0 * F64(count), -1.0), vec2(0.0, -1.0)] }
    }
  }
}

// A circle has no direction, so the way that a shape lies shouldn't matter much to its cost.
fn Checks.check_rows(edit self) {
  var rng = random.new(1)
  for kind in Row.all {
    @compare_ways("a row of {kind}", any_row(kind, edit rng), shape => {
      _ = deepest.largest_circle(shape, 0, 100_000)
    })
  }
}

// Looks for a circle, which may take 5 s. `is_right` is given none if the shape is refused.
fn Checks.find_circle(
  edit self,
  name: Str,
  shape: [Polygon],
  budget: Int,
  is_right: fn(Spot?) -> Bool,
) {
  start = Clock.monotonic()
  spot: Spot? = deepest.largest_circle(shape, 0.01, budget) catch :no_interior { none }
  time = Clock.monotonic() - start
  @verify(time <= 5s, "{name} took {time.ms()} ms, at a budget of {budget}")
  answer: Text = if spot is some(found) { "{found}" } else { "no answer" }
  @verify(is_right(spot), "{name} got {answer}, at a budget of {budget}")
}

// A budget of 0 has to get an anchor inside, and a full one a clearance from `least` to `most`.
fn Checks.find_room(edit self, name: Str, polygon: Polygon, least: F64, most: F64) {
  @find_circle(name, [polygon], 0, spot => spot is some(found) and polygon.contains(found.anchor))
  @find_circle(name, [polygon], 1_000_000, spot => {
    spot is some(found) and found.ending == :within_tolerance and least <= found.clearance <= most
  })
}

// Discs around these cover the district, which is a square of 1,000.
fn transmitters() -> List<Point> {
  List.filled_by(10_000, i => vec2(754.878, 569.841).map(step => step * F64(i + 1) % 1000.0))
}

fn district(centers: [Point]) -> Polygon {
  Polygon { outline: rectangle(0, 0, 1000, 1000), holes: centers.map(at => round(32, 20, at)) }
}

fn Checks.check_covered_district(edit self) {
  given: List<Polygon> = [
    Polygon { outline: rectangle(2000, 0, 2100, 100) },
    district(transmitters()),
  ]
  for (shape, middle) in [(given, vec2(2050.0, 50.0)), (given.map(swapped), vec2(50.0, 2050.0))] {
    for budget in [0, 1_000_000] {
      @find_circle("the district", shape[1..], budget, spot => spot is none)
      @find_circle("the square and the district", shape, budget, spot => {
        spot is some(found)
          and found.anchor == middle
          and found.polygon == 0
          and 50.0 - 1e-9 <= found.clearance <= 50.0
      })
    }
  }
}

fn Checks.check_pocket(edit self) {
  centers = transmitters().filter(center => (center - vec2(300.0, 700.0)).length() > 20.0)
  @verify(centers.size == 10_000 - 14, "the pocket has {centers.size} discs around it")
  @find_room("the pocket", district(centers), 1.974, 1.985)
}

fn Checks.check_cape(edit self) {
  cape = round(200_000, 50, vec2(500.0, 1000.0))[..=100_000]
  var polygon = district(transmitters())
  polygon.outline = polygon.outline[..3] + cape + polygon.outline[3..]
  @find_room("the cape", polygon, 18.11, 18.121)
  @find_room("the swapped cape", swapped(polygon), 18.11, 18.121)
}

// The ways in which thousands of holes can cover the district's square.
type Cover = small_discs | large_discs | fine_discs | tiles | strips | fan

// A grid that reaches past the square, with each point moved by up to a third of a step.
fn rough_grid(steps: Size, edit rng: random.Rng) -> List<List<Point>> {
  List.filled_by(steps + 3, row => {
    List.filled_by(steps + 3, column => {
      at = vec2(F64(column - 1), F64(row - 1)) + vec2(rng.float(), rng.float()) / 3.0
      at * (1000.0 / F64(steps))
    })
  })
}

fn any_cover(kind: Cover, edit rng: random.Rng) -> List<List<Point>> {
  (center, turn) = (vec2(500.0, 500.0), round(360, 1)[rng.between(10, 80)])
  match kind {
    :small_discs => rough_grid(100, edit rng).flat_map(row => row.map(at => round(24, 10, at)))
    :large_discs => rough_grid(60, edit rng).flat_map(row => row.map(at => round(24, 150, at)))
    :fine_discs => rough_grid(15, edit rng).flat_map(row => row.map(at => round(1000, 70, at)))
    :tiles => {
      grid = rough_grid(200, edit rng)
      List.filled_by(202 * 202, i => {
        (row, column) = (i / 202, i % 202)
        ring: List<Point> = [
          grid[row][column],
          grid[row][column + 1],
          grid[row + 1][column + 1],
          grid[row + 1][column],
        ]
        ring
      })
    }
    :strips => List.filled_by(10_000, i => {
      (left, reach) = (0.15 * F64(i) - 750.0, 750.0 + 100.0 * rng.float())
      rectangle(left, -reach, left + 0.2, reach).map(corner => center + corner.rotate(turn))
    })
    :fan => {
      rim = round(10_000, 750, center)
      hub = center + turn * 100.0
      List.filled_by(rim.size, i => rim[i..=i] + [rim[(i + 1) % rim.size], hub])
    }
  }
}

// Each cover has to be refused, and has to get an anchor once the holes over one point are gone.
fn Checks.check_covers(edit self) {
  var rng = random.new(1)
  for kind in Cover.all {
    var polygon = Polygon { outline: rectangle(0, 0, 1000, 1000), holes: any_cover(kind, edit rng) }
    @find_circle("a cover of {kind}", [polygon], 0, spot => spot is none)

    bare = vec2(rng.float(), rng.float()) * 200.0
    polygon.holes.retain(hole => not Polygon { outline: hole }.contains(bare))
    @find_circle("a pocket among {kind}", [polygon], 0, spot => {
      spot is some(found) and polygon.contains(found.anchor)
    })
  }
}

fn main() -> u8 {
  var checks = Checks {}
  checks.check_comb()
  checks.check_rows()
  checks.check_cape()
  checks.check_pocket()
  checks.check_covered_district()
  checks.check_covers()
  if checks.failures == 0 { 0 } else { 1 }
}
