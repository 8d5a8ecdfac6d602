// Times the package on large and awkward shapes.

import deepest { Point, Polygon, Spot }
import random
import vectors { vec2 }
import ../tests/shapes { polar, rectangle, rough_parcel, round }

const budget = 2_000_000

// It has bays and capes at every scale.
fn coast(vertices: Size) -> List<Point> {
  polar(vertices, angle => {
    var radius = 1000.0
    for octave in 1..17 {
      radius += 300.0 * 0.6.powi(octave) * (angle * F64((1 << octave) + 1) + F64(octave)).sin()
    }

    radius
  })
}

// Small triangles of various sizes, one in each cell of a grid, in no order.
fn scattered(per_side: Size) -> List<List<Point>> {
  var rng = random.new(1)
  var rings = List.filled_by(per_side * per_side, i => {
    corner = vec2(F64(i % per_side), F64(i / per_side))
    ring: List<Point> = [
      vec2(0.1, 0.1),
      vec2(0.5 + 0.4 * rng.float(), 0.2),
      vec2(0.3, 0.5 + 0.4 * rng.float()),
    ]
    ring.map(point => point + corner)
  })

  rng.shuffle(edit rings)
  rings
}

fn report(name: Str, find: fn() -> Spot fails deepest.Problem) {
  start = Clock.monotonic()
  spot = find() catch problem {
    Console.print("{name.pad_end(34)} {(Clock.monotonic() - start).ms()} ms, refused: {problem}")
    return
  }

  print_row(name, start, spot.squares_examined, "{spot.clearance.to_fixed(6)} {spot.ending}")
}

fn print_row(name: Str, start: MonotonicTime, squares: Int, outcome: Str) {
  time = "{(Clock.monotonic() - start).ms()}".pad_start(6)
  Console.print(
    "{name.pad_end(34)}{time} ms{squares.with_commas().pad_start(10)} squares  {outcome}"
  )
}

// Labels each shape in turn, with an 8:1 box that may lie at any angle.
fn measure_turned(name: Str, shapes: [List<Polygon>], tolerance: F64) {
  start = Clock.monotonic()
  var squares = 0, gap = 0.0
  for shape in shapes {
    spot = deepest.largest_turned_box(shape, 8, 1, -90, 90, tolerance, budget)
    squares += spot.squares_examined
    gap = max(gap, spot.gap)
  }

  print_row("{name}, turned", start, squares, "gap {gap.to_fixed(6)}, tolerance {tolerance}")
}

fn parcels(count: Size) -> List<List<Polygon>> {
  var rng = random.new(1)
  List.filled_by(count, _ => [rough_parcel(1, edit rng)])
}

fn measure(name: Str, shape: [Polygon]) {
  report("{name}, circle", () => deepest.largest_circle(shape, 1e-4, budget))
  report("{name}, box", () => deepest.largest_box(shape, 5, 1, 1e-4, budget))
}

fn main() {
  measure("coast of 1M edges", [Polygon { outline: coast(1_000_000) }])
  measure("disc of 1M edges", [Polygon { outline: round(1_000_000, 1000) }])
  measure("ring of 20k edges", [
    Polygon { outline: round(10_000, 1000), holes: [round(10_000, 800)] },
  ])
  measure("slanted strip", [
    Polygon { outline: [vec2(0.0, 0.0), vec2(900.0, 700.0), vec2(893.0, 709.0), vec2(-7.0, 9.0)] },
  ])

  field = rectangle(0, 0, 300, 300)
  measure("90k holes", [Polygon { outline: field, holes: scattered(300) }])
  measure("90k islands", scattered(300).map(outline => Polygon { outline }))

  shore = [Polygon { outline: coast(1_000_000) }]
  report(
    "coast of 1M edges, middle",
    () => deepest.largest_circle(shore, 1e-4, budget, prefer_middle: true),
  )

  // Showing that there's no inside takes a cut along every edge.
  measure("filled coast of 100k edges", [
    Polygon { outline: coast(50_000), holes: [coast(50_000)] },
  ])

  for tolerance in [0.1, 1e-4] { measure_turned("1,000 parcels", parcels(1000), tolerance) }
  measure_turned("coast of 200 edges", [[Polygon { outline: coast(200) }]], 0.1)
  measure_turned("coast of 1M edges", [[Polygon { outline: coast(1_000_000) }]], 0.1)
  measure_turned("disc of 1M edges", [[Polygon { outline: round(1_000_000, 1000) }]], 0.1)
  measure_turned(
    "ring of 1,000 edges",
    [[Polygon { outline: round(500, 100), holes: [round(500, 80)] }]],
    0.1,
  )
  measure_turned("90k holes", [[Polygon { outline: field, holes: scattered(300) }]], 0.1)
  measure_turned("90k islands", [scattered(300).map(outline => Polygon { outline })], 0.01)
}
