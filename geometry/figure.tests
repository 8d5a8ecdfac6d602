import random
import ../tests/exact

fn edge(x0: F64, y0: F64, x1: F64, y1: F64) -> Edge {
  Edge { start: vec2(x0, y0), end: vec2(x1, y1) }
}

fn from_origin(figure: Figure, to: Edge) -> F64 { figure.distance_to_edge(vec2(0.0, 0.0), to) }

test "a circle grows until it meets an edge's middle or its nearer end" {
  expect from_origin(:circle, edge(-1, 2, 5, 2)) == 2.0
  expect from_origin(:circle, each(edge(3, 4, 9, 4), edge(9, 4, 3, 4), edge(3, 4, 3, 4))) == 5.0
}

test "a box grows until a side or a corner of it meets an edge" {
  wide = Figure.box(vec2(1.0, 0.5))
  expect from_origin(wide, edge(-1, 2, 5, 2)) == 4.0
  expect from_origin(wide, edge(3, -9, 3, 9)) == 3.0
  expect from_origin(wide, edge(0, 3, 3, 0)) == 2.0
  expect from_origin(wide, edge(3, 4, 3, 4)) == 8.0
}

fn clears(figure: Figure, size: F64, center: Point, side: Edge) -> Bool {
  extent = figure.extent(size)
  match figure {
    :circle => exact.circle_clears(center, size, side.start, side.end)
    :box(_) => exact.box_clears(center, extent.x, extent.y, side.start, side.end)
  }
}

// A ceiling adds up a few distances, so one of them may only use part of the allowance.
test "a distance is within half of the rounding error of the exact one" (seed: u32) {
  var rng = random.new(seed)
  span = each(1.0, 1e-145, 1e-160, 1e90)
  shift = span * each(0.0, 9.0, 1e9)
  for figure in [Figure.circle, :box(vec2(1.0, 0.3)), :box(vec2(1e-6, 1.0))] {
    points = List.filled_by(3, _ => vec2(rng.float(), rng.float()) * span + vec2(shift, shift))
    shortening = rng.choice([1.0, 1e-12, 1e-170, 0.0]) else panic("there are choices")
    side = Edge { start: points[0], end: points[0] + (points[1] - points[0]) * shortening }
    distance = figure.distance_to_edge(points[2], side)
    error = figure.rounding_error(Rect.around(points)) / 2.0
    expect distance <= error or clears(figure, distance - error, points[2], side)
    expect not clears(figure, distance + error, points[2], side)
  }
}

test "the rounding error is a share of the area's size, plus a floor that it never falls below" {
  size = F64(1).ldexp(each(-500, -450, -449, 0, 300))
  error =
    Figure.box(vec2(1.0, 1.0)).rounding_error(Rect { low: vec2(0.0, 0.0), high: vec2(size, size) })
  expect 3e-15 * size + 1.9e-150 <= error <= 4e-15 * size + 2.1e-150
}

test "a length is the same in all four directions" {
  offset = vec2(each(3.0, -3.0), each(4.0, -4.0))
  expect Figure.circle.length_of(offset) == 5.0
  expect Figure.box(vec2(1.0, 0.5)).length_of(offset) == 8.0
  expect Figure.box(vec2(0.5, 1.0)).length_of(offset) == 6.0
}
