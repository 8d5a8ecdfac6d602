import random
import vectors { vec2 }
import ../tests/exact
import ../tests/samples
import ../tests/shapes { rectangle, ring }

test "the inside leaves out the edges and the holes" {
  frame = Polygon { outline: rectangle(0, 0, 9, 9), holes: [rectangle(3, 3, 6, 6)] }
  expect frame.contains(vec2(1.0, 3.0))
  for point in ring([(0, 0), (0, 4), (4, 9), (3, 4), (6, 6), (4, 4), (-1, 3), (10, 3)]) {
    expect not frame.contains(point)
  }
}

test "a point that isn't a pair of finite numbers isn't inside" {
  triangle = Polygon { outline: ring([(0, 0), (4, 0), (0, 3)]) }
  bad = each(F64.nan(), F64.infinity(), -F64.infinity())
  expect not triangle.contains(vec2(bad, 1.0)) and not triangle.contains(vec2(1.0, bad))
}

test "a point in two holes, or in a hole that sticks out, isn't inside" {
  holes: List<List<Point>> = [rectangle(1, 1, 5, 5), rectangle(3, 3, 12, 6)]
  polygon = Polygon { outline: rectangle(0, 0, 9, 9), holes }
  expect not polygon.contains(vec2(4.0, 4.0)) and not polygon.contains(vec2(11.0, 4.0))
}

test "a point that's one F64 away from a long edge is on the right side of it" {
  below_diagonal = Polygon { outline: ring([(-12, -12), (24, -12), (24, 24)]) }
  x = 0.5 + F64(each(0..8)) * F64.epsilon() / 2.0
  y = 0.5 + F64(each(0..8)) * F64.epsilon() / 2.0
  expect below_diagonal.contains(vec2(x, y)) == (y < x)
}

test "a point that's just outside isn't taken for inside when its products underflow" {
  speck = Polygon {
    outline: ring([(6.0000000000000005e-155, 2e-155), (2e-155, 5e-155), (9e-155, 9e-155)]),
  }

  point = vec2(3.3333333333333332e-155, 4e-155)
  expect not exact.is_strictly_inside(speck, point) and not speck.contains(point)
}

// Scaling by 0.1 rounds, which leaves points just off the edges that they were on.
test "contains agrees with exact arithmetic" (seed: u32) {
  var rng = random.new(seed)
  scale = rng.choice([1.0, 0.1, 1e-100, 1e99]) else panic("there are scales")
  polygon = samples.moved(samples.tangle(edit rng), scale, 0)
  for _ in 0..30 {
    point = samples.grid_point(edit rng) * scale
    expect polygon.contains(point) == exact.is_strictly_inside(polygon, point)
  }
}
