import random
import ../tests/exact
import ../tests/samples

test "a box's width lies along its angle" {
  post = Edge { start: vec2(3.0, 3.0), end: vec2(3.0, 3.0) }
  (angle, share) = each((45.0, 1.0), (-45.0, 4.0))
  distance = TurnedBox.new(vec2(1.0, 0.25), angle).distance_to_edge(vec2(0.0, 0.0), post)
  expect distance.is_near(F64(18).sqrt() * share, 1e-13)
}

// A ceiling adds up a few distances, so one of them may only use part of the allowance.
test "a turned distance is within half of the rounding error of the exact one" (seed: u32) {
  var rng = random.new(seed)
  span = each(1.0, 1e-145, 1e-160, 1e90)
  shift = span * [0.0, 9.0, 1e9][rng.below(3)]
  angle = samples.any_angle(edit rng)
  turn = exact.Turn.by(angle)
  for sides in [vec2(1.0, 1.0), vec2(1.0, 0.3), vec2(1e-6, 1.0)] {
    points = List.filled_by(3, _ => vec2(rng.float(), rng.float()) * span + vec2(shift, shift))
    (start, center) = (points[0], points[2])
    end = start + (points[1] - start) * [1.0, 1.0, 1e-12, 1e-170, 0.0][rng.below(5)]
    distance = TurnedBox.new(sides, angle).distance_to_edge(center, Edge { start, end })
    error = rounding_error(sides, Rect.around(points)) / 2.0
    expect distance <= error or turn.clears(center, sides * (distance - error) * 2.0, start, end)
    expect not turn.clears(center, sides * (distance + error) * 2.0, start, end)
  }
}

test "a rectangle is as far as its nearest side, and an empty one is out of reach" (seed: u32) {
  var rng = random.new(seed)
  box = TurnedBox.new(samples.any_sides(edit rng), samples.any_angle(edit rng))
  rect = Rect.around(List.filled_by(2, _ => samples.grid_point(edit rng)))
  point = samples.grid_point(edit rng)
  var nearest = if rect.touches(Rect { low: point, high: point }) { 0.0 } else { F64.infinity() }
  for (start, end) in exact.sides(
    samples.rectangle(rect.low.x, rect.low.y, rect.high.x, rect.high.y)
  ) {
    nearest = min(nearest, box.distance_to_edge(point, Edge { start, end }))
  }

  expect box.distance_to_rect(point, rect).is_near(nearest, 1e-12)
  expect box.distance_to_rect(point, Rect.empty()) == F64.infinity()
}
