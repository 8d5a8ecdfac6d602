import random
import ../tests/exact
import ../tests/samples
import ../tests/shapes { rectangle }

test "a box's width lies along its angle" {
  post = Edge { start: vec2(3.0, 3.0), end: vec2(3.0, 3.0) }
  (angle, share) = each((45.0, 1.0), (-45.0, 4.0))
  distance = TurnedBox.new(vec2(1.0, 0.25), angle).distance_to_edge(vec2(0.0, 0.0), post)
  expect distance.is_near(F64(18).sqrt() * share, 1e-13)
}

// A ceiling adds up a few distances, so one of them may only use part of the allowance.
test "a turned distance is within half of the rounding error of the exact one" (seed: u32) {
  var rng = random.new(seed)
  span = each(1.0, 1e-145, 1e-160, 1e90)
  shift = span * [0.0, 9.0, 1e9][rng.below(3)]
  angle = samples.any_angle(edit rng)
  turn = exact.Turn.by(angle)
  for sides in [vec2(1.0, 1.0), vec2(1.0, 0.3), vec2(1e-6, 1.0)] {
    points = List.filled_by(3, _ => vec2(rng.float(), rng.float()) * span + vec2(shift, shift))
    (start, center) = (points[0], points[2])
    end = start + (points[1] - start) * [1.0, 1.0, 1e-12, 1e-170, 0.0][rng.below(5)]
    distance = TurnedBox.new(sides, angle).distance_to_edge(center, Edge { start, end })
    error = rounding_error(sides, Rect.around(points)) / 2.0
    expect distance <= error or turn.clears(center, sides * (distance - error) * 2.0, start, end)
    expect not turn.clears(center, sides * (distance + error) * 2.0, start, end)
  }
}

test "a rectangle is as far as its nearest side, and an empty one is out of reach" (seed: u32) {
  var rng = random.new(seed)
  box = TurnedBox.new(samples.any_sides(edit rng), samples.any_angle(edit rng))
  rect = Rect.around(List.filled_by(2, _ => samples.grid_point(edit rng)))
  point = samples.grid_point(edit rng)
  var nearest = if rect.touches(Rect { low: point, high: point }) { 0.0 } else { F64.infinity() }
  for (start, end) in exact.sides(rectangle(rect.low.x, rect.low.y, rect.high.x, rect.high.y)) {
    nearest = min(nearest, box.distance_to_edge(point, Edge { start, end }))
  }

  expect box.distance_to_rect(point, rect).is_near(nearest, 1e-12)
  expect box.distance_to_rect(point, Rect.empty()) == F64.infinity()
}

test "a sweep's distance is the greatest at any of its angles" (seed: u32) {
  var rng = random.new(seed)
  (sides, angles) = (samples.any_sides(edit rng), samples.any_angles(edit rng))
  points = List.filled_by(3, _ => samples.grid_point(edit rng))
  edge = Edge { start: points[0], end: each(points[0], points[1]) }
  step = (angles.greatest - angles.least) / 2000.0
  var sampled = 0.0
  for i in 0..=2000 {
    box = TurnedBox.new(sides, angles.least + step * F64(i))
    sampled = max(sampled, box.distance_to_edge(points[2], edge))
  }

  // Between two samples, no point of the edge moves farther than this round the box.
  missed = step.to_radians() * Rect.around(points).size().length() / min(sides.x, sides.y)
  error = rounding_error(sides, Rect.around(points)) / 2.0
  distance = Sweep.new(sides, angles).distance_to_edge(points[2], edge)
  expect sampled - error <= distance <= sampled + missed + error
}

test "a sweep finds the one angle at which a box lies close along a long edge" (seed: u32) {
  var rng = random.new(seed)
  (angle, room) = (170.0 * rng.float() - 85.0, each(1e-4, 1e-8, 1e-11))
  box = TurnedBox.new(vec2(1.0, 0.125), angle)
  edge = Edge { start: -box.direction, end: box.direction * (1.0 + rng.float()) }
  margin = each(1e-12, 1e-9, 1e-6)
  angles = each(
    Angles { least: angle - margin, greatest: angle + 1.0 },
    Angles { least: angle - 1.0, greatest: angle + margin },
  )
  point = box.direction.perpendicular() * room
  distance = Sweep.new(box.sides, angles).distance_to_edge(point, edge)
  expect distance.is_near(8.0 * room, rounding_error(box.sides, edge.bounds()) / 2.0)
}

test "the limits at a sweep's ends bound the distance at each angle between" (seed: u32) {
  var rng = random.new(seed)
  for _ in 0..50 {
    (sides, whole) = (samples.any_sides(edit rng), samples.any_angles(edit rng))
    angles = if rng.chance(0.5) { whole } else { whole.quarters()[rng.below(4)] }
    points = List.filled_by(3, _ => samples.grid_point(edit rng))
    edge = Edge { start: points[0], end: points[0].mix(points[1], [0.0, 0.05, 1.0][rng.below(3)]) }
    (first, last) = Sweep.new(sides, angles).limits_at_ends(points[2], edge)

    // The weight is how far along the span's chord the angle's direction crosses it.
    angle = samples.angle_in(angles, edit rng)
    gone = (angle - angles.least).to_radians().sin()
    left = (angles.greatest - angle).to_radians().sin()
    weight = if gone > 0.0 { gone / (gone + left) } else { 0.0 }
    limit = first + (last - first) * weight + rounding_error(sides, Rect.around(points)) / 2.0
    expect TurnedBox.new(sides, angle).distance_to_edge(points[2], edge) <= limit
  }
}
