// The bounds on what a square could hold when the box may turn.

part of region

// The box is measured at the middle angle, and the edges that it meets there bound the whole span.
fn Region.examine_turned(self, square: Rect, angles: Angles, to_beat: F64) -> Finding {
  (center, angle) = (square.center(), angles.middle())
  box = TurnedBox.new(@sides(), angle)
  is_inside = @tree.contains(center)
  limit = if is_inside { F64.infinity() } else { @ceiling_from_outside(square) }
  if limit <= to_beat { return Finding { ceiling: limit, candidate: none } }

  nearest = @tree.nearest(center, box)
  central: Candidate? = if is_inside { @candidate(center, angle, nearest.distance) } else { none }
  ridge = @ridge_across(square, box, nearest.edge)
  candidate =
    @candidate_above(max(to_beat, central?.clearance else 0.0), ridge, box, angle) else central

  at_middle = min(limit, ridge.ceiling)
  if angles.is_fixed() { return Finding { ceiling: at_middle, candidate } }

  sweep = Sweep.new(@sides(), angles)
  to_near = arrays.map(square.corners(), corner => sweep.distance_to_edge(corner, nearest.edge))
  to_opposite =
    arrays.map(square.corners(), corner => sweep.distance_to_edge(corner, ridge.opposite))
  ceiling = min(limit, @ceiling_between(to_near, to_opposite))

  // Part of the ceiling's lead comes from the span, and the rest from the square's size.
  best = max(to_beat, candidate?.clearance else 0.0)
  cut: Cut = if ceiling - at_middle > at_middle - best { :angles } else { :bounds }
  Finding { ceiling, candidate, cut }
}

// At any angle, a box holds the circle that's as wide as its shorter side. If a square's center is
// outside the polygon, only what's left of the square beyond the nearest edge has room for one.
fn Region.ceiling_from_outside(self, square: Rect) -> F64 {
  center = square.center()
  reach = (square.high - center).max(center - square.low).length()
  radius = reach - @tree.nearest(center, Figure.circle).distance
  radius / min(@sides().x, @sides().y) + @rounding_error
}

// The polygon's bounds have to hold the box's shorter side, and its diagonal.
fn Region.ceiling_at_any_angle(self) -> F64 {
  (room, sides) = (@tree.outline_bounds.size() / 2.0, @sides())
  min(min(room.x, room.y) / min(sides.x, sides.y), room.length() / sides.length()) + @rounding_error
}

// A gap may be shared between the home angle's squares and the others, and a square's lead between
// its bounds and its angles. So this is four times what rounding can hide from one kind of cut.
fn Region.turned_resolution(self, magnitude: Point) -> F64 {
  length = magnitude.length() / min(@sides().x, @sides().y)
  4.0 * (4.0 * @rounding_error + 2.0 * F64.epsilon() * length)
}

fn Region.sides(self) -> Point { @figure.extent(0.5) }
