// The bounds on what a square could hold when the box may turn.

part of region

// No stretching suits a box at every angle, so it gets true squares, as a circle does.
fn turning_limits(tree: EdgeTree, figure: Figure) -> Limits {
  claim if figure.is_sound() { result.allow_for_spacing() }

  (cover, sides) = (Figure.circle.square_over(tree.outline_bounds), figure.sides())
  rounding_error: Allowance = turned.rounding_error(sides, cover.union(tree.bounds()))
  ceiling = room_at_any_angle(tree, sides) + rounding_error

  // A gap may be shared between the home angle's squares and the others, and a square's lead
  // between its bounds and its angles. So this is four times what rounding can hide from one kind
  // of cut.
  (farthest, shorter_side) = (cover.farthest().max_abs_component(), min(sides.x, sides.y))
  spacing = F64.epsilon() * farthest / shorter_side
  proof outweighs_turned_spacing(farthest, shorter_side, rounding_error)
  Limits { cover, ceiling, rounding_error, resolution: 16.0 * rounding_error + 11.0 * spacing }
}

proof fn outweighs_turned_spacing(coordinate: F64, side: F64, error: Allowance) {
  spec spacing = F64.epsilon() * coordinate
  claim if 1e-20 <= coordinate <= 1e25 and 1e-100 <= side <= 1.0 {
    16.0 * error + 11.0 * (spacing / side) >= spacing
  }
}

// The outline's bounds have to hold the box's shorter side, and a circle round it the diagonal.
// That settles a round pond at once, where every angle ties.
fn room_at_any_angle(tree: EdgeTree, sides: Point) -> F64 {
  bounds = tree.outline_bounds
  var radius = 0.0
  tree.each_near(bounds, (ring, edge) => {
    if ring == outline_ring {
      radius = max(radius, (edge.start - bounds.center()).length())
    }
  })

  room = bounds.size() / 2.0
  min(min(room.x, room.y) / min(sides.x, sides.y), radius / sides.length())
}

// The box is measured at the middle angle, and the edges that it meets there bound the whole span.
fn Region.examine_turned(self, square: Rect, angles: Angles, to_beat: F64) -> Finding {
  claim if result.candidate is some(found) {
    angles.holds(found.angle)
      and @agrees_with_tree(found, TurnedBox.new(@figure.sides(), found.angle))
  }

  (center, angle) = (square.center(), angles.middle())
  box = TurnedBox.new(@figure.sides(), angle)
  is_inside = @tree.contains(center)
  limit = if is_inside { F64.infinity() } else { @ceiling_from_outside(square) }
  if limit <= to_beat { return Finding { ceiling: limit, candidate: none } }

  nearest = @tree.nearest(center, box)
  central: Candidate? = if is_inside { @candidate(center, angle, nearest.distance) } else { none }
  ridge = @ridge_across(square, box, nearest)
  candidate = @try_crest(max(to_beat, central?.clearance else 0.0), ridge, box, angle) else central

  at_middle = min(limit, ridge.ceiling)
  var ceiling = at_middle
  if not angles.is_fixed() {
    ceiling = min(limit, @swept_ceiling(square, angles, nearest.edge, ridge.opposite))
  }

  best = max(to_beat, candidate?.clearance else 0.0)
  if is_inside and @overhang(square, angles, box, nearest, best, ceiling) is some(finding) {
    return Finding { ..finding, candidate }
  }

  // Part of the ceiling's lead comes from the span, and the rest from the square's size.
  cut: Cut = if ceiling - at_middle > max(at_middle - best, 0.0) { :angles } else { :bounds }
  Finding { ceiling, candidate, cut }
}

// Each corner of the square, at each end of the span, has a pair of limits: x for the near edge,
// and y for the opposite one. The distances at any other point and angle are at most some weighted
// mean of those pairs, and the clearance is at most the smaller distance.
fn Region.swept_ceiling(self, square: Rect, angles: Angles, near: Edge, opposite: Edge) -> F64 {
  sweep = Sweep.new(@figure.sides(), angles)
  var pairs = [vec2(0.0, 0.0); 8]
  for index, corner in square.corners() {
    (to_near, to_opposite) =
      (sweep.limits_at_ends(corner, near), sweep.limits_at_ends(corner, opposite))
    pairs[index] = vec2(to_near.0, to_opposite.0)
    pairs[index + 4] = vec2(to_near.1, to_opposite.1)
  }

  best_compromise(pairs) + @limits.rounding_error
}

// The most that the smaller of x and y can be, in any weighted mean of the pairs. That's at one of
// the pairs, or where a line between two of them has x equal to y.
fn best_compromise(pairs: [Point]) -> F64 {
  var most = 0.0
  for first in pairs {
    most = max(most, min(first.x, first.y))
    if first.x <= first.y { continue }
    for second in pairs {
      (lead, lag) = (first.x - first.y, second.y - second.x)
      if lag > 0.0 {
        most = max(most, first.x * (lag / (lead + lag)) + second.x * (lead / (lead + lag)))
      }
    }
  }

  most
}

// How much farther a corner is pushed than it can move, to allow for a shore that slants.
const overshoot = 1.3

// A corner moves along an arc within the span, and shifts within the square. Cutting the longer of
// the two tightens the ceiling most, so the span is cut once the arc is this many times the shift.
// The weight is a rule of thumb, and any value gives true ceilings. From 0.5 to 2, a lake or a
// coast takes a similar number of squares, but each value finds its own spot.
const arc_per_shift = 1.5

// A long box can slip past any one short edge, so along a shore the edges give high ceilings. This
// grows the box beyond the nearest edge, and to at least `best`. If its corner is then too far
// outside for any move in the square or the span to bring it back, that size is a ceiling.
// Returns none unless that shows one that's lower than `known`.
fn Region.overhang(
  self,
  square: Rect,
  angles: Angles,
  box: TurnedBox,
  nearest: Nearest,
  best: F64,
  known: F64,
) -> Finding? {
  swing = max(angles.greatest - angles.middle(), angles.middle() - angles.least).to_radians()
  if swing * overshoot >= 1.0 { return none }

  (center, shift) = (square.center(), square.reach().length())
  arm = box.corner_toward(center, nearest.edge)
  needed = (nearest.distance + overshoot * shift / arm.length()) / (1.0 - overshoot * swing)
  size = max(best, needed)
  if size >= known { return none }

  // The corner's own coordinates round too, which matters far from the origin.
  corner = center + arm * size
  arc = size * arm.length() * swing
  play = shift + arc + (corner - center - arm * size).length() + @limits.rounding_error
  if @tree.contains(corner) or @tree.nearest(corner, Figure.circle).distance <= play { return none }
  cut: Cut = if arc > arc_per_shift * shift { :angles } else { :bounds }
  Finding { ceiling: size, candidate: none, cut }
}

// At any angle, a box holds the circle that's as wide as its shorter side. If a square's center is
// outside the polygon, only what's left of the square beyond the nearest edge has room for one.
fn Region.ceiling_from_outside(self, square: Rect) -> F64 {
  radius = square.reach().length() - @tree.nearest(square.center(), Figure.circle).distance
  radius / min(@figure.sides().x, @figure.sides().y) + @limits.rounding_error
}
