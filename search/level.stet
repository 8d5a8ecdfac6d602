// The bounds on what a square could hold for a circle, or for a box that stays level.

part of region

// The squares have the figure's proportions.
fn level_limits(tree: EdgeTree, figure: Figure) -> Limits {
  claim if figure.is_sound() { result.allow_for_spacing() }

  cover = figure.square_over(tree.outline_bounds)
  rounding_error: Allowance = figure.rounding_error(cover.union(tree.bounds()))

  // A figure that fits in the polygon also fits in its bounds.
  room = tree.outline_bounds.size() / figure.extent(1.0)
  ceiling = min(room.x, room.y) + rounding_error

  magnitude = cover.farthest()
  spec farthest = max(cover.low.max_abs_component(), cover.high.max_abs_component())
  prove if farthest <= 1e25 {
    0.0 <= magnitude.x <= farthest
      and 0.0 <= magnitude.y <= farthest
      and (magnitude.x == farthest or magnitude.y == farthest)
  }

  proof outweighs_spacing(farthest, figure.length_of(magnitude), rounding_error)
  resolution = 4.0 * rounding_error + 2.0 * F64.epsilon() * figure.length_of(magnitude)
  Limits { cover, ceiling, rounding_error, resolution }
}

proof fn outweighs_spacing(coordinate: F64, length: F64, error: Allowance) {
  claim if 1e-20 <= coordinate <= 1e25 and length >= coordinate * 0.6 {
    4.0 * error + 2.0 * F64.epsilon() * length >= F64.epsilon() * coordinate
  }

  prove if 1e-20 <= coordinate <= 1e25 {
    2.0 * F64.epsilon() * (coordinate * 0.6) >= F64.epsilon() * coordinate
  }
}

fn Region.examine_level(self, square: Rect, to_beat: F64) -> Finding {
  claim if result.candidate is some(found) {
    found.angle == 0.0 and @agrees_with_tree(found, @figure)
  }

  center = square.center()
  nearest = @tree.nearest(center, @figure)

  // Clearance can't grow faster than a point moves.
  reach = @figure.length_of(square.reach()) + @limits.rounding_error
  if reach + nearest.distance <= to_beat {
    return Finding { ceiling: reach + nearest.distance, candidate: none }
  }

  is_inside = @tree.contains(center)
  candidate: Candidate? = if is_inside { @candidate(center, 0, nearest.distance) } else { none }
  ceiling = if is_inside { reach + nearest.distance } else { reach - nearest.distance }
  if ceiling <= to_beat { return Finding { ceiling, candidate } }

  ridge = @ridge_across(square, @figure, nearest)
  Finding {
    ceiling: min(ceiling, ridge.ceiling),
    candidate: @try_crest(max(to_beat, candidate?.clearance else 0.0), ridge, @figure, 0)
      else candidate,
  }
}
