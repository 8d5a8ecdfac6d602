// Along the middle of a strip or a ring, every point is about as good as the best. The center's
// distance alone could only rule out squares there that are as small as the tolerance, so a square
// is also measured against the edges on both sides of it.

part of region

// `crest` is a point of the square that's about equally far from both edges, and `height` is its
// distance from the nearer one.
data Ridge { opposite: Edge, ceiling: F64, crest: Point, height: F64 }

// `nearest` was measured from the square's center.
fn Region.ridge_across(self, square: Rect, figure: any Measure, nearest: Nearest) -> Ridge {
  (corners, near) = (square.corners(), nearest.edge)
  to_near = distances(figure, corners, near)
  farthest = to_near.find_max_by(distance => distance) else panic("a square has corners")
  opposite = @tree.nearest(corners[farthest], figure).edge
  to_opposite = distances(figure, corners, opposite)

  // No point's clearance exceeds its distance from either edge, or the mean of the two. All three
  // are convex, so each is at its largest in a corner. That holds whichever edges are picked.
  var most_opposite = 0.0, most_mean = 0.0
  for corner in 0..4 {
    most_opposite = max(most_opposite, to_opposite[corner])
    most_mean = max(most_mean, (to_near[corner] + to_opposite[corner]) / 2.0)
  }

  // The near edge is the nearer at the center, and the opposite one is at the farthest corner.
  center = square.center()
  lead = figure.distance_to_edge(center, opposite) - nearest.distance
  lag = to_near[farthest] - to_opposite[farthest]
  share = if lead >= 0.0 and lag > 0.0 { lead / (lead + lag) } else { 1.0 }
  crest = center + (corners[farthest] - center) * share
  Ridge {
    opposite,
    ceiling: min(min(to_near[farthest], most_opposite), most_mean) + @limits.rounding_error,
    crest,
    height: min(figure.distance_to_edge(crest, near), figure.distance_to_edge(crest, opposite)),
  }
}

fn distances(figure: any Measure, corners: [Point; 4], edge: Edge) -> [F64; 4] {
  var distances = [0.0; 4]
  for index, corner in corners { distances[index] = figure.distance_to_edge(corner, edge) }
  distances
}

// Returns the ridge's crest, if it's inside and has more than this clearance.
fn Region.try_crest(
  self,
  clearance: F64,
  ridge: Ridge,
  figure: any Measure,
  angle: Angle,
) -> Candidate? {
  claim if result is some(found) {
    identical(found.angle, angle) and @agrees_with_tree(found, figure)
  }

  if ridge.height - @limits.rounding_error <= clearance { return none }
  candidate = @candidate(ridge.crest, angle, @tree.nearest(ridge.crest, figure).distance)
  if candidate.clearance > clearance and @tree.contains(ridge.crest) { candidate } else { none }
}
