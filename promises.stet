// The terms in which the calls' claims are stated. None of this is built into a program.

part of deepest

spec fn spot_of(spot: TurnedSpot) -> Spot {
  Spot {
    anchor: spot.anchor,
    polygon: spot.polygon,
    clearance: spot.clearance,
    width: spot.width,
    height: spot.height,
    gap: spot.gap,
    squares_examined: spot.squares_examined,
    ending: spot.ending,
  }
}

spec fn are_sound_proportions(width: F64, height: F64) -> Bool {
  0.0 < width < F64.infinity()
    and 0.0 < height < F64.infinity()
    and min(width, height) / max(width, height) >= 1e-100
}

spec fn keeps_promises(spot: Spot, shape: [Polygon], tolerance: F64, budget: Int) -> Bool {
  tolerance >= 0.0
    and (every polygon in shape { has_sound_points(polygon) })
    and spot.polygon < shape.size
    and shape[spot.polygon].contains(spot.anchor)
    and spot.clearance >= 0.0
    and spot.gap >= 0.0
    and spot.squares_examined <= budget
    and (spot.ending == :within_tolerance) == (spot.gap <= tolerance)
    and (spot.ending != :out_of_budget or budget - spot.squares_examined < 4)
    and (spot.ending != :widened_by_move or budget - spot.squares_examined >= 4)
}

// The caller is told just what the search found.
spec fn reports(spot: Spot, outcome: search.Outcome) -> Bool {
  identical(spot.anchor, outcome.best.anchor)
    and spot.polygon == outcome.best.polygon
    and identical(spot.clearance, outcome.best.clearance)
    and identical(spot.gap, outcome.gap)
    and spot.ending == outcome.ending
}

// The caller is told what the search found, or asked for the middle and is given it. Its gap then
// reaches up to the same ceiling as the search's. Only a move that widens a finished search's gap
// gets the ending that says so.
spec fn follows(
  spot: Spot,
  found: search.Outcome,
  regions: [Region],
  shape: [Polygon],
  tolerance: F64,
  prefer_middle: Bool,
) -> Bool {
  spot.polygon == found.best.polygon
    and spot.squares_examined == found.squares_examined
    and ((reports(spot, found) and spot.ending != :widened_by_move)
      or (prefer_middle
        and (any region in regions {
          region.polygon == spot.polygon
            and spot.clearance >= found.best.clearance - (tolerance + region.resolution())
        })
        and identical(spot.gap, max(found.ceiling, spot.clearance) - spot.clearance)
        and (spot.ending != :widened_by_move
          or (found.ending != :out_of_budget and spot.gap > found.gap))
        and is_at_middle(spot, shape)))
}

spec fn is_at_middle(spot: Spot, shape: [Polygon]) -> Bool {
  spot.polygon < shape.size
    and if centroid.of(shape[spot.polygon].outline) returns center {
      identical(center, some(spot.anchor))
    }
}

spec fn is_true_of(
  problem: Problem,
  shape: [Polygon],
  figure: Figure,
  range: Angles,
  tolerance: F64,
  budget: Int,
) -> Bool {
  match problem {
    :bad_point(vertex) => point_at(vertex, shape) is some(point) and not is_in_range(point)
    :bad_tolerance => not (tolerance >= 0.0)
    :bad_budget => budget < 0
    :bad_proportions | :bad_angles => true  // Each call claims exactly when.
    :no_interior => are_regions_of([], shape, figure, range)
  }
}

spec fn point_at(vertex: Vertex, shape: [Polygon]) -> Point? {
  polygon = try shape.get(vertex.polygon)
  hole = vertex.hole else return polygon.outline.get(vertex.index)
  (try polygon.holes.get(hole)).get(vertex.index)
}

// Each polygon in which a first point can be found has its region in the list, and that region's
// first square holds all of its inside. Nothing else is in the list.
spec fn are_regions_of(regions: [Region], shape: [Polygon], figure: Figure, range: Angles) -> Bool {
  (every listed in regions { listed.is_from(shape, figure, range) })
    and every index in 0..shape.size {
      if Region.of(shape, index, figure, range) returns some(region) {
        (any listed in regions { identical(listed, region) }) and every point: Point {
          if shape[index].contains(point) { region.cover().holds(point) }
        }
      }
    }
}

spec fn has_sound_points(polygon: Polygon) -> Bool {
  are_in_range(polygon.outline) and every hole in polygon.holes { are_in_range(hole) }
}
