// The steps that all three calls take, from their input to their answer.

part of deepest

data Placing { spot: Spot, angle: F64 }

fn find_spot(
  shape: [Polygon],
  figure: Figure,
  range: Angles,
  tolerance: F64,
  budget: Int,
  prefer_middle: Bool,
) -> Placing fails Problem {
  proved require figure.is_sound()

  claim if succeeds { keeps_promises(result.spot, shape, tolerance, budget) }
  claim if succeeds {
    identical(vec2(result.spot.width, result.spot.height), figure.extent(result.spot.clearance))
  }

  claim before search.run(regions, allowed, _, _) {
    identical(allowed, range) and are_regions_of(regions, shape, figure, range)
  }

  claim if fails problem { is_true_of(problem, shape, figure, range, tolerance, budget) }
  claim never fails :bad_proportions
  claim if succeeds { Region.examine.calls.size == result.spot.squares_examined }
  claim if succeeds {
    any search.run(regions, _, _, _) returned found {
      follows(result.spot, found, regions, shape, tolerance, prefer_middle)
        and identical(result.angle, found.best.angle)
        and (result.angle == range.home() or result.spot.clearance > found.home.ceiling())
    }
  }

  // Any other answer is the one that was measured at the middle, with the caller's own settings.
  claim if succeeds {
    (any search.run returned found { reports(result.spot, found) })
      or any middle.prefer returned moved { reports(result.spot, moved) }
  }

  claim before middle.prefer(found, region, _, allowed_loss, limit) {
    region.is_from(shape, figure, range)
      and identical(allowed_loss, tolerance)
      and limit == budget
      and any search.run returned outcome { identical(outcome, found) }
  }

  claim if succeeds { range.holds(result.angle) }
  claim never fails :bad_angles

  if tolerance.is_nan() or tolerance < 0.0 { fail :bad_tolerance }
  if budget < 0 { fail :bad_budget }
  if first_bad_point(shape) is some(vertex) { fail :bad_point(vertex) }

  var regions = List<Region>()
  for index in 0..shape.size {
    invariant every listed in regions { listed.is_from(shape, figure, range) }
    invariant every done in 0..index {
      if Region.of(shape, done, figure, range) returns some(region) {
        any listed in regions { identical(listed, region) }
      }
    }

    if Region.of(shape, index, figure, range) is some(region) { regions.push(region) }
  }

  if regions.is_empty() { fail :no_interior }
  var outcome = search.run(regions, range, tolerance, budget)
  winner = outcome.best.polygon
  if prefer_middle and centroid.of(shape[winner].outline) is some(center) {
    region = regions.first_where(listed => listed.polygon == winner)
      else panic("the best spot is in one of the regions")
    spec found = outcome
    outcome = middle.prefer(outcome, region, center, tolerance, budget)

    // Any other ending of the search's would still be true, unless the gap had grown.
    prove outcome.ending != :widened_by_move
      or (found.ending != :out_of_budget and outcome.gap > found.gap)
  }

  best = outcome.best

  // The search asked its index, and this asks the caller's own polygon.
  if not shape[best.polygon].contains(best.anchor) {
    panic("the edge tree and the polygon disagree")
  }

  extent = figure.extent(best.clearance)
  spot = Spot {
    anchor: best.anchor,
    polygon: best.polygon,
    clearance: best.clearance,
    width: extent.x,
    height: extent.y,
    gap: outcome.gap,
    squares_examined: outcome.squares_examined,
    ending: outcome.ending,
  }

  Placing { spot, angle: best.angle }
}
