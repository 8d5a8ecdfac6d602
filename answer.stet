// The steps that all three calls take, from their input to their answer.

part of deepest

fn find_best(
  shape: [Polygon],
  figure: Figure,
  range: Angles,
  tolerance: F64,
  budget: Int,
  prefer_middle: Bool,
) -> search.Outcome fails Problem {
  proved require figure.is_sound()

  claim if succeeds {
    keeps_promises(Spot.of(result, figure), shape, tolerance, budget)
  }

  claim before search.run(regions, allowed, _, _) {
    identical(allowed, range) and are_regions_of(regions, shape, figure, range)
  }

  claim if fails problem { is_true_of(problem, shape, figure, range, tolerance, budget) }
  claim never fails :bad_proportions
  claim if succeeds { Region.examine.calls.size == result.squares_examined }
  claim if succeeds {
    any search.run(regions, _, _, _) returned found {
      follows(Spot.of(result, figure), found, regions, shape, tolerance, prefer_middle)
        and identical(result.best.angle, found.best.angle)
        and (result.best.angle == range.home() or result.best.clearance > found.home.ceiling())
    }
  }

  // Any other answer is the one that was measured at the middle, with the caller's own settings.
  claim if succeeds {
    (any search.run returned found { identical(result, found) })
      or any middle.move_to returned moved { identical(result, moved) }
  }

  claim before middle.move_to(found, region, _, allowed_loss, limit) {
    region.is_from(shape, figure, range)
      and identical(allowed_loss, tolerance)
      and limit == budget
      and any search.run returned outcome { identical(outcome, found) }
  }

  claim if succeeds { range.holds(result.best.angle) }
  claim never fails :bad_angles

  check_input(shape, tolerance, budget)
  regions = regions_of(shape, figure, range)
  if regions.is_empty() { fail :no_interior }

  var outcome = search.run(regions, range, tolerance, budget)
  if prefer_middle {
    spec found = outcome
    outcome = middle.prefer(outcome, regions, shape, tolerance, budget)

    // Any other ending of the search's would still be true, unless the gap had grown.
    prove outcome.ending != :widened_by_move
      or (found.ending != :out_of_budget and outcome.gap > found.gap)
  }

  check_anchor(shape, outcome.best)
  outcome
}

// A polygon with no inside is passed over.
fn regions_of(shape: [Polygon], figure: Figure, range: Angles) -> List<Region> {
  claim if figure.is_sound() and every polygon in shape { has_sound_points(polygon) } {
    are_regions_of(result, shape, figure, range)
  }

  var regions = List<Region>()
  for index in 0..shape.size {
    invariant every listed in regions { listed.is_from(shape, figure, range) }
    invariant every done in 0..index {
      if Region.of(shape, done, figure, range) returns some(region) {
        any listed in regions { identical(listed, region) }
      }
    }

    if Region.of(shape, index, figure, range) is some(region) { regions.push(region) }
  }

  regions
}

// The search asked its index, and this asks the caller's own polygon.
fn check_anchor(shape: [Polygon], best: Candidate) {
  if not shape[best.polygon].contains(best.anchor) {
    panic("the edge tree and the polygon disagree")
  }
}

fn Spot.of(outcome: search.Outcome, figure: Figure) -> Spot {
  claim identical(vec2(result.width, result.height), figure.extent(result.clearance))
  claim reports(result, outcome) and result.squares_examined == outcome.squares_examined

  best = outcome.best
  extent = figure.extent(best.clearance)
  Spot {
    anchor: best.anchor,
    polygon: best.polygon,
    clearance: best.clearance,
    width: extent.x,
    height: extent.y,
    gap: outcome.gap,
    squares_examined: outcome.squares_examined,
    ending: outcome.ending,
  }
}

fn TurnedSpot.of(outcome: search.Outcome, sides: Point) -> TurnedSpot {
  (spot, angle) = (Spot.of(outcome, :box(sides)), outcome.best.angle)
  TurnedSpot {
    anchor: spot.anchor,
    polygon: spot.polygon,
    clearance: spot.clearance,
    width: spot.width,
    height: spot.height,
    gap: spot.gap,
    squares_examined: spot.squares_examined,
    ending: spot.ending,
    angle,
    corners: TurnedBox.new(sides, angle).corners(spot.anchor, spot.clearance),
  }
}
