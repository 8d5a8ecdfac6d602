// Moves a search's answer to the middle of its polygon, when that's about as good.

import ../geometry/centroid
import ../geometry/plane { Point }
import ../geometry/polygon { Polygon }
import ./region { Region }
import ./search { Ending, Outcome }

// Only the polygon that won is tried. Its middle is its outline's center of area, if it has one.
pub fn prefer(
  take found: Outcome,
  regions: [Region],
  shape: [Polygon],
  tolerance: F64,
  budget: Int,
) -> Outcome {
  proved require tolerance >= 0.0
  proved require every region in regions { region.range.holds(found.best.angle) }

  winner = found.best.polygon
  middle = centroid.of(shape[winner].outline) else return found
  region = regions.first_where(listed => listed.polygon == winner)
    else panic("the best spot is in one of the regions")
  move_to(found, region, middle, tolerance, budget)
}

// `region` is the one that won. The outcome is returned as it is, unless the middle is about as
// good and a turned box would still earn its tilt there.
pub fn move_to(
  take found: Outcome,
  region: Region,
  middle: Point,
  tolerance: F64,
  budget: Int,
) -> Outcome {
  proved require tolerance >= 0.0
  proved require region.range.holds(found.best.angle) and region.polygon == found.best.polygon

  claim identical(result, old found)
    or (region.vouches_for(result.best)
      and identical(result.best.anchor, middle)
      and is_fair_move(old found, result, region, tolerance, budget))

  claim identical(result, old found)
    or result.ending != :out_of_precision
    or is_only_rounding(result.gap, old found, region)

  // The move only takes the blame for a gap that's more than rounding.
  claim identical(result, old found)
    or result.ending != :widened_by_move
    or not is_only_rounding(result.gap, old found, region)

  // Nothing else holds the anchor back.
  claim if region.try_point(middle, old found.best.angle) returns some(best) {
    if best.clearance >= old found.best.clearance - (tolerance + region.resolution())
        and (best.angle == region.range.home() or best.clearance > (old found).home.ceiling()) {
      identical(result.best, best)
    }
  }

  best = region.try_point(middle, found.best.angle) else return found
  is_about_as_good = best.clearance >= found.best.clearance - (tolerance + region.resolution())
  if not is_about_as_good { return found }

  // A smaller box may no longer earn its tilt.
  if best.angle != region.range.home() and best.clearance <= found.home.ceiling() { return found }

  gap = max(found.ceiling, best.clearance) - best.clearance
  is_rounding = (found.resolution is some(limit) and gap <= limit) or gap <= region.resolution()
  ending = ending_for(gap, tolerance, is_rounding, budget - found.squares_examined)
  Outcome { ..found, best, gap, ending }
}

// It costs no more than the tolerance plus the region's rounding, and the gap, the ending and the
// tilt are true of the new spot.
pub spec fn is_fair_move(
  found: Outcome,
  moved: Outcome,
  region: Region,
  tolerance: F64,
  budget: Int,
) -> Bool {
  moved.best.clearance >= found.best.clearance - (tolerance + region.resolution())
    and moved.best.polygon == found.best.polygon
    and identical(moved.best.angle, found.best.angle)
    and moved.squares_examined == found.squares_examined
    and moved.gap >= 0.0
    and identical(moved.gap, max(found.ceiling, moved.best.clearance) - moved.best.clearance)
    and (moved.ending == :within_tolerance) == (moved.gap <= tolerance)
    and (moved.ending != :out_of_budget or budget - moved.squares_examined < 4)
    and (moved.ending != :widened_by_move or budget - moved.squares_examined >= 4)
    and (moved.best.angle == region.range.home() or moved.best.clearance > found.home.ceiling())
}

// The gap is within the winner's resolution, or the one that stopped the search.
spec fn is_only_rounding(gap: F64, found: Outcome, region: Region) -> Bool {
  gap <= region.resolution() or (found.resolution is some(resolution) and gap <= resolution)
}

// The search's gap and the cost of moving add up, so a search with this gap might have gone on.
fn ending_for(gap: F64, tolerance: F64, is_rounding: Bool, squares_left: Int) -> Ending {
  if gap <= tolerance { return :within_tolerance }
  if is_rounding { return :out_of_precision }
  if squares_left < 4 { :out_of_budget } else { :widened_by_move }
}
