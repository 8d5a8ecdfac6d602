// Moves a search's answer to the middle of its polygon, when that's about as good.

import ../geometry/plane { Point }
import ./region { Candidate, Region }
import ./search { Ending, Outcome }

// `region` is the one that won. The outcome is returned as it is, unless the middle is within the
// tolerance of it and everything that an answer promises would still be true there.
pub fn prefer(
  take found: Outcome,
  region: Region,
  middle: Point,
  tolerance: F64,
  budget: Int,
) -> Outcome {
  best = region.candidate_at(middle, found.best.angle) else return found
  if best.clearance < found.best.clearance - tolerance { return found }

  // A smaller box may no longer earn its tilt.
  if best.angle != region.range.home() and best.clearance <= found.home.ceiling() { return found }

  gap = max(found.ceiling, best.clearance) - best.clearance
  resolution = max(found.resolution, region.resolution())
  ending = ending_for(gap, tolerance, resolution, budget - found.squares_examined) else return found
  Outcome { ..found, best, gap, ending }
}

// The search's gap and the cost of moving add up, to as much as twice the tolerance. Returns none
// if no ending is true of the sum, because a search with that gap would have gone on.
fn ending_for(gap: F64, tolerance: F64, resolution: F64, squares_left: Int) -> Ending? {
  if gap <= tolerance { return :within_tolerance }
  if gap <= resolution { return :out_of_precision }
  if squares_left < 4 { :out_of_budget } else { none }
}
