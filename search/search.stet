// The search itself, which keeps splitting the most promising square.

import ./frontier { Frontier, Place, Square }
import ./region { Candidate, Region }

// Why a search stopped.
pub type Ending =
  // No other spot is better by more than the tolerance.
  | within_tolerance
  // Splitting a square takes four from the budget, and fewer than that were left.
  | out_of_budget
  // The tolerance is finer than F64s can resolve for this shape, and the gap is down to rounding.
  | out_of_precision

pub data Outcome { best: Candidate, gap: F64, squares_examined: Size, ending: Ending }

pub fn run(regions: [Region], tolerance: F64, budget: Int) -> Outcome {
  require not regions.is_empty(), tolerance >= 0.0, budget >= 0

  claim result.squares_examined <= budget
  claim Region.examine.calls.size <= budget
  claim Region.examine.calls.size == result.squares_examined
  claim if result.ending == :out_of_budget { budget - result.squares_examined < 4 }
  claim (result.ending == :within_tolerance) == (result.gap <= tolerance)
  claim result.gap >= 0.0

  // The best spot was measured where it is.
  claim any region in regions { region.vouches_for(result.best) }

  // It never splits a square whose lead is only rounding, and never blames rounding for more.
  claim before split(frontier, region, square) {
    not (frontier.lead_of(square.ceiling) <= region.resolution())
  }

  claim if result.ending == :out_of_budget {
    any region in regions { not (result.gap <= region.resolution()) }
  }

  claim if result.ending == :out_of_precision {
    any region in regions { result.gap <= region.resolution() }
  }

  // The gap speaks for every point of every region, and is measured from the spot that's returned.
  claim any Frontier.gap(frontier) returned gap {
    covers_all(frontier, regions)
      and identical(gap, result.gap)
      and identical(frontier.best, result.best)
  }

  var frontier = cover(regions, tolerance), squares_examined = 0, ending = Ending.within_tolerance
  while frontier.most_promising() is some(square) {
    // Splitting and discarding lose no point, so the gap speaks for all of them at the end.
    invariant covers_all(frontier, regions)

    region = regions[square.region]
    if frontier.lead_of(square.ceiling) <= region.resolution() {
      ending = :out_of_precision
      break
    }

    if budget - squares_examined < 4 {
      ending = :out_of_budget
      break
    }

    split(edit frontier, region, square)
    squares_examined += 4
  }

  Outcome { best: frontier.best, gap: frontier.gap(), squares_examined, ending }
}

spec fn covers_all(frontier: Frontier, regions: [Region]) -> Bool {
  every place: Place {
    if place.region < regions.size and regions[place.region].cover().holds(place.point) {
      frontier.covers(place)
    }
  }
}

// Starts with one candidate and one square for each region. Those squares aren't examined, since
// their ceilings come from the regions' bounds.
fn cover(regions: [Region], tolerance: F64) -> Frontier {
  claim covers_all(result, regions)
  claim any region in regions { region.vouches_for(result.best) }

  var frontier = Frontier.new(regions[0].first_candidate(), tolerance)
  for region in regions[1..] { frontier.offer(region.first_candidate()) }
  for index, region in regions {
    frontier.add(Square { region: index, bounds: region.cover(), ceiling: region.ceiling() })
  }

  frontier
}

fn split(edit frontier: Frontier, region: Region, square: Square) {
  proved require identical(frontier.next_square(), some(square))

  claim Region.examine.calls.size == 4
  claim identical(frontier.best, old frontier.best) or region.vouches_for(frontier.best)
  claim every place: Place {
    if (old frontier).covers(place) { frontier.covers(place) }
  }

  var parts = [square; 4]
  quarters = square.bounds.quarters()
  for index, bounds in quarters {
    invariant every done in 0..index {
      parts[done].region == square.region and identical(parts[done].bounds, quarters[done])
    }

    finding = region.examine(bounds, region.range, frontier.best.clearance)
    if finding.candidate is some(candidate) { frontier.offer(candidate) }

    // A part can't hold more than the whole, so more work never widens the gap.
    parts[index] = Square { ..square, bounds, ceiling: min(finding.ceiling, square.ceiling) }
  }

  frontier.split(parts)
}
