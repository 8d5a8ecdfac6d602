// The search itself, which keeps splitting the most promising square.
//
// A box that may turn needs a second frontier, for the home angle alone. The *leader* is the
// largest box so far at any angle. If it's turned, it only becomes the answer once it beats every
// ceiling at the home angle.

import ../geometry/angles { Angles }
import ./frontier { Frontier, Place, Square }
import ./region { Candidate, Ceiling, Region }

// Why a search stopped, or why its gap is wider than when it did.
pub type Ending =
  // No other spot is better by more than the tolerance.
  | within_tolerance
  // Splitting a square takes four from the budget, and fewer than that were left.
  | out_of_budget
  // The tolerance is finer than F64s can resolve for this shape, and the gap is down to rounding.
  | out_of_precision
  // The search finished, but moving to the middle then widened the gap, so that none of the other
  // endings is true. The gap is the search's, plus what the move cost.
  | widened_by_move

pub data Outcome {
  best: Candidate,
  gap: F64,
  squares_examined: Size,
  ending: Ending,
  // No spot has more clearance than this. The gap is its lead over the best.
  ceiling: Ceiling,
  // The resolution that stopped the search, or 0 if none did.
  resolution: F64,
  // What was known of the home angle at the end.
  home: Frontier,
}

pub fn run(regions: [Region], range: Angles, tolerance: F64, budget: Int) -> Outcome {
  require not regions.is_empty(), tolerance >= 0.0, budget >= 0
  proved require every region in regions { identical(region.range, range) }

  claim result.squares_examined <= budget
  claim Region.examine.calls.size <= budget
  claim Region.examine.calls.size == result.squares_examined
  claim if result.ending == :out_of_budget { budget - result.squares_examined < 4 }
  claim (result.ending == :within_tolerance) == (result.gap <= tolerance)
  claim result.gap >= 0.0
  claim result.ending != :widened_by_move

  // The best spot was measured where it is.
  claim any region in regions { region.vouches_for(result.best) }

  // It never splits a square whose lead is only rounding, and never blames rounding for more.
  claim before advance(frontier, _, _, region, _) {
    frontier.most_promising() is some(square)
      and not (frontier.lead_of(square.ceiling) <= region.resolution())
  }

  claim before split(frontier, region, square, _) {
    if identical(frontier.angles, range) {
      not (frontier.lead_of(square.ceiling) <= region.resolution())
    }
  }

  claim if result.ending == :out_of_budget {
    any region in regions { not (result.gap <= region.resolution()) }
  }

  claim if result.ending == :out_of_precision {
    result.gap <= result.resolution and any region in regions { result.gap <= region.resolution() }
  }

  // The gap speaks for every point of every region, and is measured from the spot that's returned.
  claim any Frontier.gap(frontier) returned gap {
    covers_all(frontier, regions, range)
      and identical(gap, result.gap)
      and identical(frontier.best, result.best)
      and identical(frontier.ceiling(), result.ceiling)
  }

  claim result.resolution == 0.0
    or any region in regions { identical(result.resolution, region.resolution()) }

  // The angle is allowed. If it isn't the home angle, the box beats the ceiling of a frontier that
  // covers every point of every region at the home angle.
  claim range.holds(result.best.angle)
  claim result.best.angle == range.home() or beats_home(result.best, result.home, regions, range)

  var leader = best_start(regions), squares_examined = 0, ending = Ending.within_tolerance
  var frontier = cover(regions, range, leader, tolerance), resolution = 0.0

  // A turned box may win by less than the tolerance, so the home angle's search has none.
  var home = Frontier.new(Angles.only(range.home()), leader, 0)
  if not range.is_fixed() { home = cover(regions, home.angles, leader, 0) }

  while frontier.most_promising() is some(square) {
    // Splitting and discarding lose no point, so the gap speaks for all of them at the end.
    invariant covers_all(frontier, regions, range)
    invariant identical(frontier.angles, range)
      and identical(home.angles, Angles.only(range.home()))
    invariant if range.is_fixed() {
      home.next_square() is none
    } else {
      covers_all(home, regions, home.angles)
    }

    invariant range.holds(leader.angle) and range.holds(frontier.best.angle)
    invariant home.best.angle == range.home()
    invariant frontier.best.angle == range.home() or frontier.best.clearance > home.ceiling()
    invariant any region in regions { region.vouches_for(leader) }
    invariant any region in regions { region.vouches_for(home.best) }

    rival = rival_at_home(home, frontier.best, square.ceiling - leader.clearance)
    region = regions[(rival else square).region]
    if frontier.lead_of(square.ceiling) <= region.resolution() {
      ending = :out_of_precision
      resolution = region.resolution()
      break
    }

    if budget - squares_examined < 4 {
      ending = :out_of_budget
      break
    }

    advance(edit frontier, edit home, edit leader, region, rival is not none)
    squares_examined += 4
  }

  Outcome {
    best: frontier.best,
    gap: frontier.gap(),
    squares_examined,
    ending,
    ceiling: frontier.ceiling(),
    resolution,
    home,
  }
}

spec fn beats_home(best: Candidate, home: Frontier, regions: [Region], range: Angles) -> Bool {
  covers_all(home, regions, Angles.only(range.home())) and best.clearance > home.ceiling()
}

// Splits the most promising square of one of the frontiers, and updates the leader and the answer.
fn advance(
  edit frontier: Frontier,
  edit home: Frontier,
  edit leader: Candidate,
  region: Region,
  is_home_next: Bool,
) {
  proved require home.angles.is_fixed()
    and home.best.angle == home.angles.least
    and frontier.angles.includes(home.angles)
  proved require frontier.angles.holds(leader.angle) and frontier.angles.holds(frontier.best.angle)
  proved require identical(region.range, frontier.angles)
  proved require frontier.best.angle == home.angles.least
    or (frontier.best.clearance > home.ceiling() and not is_home_next)

  claim Region.examine.calls.size == 4
  claim identical(frontier.angles, old frontier.angles) and identical(home.angles, old home.angles)
  claim identical(frontier.tolerance, old frontier.tolerance)
  claim is_home_next or identical(home, old home)
  claim home.best.angle == home.angles.least
  claim frontier.angles.holds(leader.angle) and frontier.angles.holds(frontier.best.angle)
  claim frontier.best.angle == home.angles.least or frontier.best.clearance > home.ceiling()
  claim identical(home.best, old home.best) or region.vouches_for(home.best)
  claim identical(leader, old leader) or identical(leader, home.best) or region.vouches_for(leader)
  claim identical(frontier.best, old frontier.best)
    or identical(frontier.best, home.best)
    or identical(frontier.best, leader)
  claim every place: Place {
    if (old frontier).covers(place) { frontier.covers(place) }
  }

  claim every place: Place {
    if (old home).covers(place) { home.covers(place) }
  }

  if is_home_next {
    square = home.next_square() else panic("a rival is an open square")
    found = split(edit home, region, square, home.best)
    home.offer(found)
    frontier.offer(home.best)
    if home.best.clearance > leader.clearance { leader = home.best }
  } else {
    square = frontier.next_square() else panic("the search isn't finished")
    leader = split(edit frontier, region, square, leader)
  }

  if leader.angle == home.best.angle or leader.clearance > home.ceiling() { frontier.offer(leader) }
}

// Returns the home angle's most promising square, if it leads the answer by at least `lead`. So
// the search with more doubt goes next, and neither can starve the other.
fn rival_at_home(home: Frontier, answer: Candidate, lead: F64) -> Square? {
  claim if result is not none {
    home.next_square() is not none and not (answer.clearance > home.ceiling())
  }

  square = try home.most_promising()
  if answer.clearance > home.ceiling() { return none }
  if square.ceiling - answer.clearance >= lead { square } else { none }
}

spec fn covers_all(frontier: Frontier, regions: [Region], angles: Angles) -> Bool {
  every place: Place {
    if place.region < regions.size
        and regions[place.region].cover().holds(place.point)
        and angles.holds(place.angle) {
      frontier.covers(place)
    }
  }
}

// The best of the regions' first candidates, which are at the home angle. The earliest wins a tie.
fn best_start(regions: [Region]) -> Candidate {
  claim any region in regions { result.angle == region.range.home() }
  claim any region in regions { region.vouches_for(result) }

  var best = regions[0].first_candidate()
  for region in regions[1..] {
    candidate = region.first_candidate()
    if candidate.clearance > best.clearance { best = candidate }
  }

  best
}

// Starts with one square for each region. Those squares aren't examined, since their ceilings come
// from the regions' bounds.
fn cover(regions: [Region], angles: Angles, first: Candidate, tolerance: F64) -> Frontier {
  claim covers_all(result, regions, angles)
  claim identical(result.best, first) and identical(result.angles, angles)
  claim identical(result.tolerance, tolerance)

  var frontier = Frontier.new(angles, first, tolerance)
  for index, region in regions {
    frontier.add(Square {
      region: index,
      bounds: region.cover(),
      angles,
      ceiling: region.ceiling(),
    })
  }

  frontier
}

// Returns the best candidate in the square's parts, or `to_beat` if none is better.
fn split(edit frontier: Frontier, region: Region, square: Square, to_beat: Candidate) -> Candidate {
  proved require identical(frontier.next_square(), some(square))

  claim Region.examine.calls.size == 4
  claim identical(result, to_beat) or region.vouches_for(result)
  claim identical(result, to_beat)
    or if region.range.is_level() {
      result.angle == 0.0
    } else {
      frontier.angles.holds(result.angle)
    }

  claim every place: Place {
    if (old frontier).covers(place) { frontier.covers(place) }
  }

  quarters = quarters_of(square)
  var best = to_beat, parts = copy quarters
  for index, part in quarters {
    finding = region.examine(part.bounds, part.angles, best.clearance)
    if finding.candidate is some(found) and found.clearance > best.clearance { best = found }

    // A part can't hold more than the whole, so more work never widens the gap.
    parts[index] = Square {
      ..part,
      ceiling: min(finding.ceiling, square.ceiling),
      cut: finding.cut,
    }
  }

  frontier.split(parts)
  best
}

fn quarters_of(square: Square) -> [Square; 4] {
  claim every part in result { square.angles.includes(part.angles) }
  claim every place: Place {
    if square.holds(place) {
      any part in result { part.holds(place) }
    }
  }

  match square.cut {
    :bounds => {
      [a, b, c, d] = square.bounds.quarters()
      [
        Square { ..square, bounds: a },
        Square { ..square, bounds: b },
        Square { ..square, bounds: c },
        Square { ..square, bounds: d },
      ]
    }
    :angles => {
      [a, b, c, d] = square.angles.quarters()
      [
        Square { ..square, angles: a },
        Square { ..square, angles: b },
        Square { ..square, angles: c },
        Square { ..square, angles: d },
      ]
    }
  }
}
