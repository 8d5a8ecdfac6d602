// The search itself, which keeps splitting the most promising square.
//
// A box that may turn needs a second frontier, for the home angle alone. The *leader* is the
// largest box so far at any angle. If it's turned, it only becomes the answer once it beats every
// ceiling at the home angle.

import ../geometry/angles { Angles }
import ./frontier { Frontier, Place, Square }
import ./region { Candidate, Ceiling, Region }

// Why a search stopped, or why its gap is wider than when it did.
pub type Ending =
  // No other spot is better by more than the tolerance.
  | within_tolerance
  // Splitting a square takes four from the budget, and fewer than that were left.
  | out_of_budget
  // The tolerance is finer than F64s can resolve for this shape, and the gap is down to rounding.
  | out_of_precision
  // The search finished, but moving to the middle then widened the gap, so that none of the other
  // endings is true. The gap is the search's, plus what the move cost.
  | widened_by_move

pub data Outcome {
  best: Candidate,
  gap: F64,
  squares_examined: Size,
  ending: Ending,
  // No spot has more clearance than this. The gap is its lead over the best.
  ceiling: Ceiling,
  // The resolution that stopped the search, if one did.
  resolution: F64?,
  // What was known of the home angle at the end.
  home: Frontier,
}

type Search {
  // Its squares are at all of the allowed angles, and its best candidate is the answer so far.
  frontier: Frontier,
  // Its squares are at the home angle alone. It has none if no other angle is allowed.
  home: Frontier,
  leader: Candidate,
}
  claim identical(@home.angles, Angles.only(@frontier.angles.home()))
  claim @home.best.angle == @frontier.angles.home()
  claim @frontier.angles.holds(@leader.angle) and @frontier.angles.holds(@frontier.best.angle)

  // A turned answer has earned its tilt.
  claim @frontier.best.angle == @frontier.angles.home()
    or @frontier.best.clearance > @home.ceiling()

pub fn run(regions: [Region], range: Angles, tolerance: F64, budget: Int) -> Outcome {
  require not regions.is_empty(), tolerance >= 0.0, budget >= 0
  proved require every region in regions { identical(region.range, range) }

  claim result.squares_examined <= budget
  claim Region.examine.calls.size == result.squares_examined
  claim if result.ending == :out_of_budget { budget - result.squares_examined < 4 }
  claim (result.ending == :within_tolerance) == (result.gap <= tolerance)
  claim result.gap >= 0.0
  claim result.ending != :widened_by_move

  // The best spot was measured where it is.
  claim any region in regions { region.vouches_for(result.best) }

  // It never splits a square whose lead is only rounding, and never blames rounding for more.
  claim before Search.split_at_home(search, region, _) { search.has_real_lead(region) }
  claim before Search.split_at_any_angle(search, region, _) { search.has_real_lead(region) }

  claim before split(frontier, region, square, _) {
    if identical(frontier.angles, range) {
      not (frontier.lead_of(square.ceiling) <= region.resolution())
    }
  }

  claim if result.ending == :out_of_budget {
    any region in regions { not (result.gap <= region.resolution()) }
  }

  claim if result.ending == :out_of_precision {
    result.resolution is some(resolution)
      and result.gap <= resolution
      and any region in regions { result.gap <= region.resolution() }
  }

  // The gap speaks for every point of every region, and is measured from the spot that's returned.
  claim any Frontier.gap(frontier) returned gap {
    covers_all(frontier, regions, range)
      and identical(gap, result.gap)
      and identical(frontier.best, result.best)
      and identical(frontier.ceiling(), result.ceiling)
  }

  claim if result.resolution is some(resolution) {
    any region in regions { identical(resolution, region.resolution()) }
  }

  // The angle is allowed. If it isn't the home angle, the box beats the ceiling of a frontier that
  // covers every point of every region at the home angle.
  claim range.holds(result.best.angle)
  claim result.best.angle == range.home() or beats_home(result.best, result.home, regions, range)

  var search = Search.new(regions, range, tolerance), squares_examined = 0
  var ending = Ending.within_tolerance, resolution: F64? = none
  while search.frontier.most_promising() is some(square) {
    // Splitting and discarding lose no point, so the gap speaks for all of them at the end.
    invariant covers_all(search.frontier, regions, range)
    invariant identical(search.frontier.angles, range)
    invariant if range.is_fixed() {
      search.home.next_square() is none
    } else {
      covers_all(search.home, regions, search.home.angles)
    }

    invariant any region in regions { region.vouches_for(search.leader) }
    invariant any region in regions { region.vouches_for(search.home.best) }

    rival = search.rival_at_home(square)
    region = regions[(rival else square).region]
    if search.frontier.lead_of(square.ceiling) <= region.resolution() {
      ending = :out_of_precision
      resolution = region.resolution()
      break
    }

    if budget - squares_examined < 4 {
      ending = :out_of_budget
      break
    }

    if rival is some(home_square) {
      search.split_at_home(region, home_square)
    } else {
      search.split_at_any_angle(region, square)
    }

    search.promote_leader()
    squares_examined += 4
  }

  Search { frontier, home, .. } = take search
  Outcome {
    best: frontier.best,
    gap: frontier.gap(),
    squares_examined,
    ending,
    ceiling: frontier.ceiling(),
    resolution,
    home,
  }
}

// Some square leads the answer by more than the tolerance, and by more than this region's rounding.
spec fn Search.has_real_lead(self, region: Region) -> Bool {
  @frontier.most_promising() is some(square)
    and not (@frontier.lead_of(square.ceiling) <= region.resolution())
}

spec fn beats_home(best: Candidate, home: Frontier, regions: [Region], range: Angles) -> Bool {
  covers_all(home, regions, Angles.only(range.home())) and best.clearance > home.ceiling()
}

fn Search.new(regions: [Region], range: Angles, tolerance: F64) -> Search {
  proved require every region in regions { identical(region.range, range) }

  leader = best_start(regions)
  frontier = cover(regions, range, leader, tolerance)

  // A turned box may win by less than the tolerance, so the home angle's search has none.
  var home = Frontier.new(Angles.only(range.home()), leader, 0)
  if not range.is_fixed() { home = cover(regions, home.angles, leader, 0) }
  Search { frontier, home, leader }
}

// Returns the home angle's most promising square, if it leads the answer by at least as much as
// `square` leads the leader. So the search with more doubt goes next, and neither can starve the
// other.
fn Search.rival_at_home(self, square: Square) -> Square? {
  claim if result is some(rival) {
    identical(@home.next_square(), some(rival)) and not (@frontier.best.clearance > @home.ceiling())
  }

  rival = try @home.most_promising()
  if @frontier.best.clearance > @home.ceiling() { return none }
  if @frontier.lead_of(rival.ceiling) >= square.ceiling - @leader.clearance { rival } else { none }
}

// A spot at the home angle has no tilt to earn, so it can be the answer at once.
fn Search.split_at_home(edit self, region: Region, square: Square) {
  proved require identical(@home.next_square(), some(square))
  proved require identical(region.range, @frontier.angles)
  proved require not (@frontier.best.clearance > @home.ceiling())

  claim Region.examine.calls.size == 4
  claim @goes_on_from(old self, region)

  found = split(edit @home, region, square, @home.best)
  @home.offer(found)
  @frontier.offer(@home.best)
  if @home.best.clearance > @leader.clearance { @leader = @home.best }
}

fn Search.split_at_any_angle(edit self, region: Region, square: Square) {
  proved require identical(@frontier.next_square(), some(square))
  proved require identical(region.range, @frontier.angles)

  claim Region.examine.calls.size == 4
  claim @goes_on_from(old self, region) and identical(@home, old @home)

  @leader = split(edit @frontier, region, square, @leader)
}

// The settings are the same, no place is lost, and any new candidate was measured in this region.
spec fn Search.goes_on_from(self, before: Search, region: Region) -> Bool {
  identical(@frontier.angles, before.frontier.angles)
    and identical(@frontier.tolerance, before.frontier.tolerance)
    and (identical(@home.best, before.home.best) or region.vouches_for(@home.best))
    and (identical(@leader, before.leader)
      or identical(@leader, @home.best)
      or region.vouches_for(@leader))
    and (identical(@frontier.best, before.frontier.best) or identical(@frontier.best, @home.best))
    and (every place: Place {
      if before.frontier.covers(place) { @frontier.covers(place) }
    })
    and every place: Place {
      if before.home.covers(place) { @home.covers(place) }
    }
}

// Makes the leader the answer, unless it's turned and a box at the home angle might match it.
fn Search.promote_leader(edit self) {
  if @leader.angle == @home.best.angle or @leader.clearance > @home.ceiling() {
    @frontier.offer(@leader)
  }
}

spec fn covers_all(frontier: Frontier, regions: [Region], angles: Angles) -> Bool {
  every place: Place {
    if place.region < regions.size
        and regions[place.region].cover().holds(place.point)
        and angles.holds(place.angle) {
      frontier.covers(place)
    }
  }
}

// The best of the regions' first candidates, which are at the home angle. The earliest wins a tie.
fn best_start(regions: [Region]) -> Candidate {
  claim any region in regions { result.angle == region.range.home() }
  claim any region in regions { region.vouches_for(result) }

  var best = regions[0].first_candidate()
  for region in regions[1..] {
    candidate = region.first_candidate()
    if candidate.clearance > best.clearance { best = candidate }
  }

  best
}

// Starts with one square for each region. Those squares aren't examined, since their ceilings come
// from the regions' bounds.
fn cover(regions: [Region], angles: Angles, first: Candidate, tolerance: F64) -> Frontier {
  claim covers_all(result, regions, angles)
  claim identical(result.best, first) and identical(result.angles, angles)
  claim identical(result.tolerance, tolerance)

  var frontier = Frontier.new(angles, first, tolerance)
  for index, region in regions {
    frontier.add(Square {
      region: index,
      bounds: region.cover(),
      angles,
      ceiling: region.ceiling(),
    })
  }

  frontier
}

// Returns the best candidate in the square's parts, or `to_beat` if none is better.
fn split(edit frontier: Frontier, region: Region, square: Square, to_beat: Candidate) -> Candidate {
  proved require identical(frontier.next_square(), some(square))
  proved require region.range.includes(frontier.angles)

  claim Region.examine.calls.size == 4
  claim identical(result, to_beat)
    or (region.vouches_for(result) and frontier.angles.holds(result.angle))

  claim every place: Place {
    if (old frontier).covers(place) { frontier.covers(place) }
  }

  quarters = quarters_of(square)
  var best = to_beat, parts = copy quarters
  for index, part in quarters {
    finding = region.examine(part.bounds, part.angles, best.clearance)
    if finding.candidate is some(found) and found.clearance > best.clearance { best = found }

    // A part can't hold more than the whole, so more work never widens the gap.
    parts[index] = Square {
      ..part,
      ceiling: min(finding.ceiling, square.ceiling),
      cut: finding.cut,
    }
  }

  frontier.split(parts)
  best
}

fn quarters_of(square: Square) -> [Square; 4] {
  claim every part in result { square.angles.includes(part.angles) }
  claim every place: Place {
    if square.holds(place) {
      any part in result { part.holds(place) }
    }
  }

  match square.cut {
    :bounds => {
      [a, b, c, d] = square.bounds.quarters()
      [
        Square { ..square, bounds: a },
        Square { ..square, bounds: b },
        Square { ..square, bounds: c },
        Square { ..square, bounds: d },
      ]
    }
    :angles => {
      [a, b, c, d] = square.angles.quarters()
      [
        Square { ..square, angles: a },
        Square { ..square, angles: b },
        Square { ..square, angles: c },
        Square { ..square, angles: d },
      ]
    }
  }
}
