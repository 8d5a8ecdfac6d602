// What a search knows so far: the best candidate, and the squares that might still beat it. This is
// the only module that can discard a square.

import ../geometry/angles { Angles }
import ../geometry/plane { Point, Rect }
import ./region { Candidate, Ceiling, Cut }

// `region` is a position in the search's list of regions.
pub data Square { region: Size, bounds: Rect, angles: Angles, ceiling: Ceiling, cut: Cut = :bounds }

data Entry { square: Square, arrival: Int }

pub type Frontier {
  pub readonly angles: Angles,
  pub readonly tolerance: F64,
  pub readonly best: Candidate,
  open: Heap<Entry>,
  arrivals: Int = 0,
  // The highest ceiling among the discarded squares.
  discarded_ceiling: Ceiling,
  discarded: ProofOnly<List<Square>> = proof_only([]),
}
  claim @tolerance >= 0.0
  claim @discarded_ceiling - @best.clearance <= @tolerance
  claim every entry in @open.items() { @angles.includes(entry.square.angles) }
  claim is_heap(@open.items(), is_more_promising)
  claim every square in @discarded { square.ceiling <= @discarded_ceiling }

  // No square is discarded unless it can't beat the best by more than the tolerance.
  claim every square in @discarded { square.ceiling - @best.clearance <= @tolerance }

// A point of one of the search's regions, and an angle for the figure there.
pub data Place { region: Size, point: Point, angle: F64 }

pub spec fn Square.holds(self, place: Place) -> Bool {
  @region == place.region and @bounds.holds(place.point) and @angles.holds(place.angle)
}

// Whether the place is in a square that's open or that has been discarded.
pub spec fn Frontier.covers(self, place: Place) -> Bool {
  (any entry in @open.items() { entry.square.holds(place) })
    or any square in @discarded { square.holds(place) }
}

// Ties are common, since parts can inherit their ceiling. The older square goes first, or the
// budget could drain into one corner while larger squares wait.
fn is_more_promising(a: Entry, b: Entry) -> Bool {
  a.square.ceiling > b.square.ceiling
    or (a.square.ceiling == b.square.ceiling and a.arrival < b.arrival)
}

pub fn Frontier.new(angles: Angles, first: Candidate, tolerance: F64) -> Frontier {
  require tolerance >= 0.0

  Frontier { angles, tolerance, best: first, open: Heap(), discarded_ceiling: first.clearance }
}

// On a tie, the earlier candidate stays.
pub fn Frontier.offer(edit self, candidate: Candidate) {
  claim @best.clearance == max(old @best.clearance, candidate.clearance)
  claim identical(
    @best,
    if candidate.clearance > old @best.clearance { candidate } else { old @best },
  )
  claim identical(self, Frontier { ..old self, best: @best })

  if candidate.clearance > @best.clearance { @best = candidate }
}

// By how much a square with this ceiling could beat the best.
pub fn Frontier.lead_of(self, ceiling: F64) -> F64 { ceiling - @best.clearance }

// Keeps the square for later, or discards it if it can't beat the best by more than the tolerance.
pub fn Frontier.add(edit self, square: Square) {
  proved require @angles.includes(square.angles)

  claim every place: Place {
    if (old self).covers(place) or square.holds(place) { @covers(place) }
  }

  if @lead_of(square.ceiling) <= @tolerance {
    @discarded_ceiling = max(@discarded_ceiling, square.ceiling)
    @discarded = proof_only(@discarded + [square])
  } else {
    @open.push(Entry { square, arrival: @arrivals }, is_more_promising)
    @arrivals += 1
  }
}

// The open square with the highest ceiling, even if the best has since caught up with it.
pub fn Frontier.next_square(self) -> Square? { @open.peek()?.square }

// Returns none once no square can beat the best by more than the tolerance.
pub fn Frontier.most_promising(self) -> Square? {
  square = try @next_square()
  if @lead_of(square.ceiling) <= @tolerance { none } else { square }
}

// Replaces the most promising square with its parts.
pub fn Frontier.split(edit self, parts: [Square]) {
  proved require every part in parts { @angles.includes(part.angles) }
  proved require @next_square() is some(whole) and every place: Place {
    if whole.holds(place) {
      any part in parts { part.holds(place) }
    }
  }

  claim every place: Place {
    if (old self).covers(place) { @covers(place) }
  }

  _ = @open.pop(is_more_promising)
  for done, part in parts {
    invariant every place: Place {
      if (old self).covers(place) {
        @covers(place) or any rest in parts[done..] { rest.holds(place) }
      }
    }

    @add(part)
  }
}

// By how much a point in any square, open or discarded, could beat the best.
pub fn Frontier.gap(self) -> F64 {
  claim (result <= @tolerance) == (@most_promising() is none)
  claim if @most_promising() is some(square) { result == @lead_of(square.ceiling) }
  claim every entry in @open.items() { @lead_of(entry.square.ceiling) <= result }
  claim every square in @discarded { @lead_of(square.ceiling) <= result }

  @lead_of(@ceiling())
}

// A clearance that nothing in any square, open or discarded, exceeds.
pub fn Frontier.ceiling(self) -> F64 {
  claim every entry in @open.items() { entry.square.ceiling <= result }
  claim every square in @discarded { square.ceiling <= result }
  claim @best.clearance <= result

  var ceiling = max(@discarded_ceiling, @best.clearance)
  if @next_square() is some(square) { ceiling = max(ceiling, square.ceiling) }
  ceiling
}
