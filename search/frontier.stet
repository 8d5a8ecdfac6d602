// What a search knows so far: the best candidate, and the squares that might still beat it. This is
// the only module that can discard a square.

import ../geometry/plane { Rect }
import ./region { Candidate, Ceiling }

// `region` is a position in the search's list of regions.
pub data Square { region: Size, bounds: Rect, ceiling: Ceiling }

data Entry { square: Square, arrival: Int }

pub type Frontier {
  pub readonly tolerance: F64,
  pub readonly best: Candidate,
  open: Heap<Entry>,
  arrivals: Int = 0,
  // The highest ceiling among the discarded squares.
  discarded_ceiling: Ceiling,
}
  claim @tolerance >= 0.0
  claim @discarded_ceiling - @best.clearance <= @tolerance
  claim is_heap(@open.items(), is_more_promising)

// Ties are common, since parts can inherit their ceiling. The older square goes first, or the
// budget could drain into one corner while larger squares wait.
fn is_more_promising(a: Entry, b: Entry) -> Bool {
  a.square.ceiling > b.square.ceiling
    or (a.square.ceiling == b.square.ceiling and a.arrival < b.arrival)
}

pub fn Frontier.new(first: Candidate, tolerance: F64) -> Frontier {
  require tolerance >= 0.0

  Frontier { tolerance, best: first, open: Heap(), discarded_ceiling: first.clearance }
}

// On a tie, the earlier candidate stays.
pub fn Frontier.offer(edit self, candidate: Candidate) {
  if candidate.clearance > @best.clearance { @best = candidate }
}

// By how much a square with this ceiling could beat the best.
pub fn Frontier.lead_of(self, ceiling: F64) -> F64 { ceiling - @best.clearance }

// Keeps the square for later, or discards it if it can't beat the best by more than the tolerance.
pub fn Frontier.add(edit self, square: Square) {
  if @lead_of(square.ceiling) <= @tolerance {
    @discarded_ceiling = max(@discarded_ceiling, square.ceiling)
  } else {
    @open.push(Entry { square, arrival: @arrivals }, is_more_promising)
    @arrivals += 1
  }
}

// Returns none once no square can beat the best by more than the tolerance.
pub fn Frontier.most_promising(self) -> Square? {
  square = (try @open.peek()).square
  if @lead_of(square.ceiling) <= @tolerance { none } else { square }
}

// Replaces the most promising square with its parts.
pub fn Frontier.split(edit self, parts: [Square]) {
  _ = @open.pop(is_more_promising)
  for part in parts { @add(part) }
}

// By how much a point in any square, open or discarded, could beat the best.
pub fn Frontier.gap(self) -> F64 {
  claim (result <= @tolerance) == (@most_promising() is none)
  claim every entry in @open.items() { @lead_of(entry.square.ceiling) <= result }

  var ceiling = max(@discarded_ceiling, @best.clearance)
  if @open.peek() is some(entry) { ceiling = max(ceiling, entry.square.ceiling) }
  @lead_of(ceiling)
}
