// Finds a point inside a polygon that its holes cover, or nearly cover.
//
// It cuts the outline's bounds into trapezoids, along one ring's edges after another. A trapezoid
// that none of a ring's edges enter is all on one side of that ring, so its center shows which. If
// that's the wrong side, it's dropped at once, however many other edges cross within it. One that
// no edge enters, and that hasn't been dropped, is inside.

part of interior

// The part of a band that's between two edges, both of which span it.
data Trapezoid { band: Band, left: Edge, right: Edge }

data RingEdge { ring: Size, edge: Edge }

// A trapezoid, and the edges that enter it. Those of one ring come together.
data Piece { area: Trapezoid, edges: List<RingEdge> }

fn find_point_in_trapezoids(tree: EdgeTree) -> Point? {
  claim if result is some(point) { tree.contains(point) }

  Rect { low, high } = tree.outline_bounds
  if low.y == high.y { return none }
  whole = Trapezoid {
    band: Band { bottom: low.y, top: high.y },
    left: Edge { start: low, end: vec2(low.x, high.y) },
    right: Edge { start: vec2(high.x, low.y), end: high },
  }

  var pieces: List<Piece> = [try piece_of(tree, whole, shuffled_edges(tree))]
  while pieces.pop() is some(piece) {
    if piece.edges.first() is some(first) {
      for half in piece.area.cut_by(first.edge) {
        if piece_of(tree, half, piece.edges) is some(part) { pieces.push(part) }
      }
    } else if tree.contains(piece.area.center()) {
      return piece.area.center()
    }
  }

  none
}

// In the caller's order, each cut might only shave a little off the last. The seed is fixed, so
// the same call still gives the same answer.
fn shuffled_edges(tree: EdgeTree) -> List<RingEdge> {
  var rng = random.new(1), edges = List<RingEdge>(), rings = tree.ring_numbers()
  rng.shuffle(edit rings)
  for ring in rings {
    first = edges.size
    for edge in tree.edges_of(ring) { edges.push(RingEdge { ring, edge: pointing_up(edge) }) }
    rng.shuffle(edit edges[first..])
  }

  edges
}

// An edge that two rings share then rounds the same way in both, and leaves no sliver between.
fn pointing_up(edge: Edge) -> Edge {
  if edge.start.y <= edge.end.y { edge } else { Edge { start: edge.end, end: edge.start } }
}

// Keeps the edges that enter the area. Returns none if a ring that's left with none rules it out.
fn piece_of(tree: EdgeTree, area: Trapezoid, edges: [RingEdge]) -> Piece? {
  center = area.center()
  var kept = List<RingEdge>()
  for index, item in edges {
    if area.is_entered_by(item.edge) { kept.push(item) }
    if edges.get(index + 1)?.ring == item.ring or kept.last()?.ring == item.ring { continue }

    // In a trapezoid that's only rounding, the center may be on the ring, which shows nothing.
    wrong_side: Location = if item.ring == outline_ring { :outside } else { :inside }
    if tree.locate(center, item.ring) == wrong_side { return none }
  }

  Piece { area, edges: kept }
}

fn Trapezoid.center(self) -> Point {
  y = @band.middle()
  vec2((x_at(@left, y) + x_at(@right, y)) / 2.0, y)
}

// The edge has to enter the trapezoid. The cut is level until the edge runs from the bottom to the
// top without crossing a side, and is then along the edge.
fn Trapezoid.cut_by(self, edge: Edge) -> [Trapezoid; 2] {
  level = [edge.start.y, edge.end.y].first_where(y => @band.bottom < y < @band.top)
    else meeting_level(edge, @left, @band)
    else meeting_level(edge, @right, @band)
    else return [Trapezoid { ..self, right: edge }, Trapezoid { ..self, left: edge }]

  [
    Trapezoid { ..self, band: Band { ..@band, top: level } },
    Trapezoid { ..self, band: Band { ..@band, bottom: level } },
  ]
}

// The edge points up. One that only runs along the border doesn't enter.
fn Trapezoid.is_entered_by(self, edge: Edge) -> Bool {
  edge.start.y < @band.top
    and edge.end.y > @band.bottom
    and @band.has_part_past(edge, @left, 1)
    and @band.has_part_past(edge, @right, -1)
}

// Whether some of the edge that's in the band is right of a side, or left of it if `way` is -1.
// What only rounding puts there, at the band's bottom or top, doesn't count. Otherwise edges that
// meet at a point would enter every trapezoid that has a corner there.
fn Band.has_part_past(self, edge: Edge, side: Edge, way: F64) -> Bool {
  (has_start, has_end) = (edge.start.y > @bottom, edge.end.y < @top)
  if has_start and way * (edge.start.x - x_at(side, edge.start.y)) > 0.0 { return true }
  if has_end and way * (edge.end.x - x_at(side, edge.end.y)) > 0.0 { return true }
  if has_start and has_end { return false }

  shared = Band { bottom: max(@bottom, edge.start.y), top: min(@top, edge.end.y) }
  way * (x_at(edge, shared.middle()) - x_at(side, shared.middle())) > 0.0
    or meeting_level(edge, side, shared) is not none
}
