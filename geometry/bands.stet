// Chooses level lines that between them meet every part of a polygon's inside.
//
// The polygon is cut into bands at its vertices, and again wherever two edges cross. Each piece of
// such a band is a trapezoid, so the line through the band's middle meets them all.

part of interior

data Band { bottom: F64, top: F64 }

fn Band.middle(self) -> F64 { (@bottom + @top) / 2.0 }
fn is_taller(a: Band, b: Band) -> Bool { a.top - a.bottom > b.top - b.bottom }

// The bands that are still to be tried, and the work that has gone into the others.
type Bands { untried: Heap<Band>, crossings_read: Int = 0 }

fn Bands.new(tree: EdgeTree) -> Bands {
  Bands { untried: Heap.of(bands_between_vertices(tree), is_taller) }
}

fn Bands.is_empty(self) -> Bool { @untried.is_empty() }

fn Bands.try_all(edit self, tree: EdgeTree) -> Point? {
  claim if result is some(point) { tree.contains(point) }

  while not @is_empty() {
    if @try_next(tree) is some(point) { return point }
  }

  none
}

// Scans the middle of the tallest band. If there's no point there, and edges cross within the band,
// its parts are left to be tried.
fn Bands.try_next(edit self, tree: EdgeTree) -> Point? {
  claim if result is some(point) { tree.contains(point) }

  band = try @untried.pop(is_taller)
  crossings = scan(tree, band.middle())
  @crossings_read += crossings.size
  if point_on_line(tree, crossings, band.middle()) is some(point) { return point }

  // If any edges cross within the band, then two that are neighbors on this line do.
  var cuts = List<F64>()
  for i in 1..crossings.size {
    if meeting_level(crossings[i - 1].edge, crossings[i].edge, band) is some(y) { cuts.push(y) }
  }

  if cuts.is_empty() { return none }
  for part in bands_between(cuts + [band.bottom, band.top]) { @untried.push(part, is_taller) }
  none
}

fn bands_between_vertices(tree: EdgeTree) -> List<Band> {
  var levels = List<F64>()
  tree.each_near(tree.bounds(), (_, edge) => levels.push(edge.start.y))
  bands_between(levels)
}

fn bands_between(take levels: List<F64>) -> List<Band> {
  levels.sort_by(y => y)
  var bands = List<Band>()
  for i in 1..levels.size {
    if levels[i - 1] < levels[i] { bands.push(Band { bottom: levels[i - 1], top: levels[i] }) }
  }

  bands
}

// Returns the level at which two edges cross within a band. Edges that stay within the noise of
// each other at either end don't count, or a ring that doubles back on itself would be cut without
// end.
fn meeting_level(a: Edge, b: Edge, band: Band) -> F64? {
  (first, second) = (band.part_of(a), band.part_of(b))
  (below, above) = (first.start.x - second.start.x, first.end.x - second.end.x)
  swing = min(-min(below, above), max(below, above))
  if swing <= negligible_length or band.top - band.bottom <= negligible_length { return none }

  // The noise is limited both by the edges' width and by their coordinates within the band. So
  // neither a distant origin nor an edge's distant end can hide a crossing.
  parts = first.bounds().union(second.bounds())
  magnitude = max(parts.low.max_abs_component(), parts.high.max_abs_component())
  width = a.bounds().union(b.bounds()).size().x
  if swing <= 6.0 * F64.epsilon() * min(width, magnitude) { return none }

  y = band.bottom + (band.top - band.bottom) * (below / (below - above))
  if band.bottom < y < band.top { y } else { none }
}

// The part of an edge that runs from the band's bottom to its top.
inline fn Band.part_of(self, edge: Edge) -> Edge {
  Edge { start: vec2(x_at(edge, @bottom), @bottom), end: vec2(x_at(edge, @top), @top) }
}
