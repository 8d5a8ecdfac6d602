// An index of a polygon's edges, so that a question about one point only reads a few of them.
// It leaves out any hole that lies clear of the outline's bounds.

import ./bounds_tree { BoundsTree, Group }
import ./figure { Measure }
import ./plane { Edge, Point, Rect, are_in_range }
import ./polygon { Location, Polygon, edge_from, is_surrounded }

const edges_per_run = 8

// The outline is ring 0, and the holes follow it.
pub const outline_ring = 0

pub type EdgeTree {
  pub readonly outline_bounds: Rect,
  edges: List<Edge>,
  // Each ring, by its number.
  rings: List<Ring>,
  // The runs in the order of `edges`. So a node whose runs are all of one ring bounds an unbroken
  // chain of its edges.
  chains: BoundsTree<Run>,
  // The same runs with neighbors together, whichever rings they're from. An outline's runs already
  // keep neighbors together, so it's only built if there are holes.
  regrouped: BoundsTree<Run>?,
  // The holes' numbers, with neighbors together.
  holes: BoundsTree<Size>,
}

// A few edges that follow each other round one ring, and so lie close together.
data Run { ring: Size, first: Size, end: Size, bounds: Rect }

// Its edges are from `first` to `end`, and its runs from `first_run` to `end_run` of the chains.
data Ring {
  first: Size = 0,
  end: Size = 0,
  first_run: Size = 0,
  end_run: Size = 0,
  bounds: Rect = Rect.empty(),
}

pub data Nearest { edge: Edge, distance: F64 }

// The points that are indexed under a ring's number.
spec fn ring_at(polygon: Polygon, ring: Int) -> [Point] {
  if ring == 0 {
    polygon.outline
  } else if 1 <= ring <= polygon.holes.size
      and not is_stray(polygon.holes[ring - 1], Rect.around(polygon.outline)) {
    polygon.holes[ring - 1]
  } else {
    []
  }
}

spec fn is_edge_of(points: [Point], edge: Edge) -> Bool { is_early_edge(points, points.size, edge) }

// Whether the edge leaves one of the ring's first `count` points.
spec fn is_early_edge(points: [Point], count: Int, edge: Edge) -> Bool {
  any vertex in 0..points.size {
    vertex < count
      and identical(edge.start, points[vertex])
      and identical(edge.end, points[if vertex == points.size - 1 { 0 } else { vertex + 1 }])
  }
}

spec fn is_filed(edges: [Edge], runs: [Run], ring: Int, edge: Edge) -> Bool {
  any run in runs {
    run.ring == ring and is_between(edges, run.first, run.end, edge)
  }
}

spec fn is_between(edges: [Edge], first: Int, end: Int, edge: Edge) -> Bool {
  any at in 0..edges.size { first <= at < end and identical(edges[at], edge) }
}

pub fn EdgeTree.new(polygon: Polygon) -> EdgeTree {
  require not polygon.outline.is_empty()

  // Each edge is filed under its own ring's number, unless it's a stray hole's. Nothing else is.
  claim every ring: Size, edge: Edge {
    is_filed(result.edges, result.nearby().items, ring, edge)
      == is_edge_of(ring_at(polygon, ring), edge)
  }

  var edges = List<Edge>(), runs = List<Run>()
  edges.reserve(polygon.outline.size + polygon.holes.sum(hole => hole.size))
  add_ring(edit edges, edit runs, outline_ring, polygon.outline)
  outline_bounds = Rect.around(polygon.outline)
  for index, hole in polygon.holes {
    invariant every ring: Size, edge: Edge {
      is_filed(edges, runs, ring, edge)
        == (ring <= index and is_edge_of(ring_at(polygon, ring), edge))
    }

    if not is_stray(hole, outline_bounds) { add_ring(edit edges, edit runs, index + 1, hole) }
  }

  rings = rings_of(runs, polygon.holes.size + 1)
  var regrouped: BoundsTree<Run>? = none, hole_order = List<Size>()
  has_holes = runs.last()?.ring != outline_ring
  if has_holes {
    sorted = in_curve_order(runs, outline_bounds)
    hole_order = holes_among(sorted, rings)
    regrouped = BoundsTree.new(sorted, run => run.bounds)
  }

  chains = BoundsTree.new(runs, run => run.bounds)
  holes = BoundsTree.new(hole_order, hole => rings[hole].bounds)
  EdgeTree { outline_bounds, edges, rings, chains, regrouped, holes }
}

// A ring that has no runs is left empty.
fn rings_of(runs: [Run], count: Int) -> List<Ring> {
  var rings = List.filled(count, Ring {})
  for index, run in runs {
    edit ring = rings[run.ring]
    if ring.first == ring.end { ring = Ring { first: run.first, first_run: index } }
    ring.end = run.end
    ring.end_run = index + 1
    ring.bounds = ring.bounds.union(run.bounds)
  }

  rings
}

// Each hole comes where its first run does.
fn holes_among(runs: [Run], rings: [Ring]) -> List<Size> {
  runs.filter_map(run => {
    if run.ring != outline_ring and run.first == rings[run.ring].first { run.ring } else { none }
  })
}

// Whether a hole lies clear of its outline's bounds. It then takes nothing from the inside, and
// indexing it would only coarsen the rounding, which grows with the tree's bounds.
fn is_stray(hole: [Point], outline_bounds: Rect) -> Bool {
  claim if result and are_in_range(hole) {
    every point: Point {
      if outline_bounds.holds(point) { not is_surrounded(point, hole) }
    }
  }

  not Rect.around(hole).touches(outline_bounds)
}

fn add_ring(edit edges: List<Edge>, edit runs: List<Run>, ring: Size, points: [Point]) {
  proved require every run in runs { run.end <= edges.size }

  claim every run in runs { run.end <= edges.size }
  claim every other: Size, edge: Edge {
    is_filed(edges, runs, other, edge)
      == (is_filed(old edges, old runs, other, edge)
        or (other == ring and is_edge_of(points, edge)))
  }

  for start in 0..points.size by edges_per_run {
    invariant every other: Size, edge: Edge {
      is_filed(edges, runs, other, edge)
        == (is_filed(old edges, old runs, other, edge)
          or (other == ring and is_early_edge(points, start, edge)))
    }

    first = edges.size
    var bounds = Rect.empty()
    for vertex in start..min(start + edges_per_run, points.size) {
      edge = edge_from(points, vertex)
      edges.push(edge)
      bounds = bounds.union(edge.bounds())
    }

    runs.push(Run { ring, first, end: edges.size, bounds })
  }
}

// Sorts the runs along a curve that fills the area. One that's outside counts as on its border.
fn in_curve_order(runs: [Run], area: Rect) -> List<Run> {
  claim every run in runs {
    any other in result { identical(run, other) }
  }

  claim every run in result {
    any other in runs { identical(run, other) }
  }

  var keyed =
    runs.map(run => (hilbert_position((run.bounds.center() - area.low) / area.span()), run))
  keyed.sort_by_int(((position, _)) => position)
  keyed.map(((_, run)) => run)
}

// How far along a Hilbert curve through the unit square the point is.
fn hilbert_position(point: Point) -> Int {
  last = 0xffff
  var x = (point.x * F64(last)).to_int_clamped(0, last)
  var y = (point.y * F64(last)).to_int_clamped(0, last)
  var position = 0
  for bit in reverse 0..16 {
    (right, up) = ((x >> bit) & 1, (y >> bit) & 1)
    position = position * 4 + ((3 * right) ^ up)
    if up == 0 {
      (x, y) = if right == 1 { (last - y, last - x) } else { (y, x) }
    }
  }

  position
}

// The tree to ask about what's near a point or an area.
fn EdgeTree.nearby(self) -> read BoundsTree<Run> { @regrouped else @chains }

// The bounds of the indexed rings, including any hole that sticks out of the outline.
pub fn EdgeTree.bounds(self) -> Rect { @nearby().bounds() }

// The rings that have edges in the index.
pub fn EdgeTree.ring_numbers(self) -> List<Size> { [outline_ring] + @holes.items }

pub fn EdgeTree.edges_of(self, ring: Size) -> [Edge] {
  @edges[@rings[ring].first..@rings[ring].end]
}

pub fn EdgeTree.nearest(self, point: Point, figure: any Measure) -> Nearest {
  var best = Nearest { edge: @edges[0], distance: figure.distance_to_edge(point, @edges[0]) }
  find_nearer(@nearby(), @edges, bounds_tree.root, point, figure, edit best)
  best
}

// allow(deep-input): The tree is balanced, so its depth is the logarithm of its size.
fn find_nearer(
  tree: BoundsTree<Run>,
  edges: [Edge],
  node: Size,
  point: Point,
  figure: any Measure,
  edit best: Nearest,
) {
  require node >= bounds_tree.root

  claim terminates
  decreases tree.nodes.size - node

  if tree.item_at(node) is some(run) {
    for edge in edges[run.first..run.end] {
      distance = figure.distance_to_edge(point, edge)
      if distance < best.distance { best = Nearest { edge, distance } }
    }

    return
  }

  // The nearer child goes first, since what it finds often rules out the other.
  left = figure.distance_to_rect(point, tree.nodes[2 * node])
  right = figure.distance_to_rect(point, tree.nodes[2 * node + 1])
  (nearer, near, far) = if right < left { (1, right, left) } else { (0, left, right) }
  if near < best.distance {
    find_nearer(tree, edges, 2 * node + nearer, point, figure, edit best)
  }

  if far < best.distance {
    find_nearer(tree, edges, 2 * node + 1 - nearer, point, figure, edit best)
  }
}

// Calls visit with a ring and one of its edges, for at least the edges that touch the area.
pub fn EdgeTree.each_near(self, area: Rect, visit: fn(Size, Edge)) {
  _ = @nearby().all_near(area, run => {
    for edge in @edges[run.first..run.end] { visit(run.ring, edge) }
    true
  })
}

// Gives the same answer as the polygon's own `contains`.
pub fn EdgeTree.contains(self, point: Point) -> Bool {
  @holes.all_near(Rect { low: point, high: point }, hole => @locate(point, hole) == :outside)
    and @locate(point, outline_ring) == :inside
}

// Says where a point is, by one ring alone.
//
// It casts a ray to the right, but only opens the chains whose bounds hold the point. One that's
// wholly to the right is crossed an odd number of times just when its ends are on opposite sides
// of the ray. So the cost doesn't grow with how many edges the ray crosses.
pub fn EdgeTree.locate(self, point: Point, number: Size) -> Location {
  (ring, spot) = (@rings[number], Rect { low: point, high: point })
  var next_run = ring.first_run, is_inside = false
  while next_run < ring.end_run {
    Group { count, bounds } = @chains.group_clear_of(spot, next_run, ring.end_run)
    if bounds.touches(spot) {
      for edge in @chain_from(next_run, count) {
        match edge.hit_by_ray(point) {
          :misses => {}
          :crosses => is_inside = not is_inside
          :starts_on_edge => return :on_ring
        }
      }
    } else if bounds.low.y <= point.y < bounds.high.y and bounds.low.x > point.x {
      chain = @chain_from(next_run, count)
      chord = Edge { start: chain[0].start, end: chain[chain.size - 1].end }
      if chord.spans_level(point.y) { is_inside = not is_inside }
    }

    next_run += count
  }

  if is_inside { :inside } else { :outside }
}

// The edges of some runs that follow each other.
inline fn EdgeTree.chain_from(self, first_run: Size, count: Size) -> [Edge] {
  @edges[@chains.items[first_run].first..@chains.items[first_run + count - 1].end]
}
