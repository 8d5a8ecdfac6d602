import random
import vectors { vec2 }
import ../tests/exact
import ../tests/samples
import ../tests/shapes { rectangle, ring, round }
import ./figure { Figure }
import ./turned { TurnedBox }

// Some have many vertices, so that the tree has several levels.
fn any_polygon(edit rng: random.Rng) -> Polygon {
  samples.tangle(edit rng, max_vertices: if rng.chance(0.5) { 8 } else { 100 })
}

test "the tree and the polygon agree on what's inside" (seed: u32) {
  var rng = random.new(seed)
  polygon = any_polygon(edit rng)
  tree = EdgeTree.new(polygon)
  for _ in 0..100 {
    point = samples.grid_point(edit rng)
    expect tree.contains(point) == polygon.contains(point)
  }
}

test "the tree and the polygon agree among many holes that overlap" (seed: u32) {
  var rng = random.new(seed)
  polygon = samples.riddled(edit rng)
  tree = EdgeTree.new(polygon)
  for _ in 0..100 {
    point = vec2(rng.float(), rng.float()) * 8.0
    expect tree.contains(point) == polygon.contains(point)
  }
}

// It wanders over a grid in small steps, so most of its chains are clear of any one point.
fn wandering_ring(edit rng: random.Rng) -> List<Point> {
  var at = vec2(4.0, 4.0)
  List.filled_by(rng.between(1, 300), _ => {
    at += vec2(F64(rng.between(-1, 1)), F64(rng.between(-1, 1))) / 2.0
    at
  })
}

test "the tree and the polygon agree on long rings, wherever each starts among the runs" (
  seed: u32,
) {
  var rng = random.new(seed)
  holes = List.filled_by(rng.below(4), _ => wandering_ring(edit rng))
  outline = each(wandering_ring(edit rng), rectangle(-9, -9, 19, 19))
  polygon = Polygon { outline, holes }
  tree = EdgeTree.new(polygon)
  for _ in 0..100 {
    point = samples.grid_point(edit rng) + vec2(F64(rng.below(2)), F64(rng.below(2))) / 8.0
    expect tree.contains(point) == polygon.contains(point)
  }
}

fn edges_of(polygon: Polygon) -> List<Edge> {
  exact.all_sides(polygon).map(((start, end)) => Edge { start, end })
}

// Leaves out the holes that lie wholly to one side of the outline.
fn without_strays(polygon: Polygon) -> Polygon {
  sides = ring([(1, 0), (-1, 0), (0, 1), (0, -1)])
  holes = polygon.holes.filter(hole => {
    not sides.any(side => hole.all(a => polygon.outline.all(b => a.dot(side) > b.dot(side))))
  })

  Polygon { ..polygon, holes }
}

test "the tree finds as near an edge as trying them all does" (seed: u32) {
  var rng = random.new(seed)
  polygon = each(any_polygon(edit rng), samples.riddled(edit rng))
  tree = EdgeTree.new(polygon)
  figure = each(Figure.circle, :box(vec2(1.0, 0.25)))
  for _ in 0..20 {
    point = samples.grid_point(edit rng)
    edges = edges_of(if polygon.contains(point) { polygon } else { without_strays(polygon) })
    nearest = tree.nearest(point, figure)
    expect edges.has(nearest.edge)
    expect nearest.distance == figure.distance_to_edge(point, nearest.edge)
    least = nearest.distance
      - figure.rounding_error(Rect { low: vec2(-1.0, -1.0), high: vec2(9.0, 9.0) }) / 2.0
    expect edges.all(edge => figure.distance_to_edge(point, edge) >= least)
  }
}

test "the tree finds the nearest edge for a turned box too" (seed: u32) {
  var rng = random.new(seed)
  polygon = each(any_polygon(edit rng), samples.riddled(edit rng))
  (tree, edges) = (EdgeTree.new(polygon), edges_of(without_strays(polygon)))
  for _ in 0..10 {
    box = TurnedBox.new(samples.any_sides(edit rng), samples.any_angle(edit rng))
    point = samples.grid_point(edit rng)
    nearest = tree.nearest(point, box)
    expect edges.has(nearest.edge) and nearest.distance == box.distance_to_edge(point, nearest.edge)
    error = turned.rounding_error(box.sides, Rect { low: vec2(-1.0, -1.0), high: vec2(9.0, 9.0) })
    expect edges.all(edge => box.distance_to_edge(point, edge) >= nearest.distance - error / 4.0)
  }
}

// A square of 65 with 1,024 small holes, in no order.
fn sieve(edit rng: random.Rng) -> Polygon {
  var holes = List.filled_by(1024, i => {
    (x, y) = (F64(i % 32 * 2 + 1), F64(i / 32 * 2 + 1))
    rectangle(x, y, x + 1.0, y + 1.0)
  })

  rng.shuffle(edit holes)
  Polygon { outline: rectangle(0, 0, 65, 65), holes }
}

test "holes that come in no order are still indexed by where they are" {
  var rng = random.new(1)
  tree = EdgeTree.new(sieve(edit rng))

  // Sixteen neighbors in the list span about 8 units. Sixteen at random would span nearly 64.
  expect tree.nearby().nodes[128..192].sum(node => node.span()) / 64.0 < 12.0
}

// A question about a point has to enter at least these. A sieve's tree has 12 levels.
fn EdgeTree.nodes_over(self, point: Point) -> Size {
  @nearby().nodes.count(node => node.touches(Rect { low: point, high: point }))
}

test "a hole with one vertex at the origin doesn't spoil the index of a field that's far from it" {
  var rng = random.new(1)
  var field = samples.moved(sieve(edit rng), 1, 5e6)
  field.holes[0][0] = vec2(0.0, 0.0)
  expect EdgeTree.new(field).nodes_over(vec2(5e6 + 30.5, 5e6 + 30.5)) <= 48
}

test "few nodes lie over any point, however far some holes stick out" (seed: u32) {
  var rng = random.new(seed)
  var field = sieve(edit rng)
  for hole in 0..rng.between(1, 3) {
    distance = [1e3, 1e7, 1e18, 1e99][rng.below(4)]
    field.holes[hole][0] = vec2(rng.float() - 0.5, rng.float() - 0.5) * distance
  }

  // The outline and each long hole may add a path from the root, and the small holes a few more.
  expect EdgeTree.new(field).nodes_over(vec2(rng.float(), rng.float()) * 65.0) <= 8 * 12
}

test "a question about a small area reads only a few of many edges" {
  tree = EdgeTree.new(Polygon { outline: round(4096, 100) })
  corner = each(vec2(70.0, 70.0), vec2(-71.0, -71.0))
  var visited = 0
  tree.each_near(Rect { low: corner, high: corner + vec2(1.0, 1.0) }, (_, _) => visited += 1)
  expect 0 < visited <= 32
}

test "a polygon that's all one point can be indexed" {
  point = vec2(2.0, 2.0)
  tree = EdgeTree.new(Polygon { outline: [point], holes: [[], [point]] })
  expect not tree.contains(point) and tree.nearest(vec2(5.0, 6.0), Figure.circle).distance == 5.0
}
