import math { tau }
import ./polygon { Polygon }
import ../tests/cells
import ../tests/exact
import ../tests/samples
import ../tests/shapes { rectangle, ring }

fn point_in(polygon: Polygon) -> Point? { find_point(EdgeTree.new(polygon)) }

fn finds_inside(polygon: Polygon) -> Bool {
  point_in(polygon) is some(point) and exact.is_strictly_inside(polygon, point)
}

test "a frame's point is in the middle of its wider side" {
  frame = Polygon { outline: rectangle(0, 0, 10, 10), holes: [rectangle(1, 1, 6, 9)] }
  expect point_in(frame) == vec2(8.0, 5.0)
}

test "the widest stretch is chosen, wherever it comes on the line" {
  holes: List<List<Point>> = [rectangle(11, 1, 12, 9), rectangle(16, 1, 18, 9)]
  expect point_in(Polygon { outline: rectangle(10, 0, 20, 10), holes }) == vec2(14.0, 5.0)
}

// Any other line would send it to the bands, which can take cubic time.
test "an outline's own middle is tried first, wherever its holes stick out" (seed: u32) {
  var rng = random.new(seed)
  far = vec2(-rng.float(), rng.float() - 0.5) * [1e2, 1e7, 1e99][rng.below(3)]
  hole = ring([(0, 1), (0, 2)]) + [far]
  expect point_in(Polygon { outline: rectangle(0, 0, 10, 10), holes: [hole] }) == vec2(5.0, 5.0)
}

test "a point is found in the shortest of a thousand bands" {
  left = List.filled_by(1000, i => vec2(-F64(i % 2), F64(i)))
  outline = left + ring([(9, 999), (9, -0.5), (0, -0.5)])
  expect finds_inside(Polygon { outline, holes: [rectangle(-2, 0, 10, 1000)] })
}

test "a point is found when the middle line only meets a vertex or runs along an edge" {
  expect finds_inside(Polygon { outline: ring([(0, 0), (4, 4), (0, 4), (4, 0)]) })
  expect finds_inside(Polygon { outline: ring([(0, 0), (2, 0), (2, 1), (0, 1), (0, 2)]) })
}

// The chink is a diamond around (5, 1), far from the middle of the one band that the vertices make.
test "a point is found when holes leave only a chink between their crossing edges" {
  holes: List<List<Point>> = [
    ring([(3.9, 0), (13.9, 10), (-20, 10), (-20, 0)]),
    ring([(4.1, 0), (14.1, 10), (30, 10), (30, 0)]),
    ring([(5.9, 0), (-4.1, 10), (-20, 10), (-20, 0)]),
    ring([(6.1, 0), (-3.9, 10), (30, 10), (30, 0)]),
  ]

  expect finds_inside(Polygon { outline: rectangle(0, 0, 10, 10), holes })
}

test "a distant hole doesn't hide an inside that only shows once a band is cut" {
  bow_tie = ring([(0, 0), (4, 4), (0, 4), (4, 0)])
  far = each(1e18, -1e100)
  expect finds_inside(Polygon { outline: bow_tie, holes: [ring([(far, far)])] })
}

test "a point is found in a tip of 2e-14 that a hole's long edge leaves" {
  outline = ring([(3, 0), (1, -3), (0, 2), (0, -3), (-1, 3), (3, 3)])
  expect finds_inside(Polygon { outline, holes: [ring([(1, 6), (6, 2), (-1e15, -1e15)])] })
}

test "edges cut a band where they cross, but not where they only differ by rounding" {
  band = Band { bottom: 0, top: 4 }
  rising = Edge { start: vec2(0.0, 0.0), end: vec2(4.0, 4.0) }
  expect meeting_level(rising, Edge { start: vec2(1.0, 0.0), end: vec2(1.0, 4.0) }, band) == 1.0
  expect meeting_level(rising, Edge { start: vec2(1.0, 0.0), end: vec2(9.0, 4.0) }, band) is none
  twin = Edge { start: vec2(1e-15, 0.0), end: vec2(4.0 - 1e-15, 4.0) }
  expect meeting_level(rising, twin, band) is none
}

test "a sliver that's a trillion times as long as it's wide has a point" {
  expect finds_inside(Polygon { outline: ring([(0, 0), (1, 1), (1, 1.0 + 1e-12)]) })
}

test "there's no point in a polygon that has no inside" {
  square = rectangle(0, 0, 4, 4)
  expect point_in(Polygon { outline: ring([(1, 1)]) }) is none
  expect point_in(Polygon { outline: ring([(0, 0), (3, 3), (1, 1)]) }) is none
  expect point_in(Polygon { outline: square + square }) is none
  expect point_in(Polygon { outline: square, holes: [square] }) is none
  expect point_in(Polygon { outline: square, holes: [rectangle(-1, -1, 5, 5)] }) is none
}

test "a point is found in every tangle that has one" (seed: u32) {
  var rng = random.new(seed)
  for _ in 0..20 {
    polygon = samples.tangle(edit rng)
    if point_in(polygon) is some(point) {
      expect exact.is_strictly_inside(polygon, point)
    } else {
      expect cells.roomy_point(polygon) is none
      for _ in 0..2000 {
        expect not polygon.contains(vec2(rng.float(), rng.float()) * 8.0)
      }
    }
  }
}

// Nearly every tangle has some inside on its middle line, which would leave the bands untried.
test "the bands find a point in every tangle that has room, at any scale" (seed: u32) {
  var rng = random.new(seed)
  for _ in 0..10 {
    (scale, offset) = samples.any_placing(edit rng)
    polygon = samples.moved(samples.crowded(edit rng), scale, offset)
    tree = EdgeTree.new(polygon)
    var bands = Bands.new(tree)
    if bands.try_all(tree) is some(point) {
      expect exact.is_strictly_inside(polygon, point)
    } else {
      expect cells.roomy_point(polygon) is none
    }
  }
}

// The model of cells rounds along such edges too, so points at random are tried as well.
test "a point is found wherever there's room, however far the holes reach" (seed: u32) {
  var rng = random.new(seed)
  for _ in 0..10 {
    polygon = samples.far_flung(edit rng)
    if finds_inside(polygon) { continue }
    expect cells.roomy_point(polygon) is none
    bounds = Rect.around(polygon.outline)
    for _ in 0..200 {
      point = bounds.low + bounds.size() * vec2(rng.float(), rng.float())
      expect not (polygon.contains(point) and exact.circle_fits(polygon, point, 1e-12))
    }
  }
}

// Small polygons never get as far as the trapezoids, so these tests call them directly. They may
// only find nothing if the model finds no room either.
fn check_trapezoids(polygon: Polygon) {
  if find_point_in_trapezoids(EdgeTree.new(polygon)) is some(point) {
    expect exact.is_strictly_inside(polygon, point)
  } else {
    expect cells.roomy_point(polygon) is none
  }
}

test "the trapezoids find a point in every tangle that has room, at any scale" (seed: u32) {
  var rng = random.new(seed)
  for _ in 0..10 {
    (scale, offset) = if rng.chance(0.5) { (1.0, 0.0) } else { samples.any_placing(edit rng) }
    polygon = if rng.chance(0.7) { samples.crowded(edit rng) } else { samples.tangle(edit rng) }
    check_trapezoids(samples.moved(polygon, scale, offset))
  }
}

test "the trapezoids find a point however far the holes reach, and among mixed scales" (seed: u32) {
  var rng = random.new(seed)
  for _ in 0..5 {
    check_trapezoids(samples.far_flung(edit rng))
    palette = samples.any_palette(edit rng)
    check_trapezoids(samples.scrambled(edit rng, palette))
  }
}

// A square of 1, under holes that each pass a spot at this distance. So the spot is all that's
// left.
fn pinhole(spot: Point, room: F64, edit rng: random.Rng) -> Polygon {
  (count, phase) = (rng.between(4, 9), [0.0, 1e-15, 1e-8, rng.float()][rng.below(4)])
  holes = List.filled_by(count, i => {
    angle = phase + tau * F64(i) / F64(count)
    rectangle(room, -2.0 - rng.float(), 2, 2.0 + rng.float())
      .map(corner => spot + corner.rotate(vec2(angle.cos(), angle.sin())))
  })

  Polygon { outline: rectangle(0, 0, 1, 1), holes }
}

test "the trapezoids find a pocket that's only just wider than rounding" (seed: u32) {
  var rng = random.new(seed)
  spot = vec2(rng.float(), rng.float()) * 0.8 + 0.1
  polygon = pinhole(spot, each(1e-3, 1e-12, 1.5e-15), edit rng)
  point = find_point_in_trapezoids(EdgeTree.new(polygon))
  expect point is some(found) and exact.is_strictly_inside(polygon, found)
  expect find_point_in_trapezoids(EdgeTree.new(pinhole(spot, -1e-12, edit rng))) is none
}

test "the trapezoids find no point in a flat outline" {
  outline = each(ring([(0, 1), (4, 1), (2, 1)]), ring([(1, 0), (1, 4), (1, 2)]))
  polygon = Polygon { outline, holes: [ring([(0, 0), (3, 3), (2, 0)])] }
  expect find_point_in_trapezoids(EdgeTree.new(polygon)) is none
}

// Slats cover all but the bottom of a square, and make more bands than are tried. The bottom's own
// bands are the shortest.
fn shuttered() -> Polygon {
  slats = List.filled_by(200, i => rectangle(F64(i) - 1.0, 1, F64(i) + 1.0, 201.0 + 2.0 * F64(i)))
  Polygon { outline: rectangle(0, 0, 199, 200), holes: slats }
}

test "a point is found once the bands have given up, and a stray hole doesn't move it" {
  expect finds_inside(shuttered())
  expect point_in(shuttered()) == find_point_in_trapezoids(EdgeTree.new(shuttered()))
  var littered = shuttered()
  littered.holes.insert(each(0, 100, 200), ring([(-9, -9)]))
  expect point_in(littered) == point_in(shuttered())
}

// The wing is halfway up, and its middle is taken by a point or a level seam.
test "a polygon with an inside halfway up keeps the bands' point, however long they take" {
  wing = ring([(199, 99), (211, 99), (211, 100.5), (199, 100.5)])
  var polygon = shuttered()
  polygon.outline = polygon.outline[..2] + wing + polygon.outline[2..]
  polygon.holes.push(each(ring([(205.5, 100)]), ring([(201, 100), (210, 100)])))
  tree = EdgeTree.new(polygon)
  expect find_point(tree) == vec2(205.5, 99.5)
  expect find_point(tree) != find_point_in_trapezoids(tree)
}

test "a line has some inside if any piece between its obstacles does" {
  (obstacle, has_inside) = each(
    (ring([(5, 5)]), true),
    (ring([(0, 5), (9, 5)]), true),
    (ring([(1, 5), (10, 5)]), true),
    (ring([(0, 5), (4, 5), (10, 5)]), false),
    (rectangle(-1, 4, 11, 6), false),
  )
  tree = EdgeTree.new(Polygon { outline: rectangle(0, 0, 10, 10), holes: [obstacle] })
  expect has_inside_on_line(tree, 5) == has_inside
}
