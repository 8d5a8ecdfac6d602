// Polygons with holes, and the plain definition of their inside.

import ./plane { Edge, Point }

// The outline and each hole is a ring of points. A ring may run either way round, and needn't
// repeat its first point at the end.
pub data Polygon { outline: List<Point>, holes: List<List<Point>> = [] }

type Place = inside | on_ring | outside

// Whether the point is strictly inside the outline and strictly outside every hole. Where a ring
// crosses itself, the parts that it goes round an even number of times are outside it.
pub fn Polygon.contains(self, point: Point) -> Bool {
  point.is_finite()
    and locate(point, @outline) == :inside
    and @holes.all(hole => locate(point, hole) == :outside)
}

// Returns the edge that leaves a ring's vertex.
pub fn edge_from(ring: [Point], vertex: Size) -> Edge {
  require vertex < ring.size

  Edge { start: ring[vertex], end: ring[if vertex + 1 < ring.size { vertex + 1 } else { 0 }] }
}

fn locate(point: Point, ring: [Point]) -> Place {
  var is_inside = false
  for vertex in 0..ring.size {
    match edge_from(ring, vertex).hit_by_ray(point) {
      :misses => {}
      :crosses => is_inside = not is_inside
      :starts_on_edge => return :on_ring
    }
  }

  if is_inside { :inside } else { :outside }
}
