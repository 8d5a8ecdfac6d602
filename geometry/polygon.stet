// Polygons with holes, and the plain definition of their inside.

import ./plane { Edge, Point }

// The outline and each hole is a ring of points. A ring may run either way round, and needn't
// repeat its first point at the end.
pub data Polygon { outline: List<Point>, holes: List<List<Point>> = [] }

pub type Location = inside | on_ring | outside

// Whether the point is strictly inside the outline and strictly outside every hole. Where a ring
// crosses itself, the parts that it goes round an even number of times are outside it.
pub fn Polygon.contains(self, point: Point) -> Bool {
  claim if result { point.is_finite() and is_surrounded(point, @outline) }

  point.is_finite()
    and locate(point, @outline) == :inside
    and @holes.all(hole => locate(point, hole) == :outside)
}

// The ring isn't wholly to one side of the point.
pub spec fn is_surrounded(point: Point, ring: [Point]) -> Bool {
  not (every vertex in ring { vertex.x < point.x })
    and not (every vertex in ring { vertex.x > point.x })
    and not (every vertex in ring { vertex.y < point.y })
    and not (every vertex in ring { vertex.y > point.y })
}

// Returns the edge that leaves a ring's vertex.
pub fn edge_from(ring: [Point], vertex: Size) -> Edge {
  require vertex < ring.size

  Edge { start: ring[vertex], end: ring[if vertex + 1 < ring.size { vertex + 1 } else { 0 }] }
}

fn locate(point: Point, ring: [Point]) -> Location {
  claim if result == :inside { is_surrounded(point, ring) }

  var is_inside = false
  for vertex in 0..ring.size {
    invariant if is_inside {
      not (every other in ring { other.x < point.x })
        and not (every other in ring { other.y < point.y })
        and not (every other in ring { other.y > point.y })
    }

    // A ray from the left of the ring has crossed it an even number of times whenever the ring is
    // back on the side of the ray where it began.
    invariant if ring.size > 0 and every other in ring { other.x > point.x } {
      is_inside
        == ((ring[0].y > point.y)
          != (ring[if vertex < ring.size { vertex } else { 0 }].y > point.y))
    }

    match edge_from(ring, vertex).hit_by_ray(point) {
      :misses => {}
      :crosses => is_inside = not is_inside
      :starts_on_edge => return :on_ring
    }
  }

  if is_inside { :inside } else { :outside }
}
