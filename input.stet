// Refuses a call's bad input.

part of deepest

// Scales a box so that its longer side is 1.
fn sides_of(width: F64, height: F64) -> Point fails Problem {
  sides = vec2(width, height) / max(width, height)
  is_sound = width > 0.0 and height > 0.0 and sides.is_finite()
  if not is_sound or min(sides.x, sides.y) < 1.0 / max_magnitude { fail :bad_proportions }
  sides
}

fn check_input(shape: [Polygon], tolerance: F64, budget: Int) fails Problem {
  if tolerance.is_nan() or tolerance < 0.0 { fail :bad_tolerance }
  if budget < 0 { fail :bad_budget }
  if first_bad_point(shape) is some(vertex) { fail :bad_point(vertex) }
}

fn first_bad_point(shape: [Polygon]) -> Vertex? {
  claim (result is none) == every polygon in shape { has_sound_points(polygon) }
  claim if result is some(vertex) {
    point_at(vertex, shape) is some(point) and not is_in_range(point)
  }

  for polygon, rings in shape {
    if rings.outline.find_where(is_out_of_range) is some(index) {
      return Vertex { polygon, hole: none, index }
    }

    for hole, points in rings.holes {
      if points.find_where(is_out_of_range) is some(index) {
        return Vertex { polygon, hole, index }
      }
    }
  }

  none
}

// A NaN is out of range too.
fn is_out_of_range(point: Point) -> Bool {
  not (point.x.abs() <= max_magnitude and point.y.abs() <= max_magnitude)
}
