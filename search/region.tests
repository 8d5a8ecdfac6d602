import random
import vectors { vec2 }
import ../geometry/angles { level }
import ../tests/exact
import ../tests/samples
import ../tests/shapes { rectangle, ring }

fn region_of(polygon: Polygon, figure: Figure) -> Region {
  Region.of([polygon], 0, figure, level) else panic("the polygon has an inside")
}

test "a polygon with no inside has no region" {
  outline = ring([(0, 0), (1, 1), (2, 2)])[..each(0..=3)]
  expect Region.of([Polygon { outline }], 0, :circle, level) is none
}

test "a polygon's bounds limit what fits in it" {
  polygon = Polygon { outline: rectangle(0, 0, 10, 4) }
  expect region_of(polygon, :circle).cover() == Rect { low: vec2(0.0, 0.0), high: vec2(10.0, 10.0) }
  expect region_of(polygon, :circle).ceiling().is_near(2.0, 1e-12)
  expect region_of(polygon, :box(vec2(1.0, 0.5))).ceiling().is_near(4.0, 1e-12)
  expect region_of(polygon, :box(vec2(1.0, 0.1))).ceiling().is_near(5.0, 1e-12)
}

test "a box's squares have its proportions" {
  region = region_of(Polygon { outline: rectangle(0, 0, 10, 4) }, :box(vec2(1.0, 0.25)))
  expect region.cover() == Rect { low: vec2(0.0, 0.0), high: vec2(16.0, 4.0) }
}

test "a square that's clear of the polygon can hold nothing, even for a long box" {
  region = region_of(Polygon { outline: rectangle(0, 0, 4, 10) }, :box(vec2(1.0, 0.01)))
  finding = region.examine(Rect { low: vec2(5.0, 5.0), high: vec2(6.0, 5.01) }, region.range, 0)
  expect finding.ceiling < 0.0 and finding.candidate is none
}

test "a square that's off a strip's middle still yields a point on that middle" {
  region = region_of(Polygon { outline: rectangle(0, 0, 100, 10) }, :circle)
  finding = region.examine(Rect { low: vec2(40.0, 2.0), high: vec2(44.0, 6.0) }, region.range, 0)
  expect finding.candidate is some(found) and found.anchor.y.is_near(5, 1e-12)
  expect finding.ceiling.is_near(5, 1e-12)
}

// It goes down one path of ever smaller squares. Their corners are the likeliest to break a
// ceiling.
test "candidates fit, and no point in a square beats its ceiling" (seed: u32) {
  var rng = random.new(seed)
  polygon = samples.tangle(edit rng)
  figure = samples.any_figure(edit rng)
  region = Region.of([polygon], 0, figure, level) else return
  first = region.first_candidate()
  expect exact.fits(polygon, figure, first.clearance, first.anchor)

  var square = region.cover()
  for _ in 0..6 {
    finding = region.examine(square, region.range, 0)
    if finding.candidate is some(found) {
      expect exact.fits(polygon, figure, found.clearance, found.anchor)
    }

    ceiling = max(min(finding.ceiling, region.ceiling()), 0.0)
    for across in [
      vec2(0.0, 0.0),
      vec2(0.0, 1.0),
      vec2(1.0, 0.0),
      vec2(1.0, 1.0),
      vec2(rng.float(), rng.float()),
    ] {
      point = square.low + (square.high - square.low) * across
      expect not exact.fits(polygon, figure, ceiling, point)
    }

    square = square.quarters()[rng.below(4)]
  }
}

test "across a slanted strip, a whole span of angles gets the ceiling of its best one" {
  strip = Polygon { outline: ring([(0, 0), (800, 600), (794, 608), (-6, 8)]) }
  angles = Angles { least: 20, greatest: 60 }
  region = Region.of([strip], 0, :box(vec2(1.0, 0.125)), angles) else panic("it has an inside")
  finding = region.examine(Rect { low: vec2(396.0, 303.0), high: vec2(399.0, 306.0) }, angles, 0)
  expect finding.ceiling.is_near(40, 1e-9) and finding.cut == :angles
}

// It closes in on the first candidate, so that the squares and the spans both get small.
test "turned candidates fit, and nothing in a square or its span beats its ceiling" (seed: u32) {
  var rng = random.new(seed)
  (polygon, sides) = (samples.tangle(edit rng), samples.any_sides(edit rng))
  region = Region.of([polygon], 0, :box(sides), samples.any_angles(edit rng)) else return
  first = region.first_candidate()
  expect first.angle == region.range.home()

  var square = region.cover(), angles = region.range
  for _ in 0..10 {
    finding = region.examine(square, angles, 0)
    found = finding.candidate else first
    expect exact.Turn.by(found.angle).fits(polygon, found.anchor, sides * found.clearance * 2.0)

    extent = sides * max(min(finding.ceiling, region.ceiling()), 0.0) * 2.0
    turn = exact.Turn.by(samples.angle_in(angles, edit rng))
    expect not turn.fits(polygon, first.anchor, extent)
    expect not square.corners().any(corner => turn.fits(polygon, corner, extent))

    if rng.chance(0.3) {
      angles = angles.quarters()[rng.below(4)]
    } else {
      quarters = square.quarters()
      square = quarters.first_where(part => part.touches(Rect.around([first.anchor])))
        else panic("the quarters cover the square")
    }
  }
}
