import random
import ../tests/exact
import ../tests/samples
import ../tests/shapes { rectangle, ring }

test "a triangle's center of area is the mean of its corners" {
  expect of(ring([(0, 0), (36, 0), (0, 27)])) == vec2(12.0, 9.0)
}

test "a center of area doesn't depend on how the ring is written" {
  letter_l = ring([(0, 0), (6, 0), (6, 2), (2, 2), (2, 8), (0, 8)])
  first = each(0..6)
  shifted = letter_l[first..] + letter_l[..first]
  expect of(each(shifted, shifted.reversed(), shifted + [shifted[0]])) == vec2(2.0, 3.0)
  expect of(letter_l + ring([(0, 2), (0, 1), (0, 1)])) == vec2(2.0, 3.0)
}

// The lobes have areas of 1 and 9, and their centers at 1/3 and 3.
test "a part that a ring goes round the other way counts as negative" {
  center = of(ring([(0, -1), (4, 3), (4, -3), (0, 1)])) else panic("the lobes differ")
  expect center == vec2(10.0 / 3.0, 0.0)
}

test "a ring with no signed area has no center" {
  bow_tie = ring([(0, 0), (10, 10), (10, 0), (0, 10)])
  expect of(each(bow_tie, ring([(0, 0), (1, 1), (2, 2)]), ring([(3, 4)]), ring([]))) is none
}

// The outer lobes cancel the inner one, and by symmetry their moments cancel too. So dividing one
// rounding error by another could give a point inside.
test "a signed area that's only the coordinates' rounding gives no center" (seed: u32) {
  var rng = random.new(seed)
  lobes = ring([(-4, -2), (0, 2), (4, -2), (4, 2), (0, -2), (-4, 2)])
  offset = vec2(rng.float(), rng.float()) * [0.0, 1e3, 5e6, 1e12][rng.below(4)]
  stretch = vec2(0.1 + rng.float(), 0.1 + rng.float())
  expect of(lobes.map(point => point * stretch + offset)) is none
}

test "a rectangle has its center at any scale, even a different one on each axis" {
  (width, height) = (each(1e-200, 1e-150, 1.0, 1e100), each(1e-200, 1e-150, 1.0, 1e100))
  expect is_near(of(rectangle(0, 0, width, height)), vec2(width, height) / 2.0)
}

test "a slanted sliver has its center, though it's 1e14 times as long as it's wide" {
  sliver = ring([(0.1, 0.3), (8e13, 6e13), (8e13 - 0.6, 6e13 + 0.8), (-0.5, 1.1)])
  expect is_near(of(sliver), exact.centroid(sliver) else panic("it has an area"))
}

fn is_near(found: Point?, known: Point) -> Bool {
  found is some(point)
    and point.x.is_near(known.x, 1e-15 * known.x.abs())
    and point.y.is_near(known.y, 1e-15 * known.y.abs())
}

// A grid's coordinates are whole numbers, so its areas are either 0 or far above rounding.
test "a tangle has a center just when exact arithmetic says so" (seed: u32) {
  var rng = random.new(seed)
  (power, offset) = [(0, 0.0), (-500, 0.0), (320, 0.0), (0, 5e6), (0, -3e11)][rng.below(5)]
  outline = samples.moved(samples.tangle(edit rng), F64(1).ldexp(power), offset).outline
  if exact.centroid(outline) is some(known) {
    expect is_near(of(outline), known)
  } else {
    expect of(outline) is none
  }
}

test "any center is within rounding of the exact one, at the ends of F64's range" (seed: u32) {
  var rng = random.new(seed)
  (scale, offset) = samples.any_placing(edit rng)
  outline = samples.moved(samples.tangle(edit rng), scale, offset).outline
  center = of(outline) else return
  expect is_near(center, exact.centroid(outline) else panic("it has a signed area"))
}
