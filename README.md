# deepest
Finds the point inside a shape that's farthest from its edges, or the best center for a box of given proportions, level or turned. Use it to place a label or a marker, since the centroid of a crescent or a ring falls outside it.

Add it to a Stet project with `stet add PATH/TO/THIS/FOLDER local/deepest`.

```stet
import vectors { vec2 }
import local/deepest { Polygon }

fn main() {
  park = Polygon {
    outline: [vec2(0.0, 0.0), vec2(100.0, 0.0), vec2(100.0, 60.0), vec2(0.0, 60.0)],
    holes: [[vec2(30.0, 20.0), vec2(90.0, 20.0), vec2(60.0, 50.0)]],
  }

  marker = deepest.largest_circle([park], tolerance: 0.01, budget: 10_000)
  Console.print("marker at {marker.anchor.x.round()}, {marker.anchor.y.round()}")
  Console.print("radius {marker.clearance.to_fixed(1)}")

  label = deepest.largest_box([park], width: 4, height: 1, tolerance: 0.01, budget: 10_000)
  Console.print("label of {label.width.round()} by {label.height.round()}")
  if label.ending != :within_tolerance { Console.print("it could be {label.gap} better") }
}
```

A shape is a list of polygons, and the answer is the best spot in any one of them. The search covers each with a square, bounds the clearance that a square could hold, and keeps splitting the most promising. For `largest_box`, whose sides are parallel to the axes, the squares are stretched to the box's proportions. These two calls return a `Spot`:

| Field | What it is |
|-|-|
| `anchor` | The center of the circle or box |
| `polygon` | The position in the list of the polygon that it's in |
| `clearance` | The circle's radius, or half of the box's longer side. The tolerance and the gap measure this |
| `width`, `height` | The size of the box, or the circle's diameter |
| `gap` | No other spot's clearance is larger by more than this |
| `squares_examined` | How much of the budget was used |
| `ending` | `:within_tolerance`, `:out_of_budget`, `:out_of_precision` if the tolerance is finer than an F64 can resolve, or `:widened_by_move` if you prefer the middle (see below) |

Even a budget of 0 gets an anchor inside. A call fails with a `Problem` if the shape has no inside, a setting is negative or NaN, a box's side isn't positive and finite, or a coordinate or the box's ratio is beyond 1e100.

## A label that turns
`largest_turned_box` finds the best center and angle together. In this parcel, which is 100 by 10, a level label would be 14 wide, and a turned one is 80.

```stet
import vectors { vec2 }
import local/deepest { Polygon }

fn main() {
  parcel = Polygon {
    outline: [vec2(0.0, 0.0), vec2(80.0, 60.0), vec2(74.0, 68.0), vec2(-6.0, 8.0)],
  }

  label = deepest.largest_turned_box(
    [parcel],
    width: 8,
    height: 1,
    least_angle: -90,
    greatest_angle: 90,
    tolerance: 0.1,
    budget: 100_000,
  )
  Console.print("{label.width.round()} by {label.height.round()}, at {label.angle.round()} degrees")
  for corner in label.corners { Console.print("{corner.x.round()}, {corner.y.round()}") }
  if label.ending != :within_tolerance { Console.print("it could be {label.gap} better") }
}
```

Every angle in the range is allowed, ends included, and equal ends fix the angle. The call fails with `:bad_angles` unless -90 ≤ least ≤ greatest ≤ 90. It returns a `TurnedSpot`, which has a `Spot`'s fields and two more. Its `width` and `height` are the box's own sides, and its `gap` speaks for every allowed angle.

| Field | What it is |
|-|-|
| `angle` | The direction of the box's width, in degrees. 0 is along the x axis, and 90 along the y axis |
| `corners` | A ring that you can draw, or pass as a hole to keep the next label clear. It starts at the corner that would have the least x and y at angle 0, and goes along the width first |

A tilted label is harder to read. So the answer is at exactly the *home angle*, the allowed one that's nearest to 0, unless its box is larger than any that fits anywhere in the shape at that angle. That holds however the search ends, so a small budget may leave a label at the home angle.

One budget covers the whole call. Each look at a square, for one angle or a span of them, counts as one, and up to three of the budget go unused. The clearance is rounded down, and the bound behind the gap up, each by about 1e-14 of the polygon's size plus 4e-150, times the ratio of the box's sides. A corner is right to within 1e-15 of the clearance plus the anchor's distance from the origin, so it can lie that far outside.

## Preferring the middle
In a long parcel many spots tie, and you get the first that's found. Pass `prefer_middle: true` to any of the three calls to get the middle instead, when it's about as good.

```stet
import vectors { vec2 }
import local/deepest { Polygon }

fn main() {
  parcel = Polygon {
    outline: [vec2(0.0, 0.0), vec2(80.0, 60.0), vec2(74.0, 68.0), vec2(-6.0, 8.0)],
  }

  marker = deepest.largest_circle([parcel], tolerance: 0.1, budget: 10_000, prefer_middle: true)
  Console.print("marker at {marker.anchor.x}, {marker.anchor.y}")  // 37, 34
}
```

The search runs as usual. However it ends, the same figure is then tried at the same angle, at the middle of the polygon that won. That's the center of area of its outline, which holes don't shift. The move may cost the tolerance plus that polygon's *resolution*, and no more. The resolution is the search's estimate of its rounding, so a rectangle gets its middle even at a tolerance of 0. For a circle it's about 2e-14 of the polygon's size plus 7e-16 of its largest coordinate, and NOTES.md gives it for a box. If the anchor moves, the size, corners, gap and ending describe the new spot. The polygon, the angle and the count of squares never change.

Otherwise you get the same answer as with the option off. You also get that if:

- **There's no middle inside.** It may be outside, on an edge or in a hole. An outline whose signed area is 0 or lost in rounding, such as a bow tie, has none.
- **A turned label wouldn't earn its tilt.** At the middle, it still has to beat the search's bound on every label at the home angle.

What the move costs is added to the gap, which can take it past the tolerance. If the budget isn't spent and the gap is more than rounding, the ending is then `:widened_by_move`: the search finished, and the move widened the gap. That's common for a parcel that's only roughly a rectangle.

With the option on, a larger budget may give a smaller clearance. It's smaller by at most the tolerance plus that same rounding, if its answer is `:within_tolerance` or has the same polygon and angle. Otherwise it can be by more, since only the winner's middle is tried.

## Limits
These hold for all three calls. The gap and the ending stay true in each case.

- **A seam is an edge.** Where an outline runs in to a hole and back along the same line, a figure can't cross that line. Pass a real hole instead.
- **Polygons don't merge,** even if they touch or overlap.
- **A hole that overlaps its outline's bounds counts toward rounding in full.** One that reaches 1e18 leaves a small polygon with an anchor inside, but with a clearance of 0 and a wide gap.
- **One polygon's rounding may end the search** of the others. A sliver that's 1e18 long stops it at once, with a wide gap.
- **Extreme ratios are accepted,** up to 1e100. But at 1e9 a triangle outlasts two million squares, and from about 1e15 (1e14 if the box may turn) rounding leaves a square with a box of size 0.

## Demo
demo/main.stet prints an SVG picture of some shapes with their circles, level labels and turned labels, all of which prefer the middle. Build it with `stet build demo/main.stet -o tmp/demo`, and run `tmp/demo > tmp/demo.svg`.

## Speed
For a circle or a level box, most shapes need a few hundred squares. In bench/main.stet, a coast of a million edges takes about 0.1 s, 90,000 islands 0.4 s, and a field with 90,000 holes 3.5 s. Preferring the middle adds about 0.2 s for each million edges in the outline that won.

A long, thin part needs squares in proportion to its length over the best clearance, so a strip or a spike that's millions of times as long as that outlasts a budget of two million. Squares cost more among many long, slanted edges, since the index holds upright rectangles: two million take about 30 s among 400 diagonal rows, and 1 s if the rows are level.

A turned box needs more. These are bench/main.stet's costs for an 8:1 box from -90 to 90 degrees:

| Shape | Tolerance | Squares | Time |
|-|-|-|-|
| A four-sided parcel, 30 to 130 long (the mean of 1,000) | 0.1 | 890 | 1.3 ms |
| The same | 0.0001 | 2,200 | 3.3 ms |
| A coast of 200 edges, 2,000 across | 0.1 | 3,200 | 16 ms |
| A coast of a million edges | 0.1 | 7,900 | 0.2 s |
| A round ring, 200 across, in which every angle ties | 0.1 | 113,000 | 0.9 s |
| 90,000 similar islands, as one shape | 0.01 | out of budget at two million | 3 s |
| A field with 90,000 holes | 0.1 | out of budget at two million | 30 s |

A straight side that's cut into very many edges is slow too, since a box that lies along it is equally near them all. At a tolerance of 0.1, a parcel cut into 400 edges takes 0.06 s, and one cut into 40,000 takes 8 s, so drop such points first.

The budget limits squares, and so the search's memory, at about 70 bytes for each. It doesn't cover indexing the edges or finding a first point inside. Those are usually quick, even if holes cover the polygon: a square under 10,000 overlapping discs of 32 edges is refused in 0.7 s, and one under 100,000 in 10 s. Three kinds of polygon can take longer, at any budget:

- **An outline that crosses itself everywhere** can take cubic time if it has little or no inside. A scribble that's also its own hole is refused in 0.2 s with 400 edges, 2 s with 1,000 and 50 s with 3,000.
- **Thousands of long, slanted edges** can take quadratic time. A square under 10,000 thin strips at random angles takes 5 s, and a star of 20,000 long spikes that's also its own hole takes 16 s.
- **A polygon that's nearly covered by overlapping holes** can take minutes if it has some inside halfway up, all of its inside is finely drawn, and a point or a level edge lies at the very middle of the widest stretch there. A quicker search would move the labels that are already placed in such polygons.

## What's proved
The proofs cover how the search keeps its books, and not its geometry. So **that your figure really fits, and that no spot beats it by more than the gap, are only tested.** The proved parts of those two rules are below, and the gaps that the rules share come after them.

- **The budget.** No more squares are examined than it allows, and the count that you're told is the true one.
- **No polygon is left out,** however long the list, if a first scan finds a point inside it. That scan depends only on the polygon itself.
- **No part of a polygon is lost.** Every point inside it, at every allowed angle, stays in some square. Each square has a *bound*, the most clearance that it's thought to hold, and the gap allows for the bound of every square, even a discarded one.
- **A square is discarded** only when its bound beats the best spot found by no more than the tolerance.
- **The size that you draw** is in your proportions, and its diameter or longer side is twice the clearance. That clearance was measured at your anchor and angle, with your figure, in an index of that polygon's edges. The index has every edge and no others, except that it leaves out holes that lie clear of the outline's bounds.
- **The angle** is in your range. A label only leaves the home angle if it beats the bounds for every spot at that angle.
- **The ending** is `:within_tolerance` exactly when the gap is within the tolerance. It's `:out_of_budget` only when fewer than four squares are left. It's `:out_of_precision` only when the gap is down to one polygon's resolution. That polygon needn't be the anchor's. It's `:widened_by_move` only when you asked for the middle and are given it, the search didn't run out of budget, the gap is wider than the search's, and four or more squares are left.
- **Splitting stops** once the gap is within the resolution of the polygon that's being measured. That resolution is never finer than the spacing of F64s there. This is proved if the largest coordinate of the polygon's first square is from 1e-20 to 1e25, and tested otherwise.
- **The middle.** With the option off, you're told just what the search found. With it on, you get that or the middle of the same polygon, with the same angle and count of squares, and you lose no more clearance than the tolerance plus that polygon's resolution. The other rules hold either way. That the middle is the center of area, and that it's taken whenever it should be, are only tested.
- **Refusals.** Bad settings, proportions, angles and coordinates are always refused, and are only blamed when they're bad. If a point is blamed, it's a bad one. Any other shape is refused only if the first scan finds no point inside any of its polygons.

The rules rest on these, which are only tested:

- The first scan finds a point wherever there's room.
- Each square is measured against its own polygon, and no spot in it beats its bound.
- The index finds the nearest edge and the right distance to it, and a turned box's corners are right.
- The resolution is no coarser than rounding needs.
- A call always ends, and never panics.

## What's checked on every call
The anchor is strictly inside its polygon and outside the holes. That's checked against your own polygon, and it's proved that no answer skips the check. If the check failed, the call would panic. The inside test itself, and that the index agrees with it, are only tested.

## What's tested
The geometry is tested against a model in exact arithmetic (tests/exact.tests), on tangled shapes, on lists of up to 12 polygons, among up to 40 holes, with holes that reach as far as 1e99, and at the ends of F64's range. For a turned box, the model's sines and cosines are right to 30 places, and rivals come from the level search of a turned copy of the shape. A refusal for having no inside is judged by a separate, slow search for one (tests/cells.tests). The center of area is tested against the same model. That a larger budget never gives a worse answer, how much worse it can be with the middle preferred, and that a hole clear of its outline's bounds changes nothing, are only tested too. test/large.stet checks known answers for 70,000 polygons, 70,000 holes and a million edges. test/speed.stet checks that combs and rows cost about the same upright as level, and that a square under thousands of discs, tiles or strips is refused, or has its pocket found, within 5 s.
