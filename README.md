# deepest
This Stet package finds the best place for a label or a marker inside a shape. The shape's center of area is often a poor place, since that of a crescent or a ring falls outside it. So this finds the largest circle that fits, or the largest box of given proportions, either level or turned. It tells you where that is, how large it is, and how much better any other spot could be.

## A first example
Add the package to your project with `stet add PATH/TO/THIS/FOLDER local/deepest`. Then put this in src/main.stet, and run it with `stet run src/main.stet`.

```stet
import vectors { vec2 }
import local/deepest { Polygon }

fn main() {
  park = Polygon {
    outline: [vec2(0.0, 0.0), vec2(100.0, 0.0), vec2(100.0, 60.0), vec2(0.0, 60.0)],
    holes: [[vec2(30.0, 20.0), vec2(90.0, 20.0), vec2(60.0, 50.0)]],
  }

  marker = deepest.largest_circle([park], tolerance: 0.01, budget: 10_000)
  Console.print("marker at {marker.anchor.x.round()}, {marker.anchor.y.round()}")
  Console.print("radius {marker.clearance.to_fixed(1)}")

  label = deepest.largest_box([park], width: 4, height: 1, tolerance: 0.01, budget: 10_000)
  Console.print("label of {label.width.round()} by {label.height.round()}")
  if label.ending != :within_tolerance { Console.print("it could be {label.gap} better") }
}
```

It prints:

```text
marker at 21, 40
radius 20.5
label of 80 by 20
```

To see more, run `stet run demo/main.stet > demo.svg` in this folder. That draws four awkward shapes, each with its circle, its level label and its turned label.

## What you pass
- **The shape** is a list of polygons, and the answer is the best spot in any one of them. A polygon has an outline and may have holes. Each of those is a ring of points, which may run either way round, and needn't repeat its first point.
- **The tolerance** says how near to the best is good enough, in the units of your coordinates. It may be 0.
- **The budget** limits the work. The search covers the shape with squares and keeps splitting the most promising one, and the budget is the most squares that it may examine. A circle or a level box usually needs a few hundred. Even a budget of 0 gets a spot inside.
- **The width and height** of a box only give its proportions. `largest_box` keeps its sides parallel to the axes.

## What you get
`largest_circle` and `largest_box` return a `Spot`.

| Field | What it is |
|-|-|
| `anchor` | The center of the circle or box, which is strictly inside a polygon and outside its holes |
| `polygon` | That polygon's position in your list, counting from 0 |
| `clearance` | The circle's radius, or half of the box's longer side. The tolerance and the gap measure this |
| `width`, `height` | The size of the box, or the circle's diameter |
| `gap` | The most by which any other spot's clearance could be larger |
| `squares_examined` | How much of the budget was used. Up to three squares of it may be left over when it runs out |
| `ending` | Why the gap is what it is |

The circle or box fits whatever the ending is.

| Ending | What it means |
|-|-|
| `:within_tolerance` | No other spot is better by more than the tolerance. |
| `:out_of_budget` | The budget ran out first, so a larger one may find a better spot. |
| `:out_of_precision` | The tolerance is finer than rounding allows for this shape. |
| `:widened_by_move` | The search finished, but you asked for the middle, and moving there took the gap past the tolerance. |

A call fails with a `Problem` that says why if the shape has no inside, the tolerance or the budget is negative or NaN, a box's side isn't positive and finite, or a coordinate is NaN. It also fails if a coordinate or the ratio of a box's sides is beyond 1e100.

## A label that turns
`largest_turned_box` finds the best center and angle together. In this slanted parcel, which is 100 by 10, a level label would only be 14 wide.

```stet
import vectors { vec2 }
import local/deepest { Polygon }

fn main() {
  parcel = Polygon {
    outline: [vec2(0.0, 0.0), vec2(80.0, 60.0), vec2(74.0, 68.0), vec2(-6.0, 8.0)],
  }

  label = deepest.largest_turned_box(
    [parcel],
    width: 8,
    height: 1,
    least_angle: -90,
    greatest_angle: 90,
    tolerance: 0.1,
    budget: 100_000,
  )
  Console.print("{label.width.round()} by {label.height.round()}, at {label.angle.round()} degrees")
  for corner in label.corners { Console.print("{corner.x.round()}, {corner.y.round()}") }
  if label.ending != :within_tolerance { Console.print("it could be {label.gap} better") }
}
```

It prints:

```text
80 by 10, at 37 degrees
1, 1
65, 49
59, 57
-5, 9
```

Every angle in the range is allowed, ends included, and equal ends fix the angle. The call fails with `:bad_angles` unless -90 ≤ least ≤ greatest ≤ 90. One budget covers all of the angles, and a turned box usually needs a few thousand squares.

It returns a `TurnedSpot`, which has a `Spot`'s fields and two more. Its `width` and `height` are the box's own sides, and its `gap` speaks for every allowed angle.

| Field | What it is |
|-|-|
| `angle` | The direction of the box's width, in degrees. 0 is along the x axis, and 90 along the y axis |
| `corners` | A ring that you can draw, or pass as a hole to keep the next label clear. It starts at the corner that would have the least x and y at angle 0, and goes along the width first |

A tilted label is harder to read. So the answer is at exactly the *home angle*, the allowed one that's nearest to 0, unless its box is larger than any that fits anywhere in the shape at that angle. That holds however the search ends, so a small budget may leave a label at the home angle.

## Preferring the middle
In a long parcel many spots tie, and you get the first that's found. Pass `prefer_middle: true` to any of the three calls to get the middle instead, when it's about as good.

```stet
import vectors { vec2 }
import local/deepest { Polygon }

fn main() {
  parcel = Polygon {
    outline: [vec2(0.0, 0.0), vec2(80.0, 60.0), vec2(74.0, 68.0), vec2(-6.0, 8.0)],
  }

  marker = deepest.largest_circle([parcel], tolerance: 0.1, budget: 10_000, prefer_middle: true)
  Console.print("marker at {marker.anchor.x}, {marker.anchor.y}")
}
```

It prints:

```text
marker at 37, 34
```

The search runs as usual. However it ends, the same figure is then tried at the same angle, at the middle of the polygon that won. That's the center of area of its outline, which holes don't shift. The move may cost the tolerance plus a little for [rounding](#rounding), so a rectangle gets its middle even at a tolerance of 0. If the anchor moves, the size, corners, gap and ending describe the new spot. The polygon, the angle and the count of squares never change.

You get the same answer as with the option off in these cases:

- **The move would cost more than that.**
- **There's no middle inside.** It may be outside, on an edge or in a hole. An outline whose signed area is 0 or lost in rounding, such as a bow tie, has none.
- **A turned label wouldn't earn its tilt.** At the middle, the search still has to be sure that it beats every label at the home angle.

What the move costs is added to the gap, which can take it past the tolerance. If the budget isn't spent and the gap is more than rounding, the ending is then `:widened_by_move`. That's common for a parcel that's only roughly a rectangle.

With the option off, a larger budget never gives a smaller clearance, but with it on, it may. The loss is at most the tolerance plus rounding if the larger budget's answer is `:within_tolerance`, or has the same polygon and angle. Otherwise it can be more, since only the winner's middle is tried.

## What's proved, and what's only tested
The proofs cover the search's bookkeeping, and not its geometry. So **it's only tested that your circle or box really fits, and that no spot beats it by more than the gap.** Run the proofs with `stet prove`, and the tests with `stet test --scripts`.

### Proved
These hold for every call that returns an answer or a refusal.

- **Your budget is kept,** and `squares_examined` is the true count.
- **The size that you're given is in your proportions,** and its diameter or longer side is twice the clearance. The clearance was measured at your anchor and angle, against the edges of the polygon that you're told. Those are all of its edges, except for holes that lie clear of the outline's bounds.
- **No part of your shape is forgotten.** Once a first point has been found inside a polygon, the search keeps an estimate of the largest figure that each part of it could hold, at every angle that you allow. The gap allows for all of those estimates, and a part is only given up when its estimate beats the best spot by no more than the tolerance.
- **The angle is in your range.** A label only leaves the home angle if it beats every estimate at that angle.
- **The ending agrees with the other fields.** It's `:within_tolerance` exactly when the gap is within the tolerance, and `:out_of_budget` only when fewer than four squares are left. It's `:out_of_precision` only when the gap is within what the search allows for one polygon's rounding, though that needn't be the anchor's polygon. It's `:widened_by_move` only when you asked for the middle and got it, the search didn't run out of budget, the move widened the gap, and four or more squares are left.
- **The search stops spending your budget** once the gap is within what it allows for the rounding of the polygon that it's working on. That allowance is never finer than the spacing of F64s there. The last part is proved if the largest coordinate of the square that covers the polygon is from 1e-20 to 1e25, and tested otherwise.
- **Your anchor only moves if you ask for the middle.** It then moves to the point that was worked out as the middle of the same polygon, and keeps its angle and its count of squares. You lose no more clearance than the tolerance plus the allowance for that polygon's rounding.
- **A refusal gives a true reason.** A bad tolerance, budget, proportion, angle or coordinate is always refused, and is only blamed when it's bad. If a point is blamed, it's a bad one. Any other shape is refused only if no first point is found in any of its polygons, and that depends on each polygon alone.

### Checked on every call
The anchor is strictly inside its polygon and outside the holes. That's checked against your own polygon, and it's proved that no answer skips the check. If the check failed, the call would panic.

### Only tested
- A first point is found in every polygon that has room.
- The test of whether a point is inside is right, and so are the distance to the nearest edge and a turned box's corners.
- Each estimate is made from its own polygon, and no spot beats it.
- The allowance for rounding is no larger than [Rounding](#rounding) says.
- The middle is the center of area, and it's taken whenever it should be.
- A larger budget loses nothing, or with the middle preferred, no more than is said above.
- A hole that lies clear of its outline's bounds changes nothing.
- A call always ends, and never panics.

The tests judge answers by a model in exact arithmetic (tests/exact.tests), and refusals by a separate, slow search for an inside (tests/cells.tests). They draw tangled shapes, lists of up to 12 polygons, up to 40 holes, holes that reach as far as 1e99, and coordinates at the ends of F64's range. test/large.stet checks known answers for 70,000 polygons, 70,000 holes and a million edges. test/speed.stet checks that combs and rows cost about the same upright as level, and that a square under thousands of discs, tiles or strips is refused, or has its pocket found, within 5 s.

## Limits
These hold for all three calls. The gap and the ending stay true in each case.

- **A seam is an edge.** Where an outline runs in to a hole and back along the same line, a figure can't cross that line. Pass a real hole instead.
- **Polygons don't merge,** even if they touch or overlap.
- **A hole that overlaps its outline's bounds counts toward rounding in full.** One that reaches 1e18 leaves a small polygon with an anchor inside, but with a clearance of 0 and a wide gap.
- **One polygon's rounding may end the search** of the others. A sliver that's 1e18 long stops it at once, with a wide gap.
- **Extreme ratios are accepted,** up to 1e100. But at 1e9 a triangle outlasts two million squares, and from about 1e15 (1e14 if the box may turn) rounding leaves a square with a box of size 0.

## Rounding
Most callers can skip this section. Sizes are rounded down and the gap up, so a strip that's 4 wide gets a radius just under 2, and an anchor in a hairline sliver can have a clearance of 0.

Each polygon also has a *resolution*, which is the allowance for its rounding. The search ends `:out_of_precision` once the gap is within the resolution of the polygon that it's working on, and a move to the middle may cost the winner's resolution on top of the tolerance.

In this table, S is the polygon's size and C is its largest coordinate. For a box, multiply each figure by the ratio of its sides. A box whose range is 0 to 0 counts as level.

| Figure | Sizes are rounded by about | The resolution is at most about |
|-|-|-|
| A circle or a level box | 4e-15 S + 2e-150 | 2.1e-14 S + 7e-16 C + 1e-149 |
| A turned box | 1e-14 S + 4e-150 | 1.7e-13 S + 2.6e-15 C + 7e-149 |

A turned box's corner is right to within 1e-15 of the sum of the clearance and the anchor's distance from the origin, so it can lie that far outside.

## Speed
For a circle or a level box, most shapes need a few hundred squares. In bench/main.stet, a coast of a million edges takes about 0.1 s, 90,000 islands 0.4 s, and a field with 90,000 holes 3.5 s. Preferring the middle adds about 0.2 s for each million edges in the outline that won.

A long, thin part needs squares in proportion to its length over the best clearance, so a strip or a spike that's millions of times as long as that outlasts a budget of two million. Squares cost more among many long, slanted edges, since the index holds upright rectangles: two million take about 30 s among 400 diagonal rows, and 1 s if the rows are level.

A turned box needs more. These are bench/main.stet's costs for an 8:1 box from -90 to 90 degrees:

| Shape | Tolerance | Squares | Time |
|-|-|-|-|
| A four-sided parcel, 30 to 130 long (the mean of 1,000) | 0.1 | 890 | 1.3 ms |
| The same | 0.0001 | 2,100 | 3.3 ms |
| A coast of 200 edges, 2,000 across | 0.1 | 3,200 | 16 ms |
| A coast of a million edges | 0.1 | 7,900 | 0.2 s |
| A round ring, 200 across, in which every angle ties | 0.1 | 113,000 | 0.9 s |
| 90,000 similar islands, as one shape | 0.01 | out of budget at two million | 3 s |
| A field with 90,000 holes | 0.1 | out of budget at two million | 30 s |

A straight side that's cut into very many edges is slow too, since a box that lies along it is equally near them all. At a tolerance of 0.1, a parcel cut into 400 edges takes 0.06 s, and one cut into 40,000 takes 8 s, so drop such points first.

The budget limits squares, and so the search's memory, at about 70 bytes for each. It doesn't cover indexing the edges or finding a first point inside. Those are usually quick, even if holes cover the polygon: a square under 10,000 overlapping discs of 32 edges is refused in 0.7 s, and one under 100,000 in 10 s. Three kinds of polygon can take longer, at any budget:

- **An outline that crosses itself everywhere** can take cubic time if it has little or no inside. A scribble that's also its own hole is refused in 0.2 s with 400 edges, 2 s with 1,000 and 50 s with 3,000.
- **Thousands of long, slanted edges** can take quadratic time. A square under 10,000 thin strips at random angles takes 5 s, and a star of 20,000 long spikes that's also its own hole takes 16 s.
- **A polygon that's nearly covered by overlapping holes** can take minutes if it has some inside halfway up, all of its inside is finely drawn, and a point or a level edge lies at the very middle of the widest stretch there. A quicker search would move the labels that are already placed in such polygons.
