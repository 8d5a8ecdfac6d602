# Notes

## Rules that must always hold
1. My anchor is strictly inside a polygon and outside all of its holes, however small the budget.
2. The circle or box that I'm told about really fits there, at the width, height and angle that I'm given, and that angle is in my range.
3. The gap and the ending are true of the spot that I'm given. No other spot, in any of my polygons and at any angle that I allow, beats it by more than the gap. A square is discarded only when it can't beat the best by more than the tolerance, so `:within_tolerance` means that the gap is within it. Precision is only blamed when the gap is down to rounding, and the search then stops spending my budget. I only get `:widened_by_move` when my anchor has moved to the middle.
4. No more squares are examined than my budget allows. One budget covers the whole call, and each look at a square, for one angle or a span of angles, counts as one.
5. A shape that has room inside gets an answer, however small the room and the budget, down to the limits on thin and tiny polygons below. Bad input gets a refusal that says why.
6. My label leaves the home angle, which is the allowed angle nearest to 0, only if that makes it larger than it could be anywhere at the home angle. That holds however the search ends.
7. My answer only differs from what the search found if I ask for the middle. That costs me no more clearance than the tolerance plus the resolution of the polygon that won, and never changes the polygon, the angle or the count of squares.

## Other rules
- Where a ring crosses itself, the parts that it goes round an even number of times are outside it.
- Holes may overlap or stick out of the outline. A point in any hole is outside. A hole of one or two points is an obstacle with no area. A hole that lies wholly left of, right of, above or below its outline changes nothing, though its coordinates are still checked.
- A polygon with no inside is passed over, and the gap doesn't speak for it. So is one whose inside is so thin that rounding hides it (narrower than about 2e-15 of its outline's largest coordinate), or one that's smaller than about 1e-153. The shape is refused only if every polygon is passed over.
- If several things are wrong with a call, the first of these is blamed: the proportions, the angles, the tolerance, the budget, a point, and the lack of an inside.
- Each split examines four squares, which are quarters of a square or of its span of angles. A polygon's first square costs nothing, since its bound comes from the polygon's width and height.
- The same call always gives the same answer.
- Trying the middle costs nothing from the budget. The anchor moves there whenever rules 1, 6 and 7 allow it.
- A polygon's middle is found by signed areas. There's none if its outline's signed area is no more than moving each coordinate by 2.2e-16 of itself could account for.
- After a move, the gap is measured from the middle's clearance, and the ending is the first that's true of that gap: `:within_tolerance`, `:out_of_precision` or `:out_of_budget`. If none is, it's `:widened_by_move`. So it may differ from the search's, and a finished search with fewer than four squares to spare may end `:out_of_budget`.
