# Notes

## Open questions about the spec
- **May a polygon get another answer if an obstacle hides its inside halfway up?** The first point is looked for at the middle of the widest stretch of inside that's halfway between the lowest and highest points. If a point or a level edge is just there, other levels are tried in turn, which can take minutes under thousands of overlapping holes. The quick way would find another point, and only a polygon with no inside halfway up is allowed another answer. So this one keeps its answer, and its time. To allow it, delete `has_inside_halfway` in geometry/interior.stet.

## Rules that must always hold
1. My anchor is strictly inside a polygon and outside all of its holes, however small the budget.
2. The circle or box that I'm told about really fits there, at the width, height and angle that I'm given, and that angle is in my range.
3. No other spot, in any of my polygons and at any angle that I allow, beats mine by more than the gap that I'm told.
4. A square is discarded only when it can't beat the best by more than the tolerance. So an answer that ends `:within_tolerance` has a gap within the tolerance.
5. No more squares are examined than my budget allows. One budget covers the whole call, and each look at a square, for one angle or a span of angles, counts as one.
6. A shape that has room inside gets an answer, however small the room and the budget, down to the limits on rounding below. Bad input gets a refusal that says why.
7. A search blames precision only when its gap is down to rounding, and then it stops spending my budget.
8. My label leaves the home angle, which is the allowed angle nearest to 0, only if that makes it larger than it could be anywhere at the home angle. That holds however the search ends.
9. Unless I ask for the middle, every answer is exactly what the search found.
10. Asking for the middle costs me no more clearance than the tolerance plus the resolution of the polygon that won, and never changes the polygon, the angle or the count of squares.
11. The gap and the ending are true of the spot that I'm given, and I only get `:widened_by_move` when my anchor has moved to the middle.

## Other rules
- A box turns only in `largest_turned_box`. Its range of angles is refused unless -90 ≤ least ≤ greatest ≤ 90.
- A turned box's corners start at the one that would have the least x and y at angle 0, and go along the width first.
- Polygons that touch or overlap don't merge. Each is measured by its own edges.
- A seam is an edge. A hole that overlaps its outline's bounds counts toward rounding in full, one polygon's rounding may end the search, and extreme ratios are accepted.
- A ring may run either way round, and may or may not repeat its first point.
- Where a ring crosses itself, the parts that it goes round an even number of times are outside it.
- Holes may overlap or stick out of the outline. A point in any hole is outside. A hole of one or two points is an obstacle with no area. A hole that lies wholly left of, right of, above or below its outline changes nothing, though its coordinates are still checked.
- A polygon with no inside is passed over, and the gap doesn't speak for it. So is one whose inside is so thin that rounding hides it (narrower than about 2e-15 of its outline's largest coordinate), or one that's smaller than about 1e-153. The shape is refused only if every polygon is passed over.
- Sizes are rounded down and the gap up, by about 4e-15 of the polygon's size (more for a long box) plus 2e-150. So a strip that's 4 wide gets a radius just under 2, and an anchor in a hairline sliver can have a clearance of 0.
- A tolerance of 0 is allowed, and searches until the budget or the precision runs out. A polygon's resolution is at most about 2.1e-14 of its size plus 7e-16 of its largest coordinate plus 1e-149, times the ratio of a box's sides. The search ends `:out_of_precision` once the gap is within the resolution of the polygon that has the most promising square.
- Unless a box's range is 0 to 0, turning adds rounding. Sizes are rounded down and bounds up by about 1e-14 of the polygon's size plus 4e-150, and the resolution is at most about 1.7e-13 of its size plus 2.6e-15 of its largest coordinate plus 7e-149. Both are multiplied by the ratio of the box's sides.
- Bad proportions are blamed before a bad range, and a bad range before anything else.
- Each split examines four squares, which are quarters of a square or of its span of angles, so up to three of the budget go unused. A polygon's first square costs nothing, since its bound comes from the polygon's width and height.
- The same call always gives the same answer. Unless the middle is preferred, a larger budget never gives a worse one, and among spots that tie, the first one found is kept.
- With `prefer_middle`, the same figure is tried at the same angle at the middle of the polygon that won, however the search ended and at no cost to the budget. The anchor moves there if the clearance is at least the found one less the tolerance and that polygon's resolution, and rules 1 and 8 allow it. Otherwise the answer is as with the option off.
- A polygon's middle is its outline's center of area, by signed areas. Holes don't shift it. There's none if the signed area is no more than moving each coordinate by 2.2e-16 of itself could account for.
- After a move, the gap is measured from the middle's clearance, and the ending is the first that's true of that gap: `:within_tolerance`, `:out_of_precision` or `:out_of_budget`. If none is, it's `:widened_by_move`. So it may differ from the search's, and a finished search with fewer than four squares to spare may end `:out_of_budget`.
