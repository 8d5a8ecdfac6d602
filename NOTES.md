# Notes

## Open questions about the spec
- **What does the tolerance measure for a box?** Half of its longer side, which is the box's counterpart of a radius.
- **May a box turn?** No. Its sides are parallel to the axes, as a label's are.
- **Do polygons that touch or overlap merge?** No. Each is measured by its own edges, and the answer is the best spot in any one of them.
- **What if there's no inside to put an anchor in?** The shape is refused.
- **Is a seam an edge?** Yes. Where an outline runs in to a hole and back along the same line, a figure can't cross that line. The alternative is to cancel such pairs of edges, which would also erase a hole of two points.
- **Does it matter how far a hole sticks out?** Yes. All of it counts toward the polygon's size, and so toward the rounding below. One that reaches 1e18 leaves a small polygon with an anchor inside, but with a clearance of 0 and a wide gap. The alternative is slower, exact arithmetic for long edges.
- **Should one polygon's rounding end the search of the others?** It does. A sliver that's 1e18 long stops the search at once, with a true but wide gap. The alternative is to set its squares aside and refine the rest, which would improve the spot and leave the gap as wide.
- **Should the budget cover finding a first point inside?** It doesn't, so a polygon with no inside can take seconds even with a budget of 0. The alternative is a limit, past which a shape that has an inside might be refused.
- **Should a box's ratio be limited to what works well?** Up to 1e100 is accepted. But at 1e9 a triangle outlasts two million squares, and from about 1e15 rounding leaves a square with a box of size 0. The ending and the gap say so.

## Rules that must always hold
1. My anchor is strictly inside a polygon and outside all of its holes, however small the budget.
2. The circle or box that I'm told about really fits there, at the width and height that I'm given.
3. No other spot, in any of my polygons, beats mine by more than the gap that I'm told.
4. A square is discarded only when it can't beat the best by more than the tolerance. So a search that says it finished has a gap within the tolerance.
5. No more squares are examined than my budget allows.
6. A shape that has room inside gets an answer, and bad input gets a refusal that says why.
7. A search blames precision only when its gap is down to rounding, and then it stops spending my budget.

## Other rules
- A ring may run either way round, and may or may not repeat its first point.
- Where a ring crosses itself, the parts that it goes round an even number of times are outside it.
- Holes may overlap or stick out of the outline. A point in any hole is outside. A hole of one or two points is an obstacle with no area. A hole that lies wholly left of, right of, above or below its outline changes nothing, though its coordinates are still checked.
- A polygon with no inside is passed over, and the gap doesn't speak for it. So is one whose inside is so thin that rounding hides it (narrower than about 2e-15 of its outline's largest coordinate), or one that's smaller than about 1e-153. The shape is refused only if every polygon is passed over.
- Sizes are rounded down and the gap up, by about 4e-15 of the polygon's size (more for a long box) plus 2e-150. So a strip that's 4 wide gets a radius just under 2, and an anchor in a hairline sliver can have a clearance of 0.
- A tolerance of 0 is allowed, and searches until the budget or the precision runs out. A polygon's resolution is at most about 2.1e-14 of its size plus 7e-16 of its largest coordinate plus 1e-149, times the ratio of a box's sides. The search ends `:out_of_precision` once the gap is within the resolution of the polygon that has the most promising square.
- Each split examines four squares, so up to three of the budget go unused. A polygon's first square costs nothing, since its bound comes from the polygon's width and height.
- The same call always gives the same answer, and a larger budget never gives a worse one. Among spots that tie, the first one found is kept, which needn't be the most central.
