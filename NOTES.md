# Notes

## Open questions about the spec
- **What does the tolerance measure for a box?** Half of its longer side, which is the box's counterpart of a radius.
- **May a box turn?** No. Its sides are parallel to the axes, as a label's are.
- **Do polygons that touch or overlap merge?** No. Each is measured by its own edges, and the answer is the best spot in any one of them.
- **What if there's no inside to put an anchor in?** The shape is refused.

## Rules that must always hold
1. My anchor is strictly inside a polygon and outside all of its holes, however small the budget.
2. The circle or box that I'm told about really fits there.
3. No other spot beats mine by more than the gap that I'm told.
4. A square is discarded only when it can't beat the best by more than the tolerance. So a search that says it finished has a gap within the tolerance.
5. No more squares are examined than my budget allows.
6. A shape that has room inside gets an answer, and bad input gets a refusal that says why.
