# Reviews

## 2027-01-07, at 45adb83
Two bugs, neither of them grave. No anchor was outside, no figure failed to fit, no gap was false and nothing panicked.

### What I tried
All of it went through a caller that isn't committed.

- 29,000 random shapes, each with the middle on and off and at two budgets, shared among the three calls. They had tangles, ties, holes, several polygons, map coordinates and odd ranges of angles. Exact fractions judged the anchor, the fit and the middle, and a separate optimizer challenged the gap, the tilt and the refusals.
- 138,000 calls with coordinates from 5e-324 to 1e100 and ratios up to 1e100, judged for the anchor, the fit and panics.
- 32 regular or large shapes, of up to 400,000 edges, for time: roads, rings, pixel outlines, spirals, combs and repeated points or holes.
- 1,200 rectangles at four tolerances, and 40 labels in a row, each passed as a hole to the next.

### Bugs
**1. A shape with many upright parts takes minutes, and its mirror image takes seconds.**

The input is a comb of 5,000 teeth, as in an electrode or a heat sink. Its outline starts at (0, -1). For each i from 0 to 4,999 it has (2i, 100), (2i + 1, 100), (2i + 1, 0) and (2i + 2, 0), and it ends at (10000, -1). The budget is 2,000,000.

| Call | With x and y swapped | As given |
|-|-|-|
| `largest_circle`, tolerance 0.01 | 2.8 s | 87 s |
| `largest_turned_box`, 8:1, -90 to 90, tolerance 0.1 | 8.3 s | 162 s |

The two should take about as long, since it's the same shape, and every call examines two million squares. The circle even gets the same answer, mirrored. README.md warns of slanted edges and of sides that are cut into many edges, and this has neither. With 1,000 teeth the circle finishes, in 0.5 s against 4.4 s.

**2. At a tolerance of 0, a rectangle's label often doesn't go to its middle.**

The input is README.md's parcel, (0, 0), (80, 60), (74, 68), (-6, 8), with `largest_circle([parcel], tolerance: 0, budget: 1_000_000, prefer_middle: true)`.

The anchor should be (37, 34). The clearance there is exactly 5, which no spot beats. NOTES.md allows a tolerance of 0, README.md says that a rectangle's middle costs nothing, and none of its three exceptions applies.

The program gave (34.464286, 32.098214), with a clearance of 4.99999999999957 and `:out_of_precision`, just as with the option off. A level 8:1 box stayed at (19.928571, 21.196429), 21 from the middle. Of 150 rectangles at random angles, 107 circles, 106 level boxes and 52 turned ones missed the middle. All of them got it at a tolerance of 1e-9, but once they were moved by (500000.1, 5400000.1), 1, 18 and 25 missed it at that tolerance too.

### For the owner to decide
README.md or NOTES.md names each of these, so they aren't counted as bugs. I saw each one, and each could hurt a user.

1. **A parcel that's nearly a rectangle keeps its ragged label.** Take (0, 0), (80, 60), (74.05, 68), (-6, 8), with a 3:1 box from -90 to 90, a tolerance of 0.1 and a budget of 1,000,000. Its middle, (36.99, 33.99), costs only 0.013, so the ticket says to move there. The label stays at (28.33, 27.49), and nothing in the answer says why. This is NOTES.md's first question. It's the one that matters most, since surveyed parcels are seldom exact.
2. **With the middle preferred, a larger budget can lose more than the tolerance.** NOTES.md's second question does give 3.33 and then 2.93, at a tolerance of 0.1. It happened with 12 of the 29,000 random shapes, and never with the ending `:within_tolerance`.
3. **One wild coordinate spoils the whole answer, and isn't refused.** The triangle (0, 0), (36, 0), (0, 27) has room for a radius of 9. With the hole (30, 20), (1e18, 20), (30, 21), which never touches it, it gets 0. Beside a second polygon from (0, -2) to (1e18, -1), it gets 5.4. Both end `:out_of_precision` with a gap in the thousands, so only a caller who reads those can tell.
4. **Seams and shared borders count as edges, with no warning.** A square of side 10 gets a radius of 2.5 in place of 5, and ends `:within_tolerance`, if it's passed as two halves or its outline runs in from (10, 5) to (1, 5) and back. If its outline is listed twice over, it's refused for having no inside.
