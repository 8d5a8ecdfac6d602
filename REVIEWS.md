# Reviews

## 2027-01-07, at 45adb83
Two bugs, neither of them grave. No anchor was outside, no figure failed to fit, no gap was false and nothing panicked.

### What I tried
All of it went through a caller that isn't committed.

- 29,000 random shapes, each with the middle on and off and at two budgets, shared among the three calls. They had tangles, ties, holes, several polygons, map coordinates and odd ranges of angles. Exact fractions judged the anchor, the fit and the middle, and a separate optimizer challenged the gap, the tilt and the refusals.
- 138,000 calls with coordinates from 5e-324 to 1e100 and ratios up to 1e100, judged for the anchor, the fit and panics.
- 32 regular or large shapes, of up to 400,000 edges, for time: roads, rings, pixel outlines, spirals, combs and repeated points or holes.
- 1,200 rectangles at four tolerances, and 40 labels in a row, each passed as a hole to the next.

### Bugs
**1. A shape with many upright parts takes minutes, and its mirror image takes seconds.**

The input is a comb of 5,000 teeth, as in an electrode or a heat sink. Its outline starts at (0, -1). For each i from 0 to 4,999 it has (2i, 100), (2i + 1, 100), (2i + 1, 0) and (2i + 2, 0), and it ends at (10000, -1). The budget is 2,000,000.

| Call | With x and y swapped | As given |
|-|-|-|
| `largest_circle`, tolerance 0.01 | 2.8 s | 87 s |
| `largest_turned_box`, 8:1, -90 to 90, tolerance 0.1 | 8.3 s | 162 s |

The two should take about as long, since it's the same shape, and every call examines two million squares. The circle even gets the same answer, mirrored. README.md warns of slanted edges and of sides that are cut into many edges, and this has neither. With 1,000 teeth the circle finishes, in 0.5 s against 4.4 s.

**2. At a tolerance of 0, a rectangle's label often doesn't go to its middle.**

The input is README.md's parcel, (0, 0), (80, 60), (74, 68), (-6, 8), with `largest_circle([parcel], tolerance: 0, budget: 1_000_000, prefer_middle: true)`.

The anchor should be (37, 34). The clearance there is exactly 5, which no spot beats. NOTES.md allows a tolerance of 0, README.md says that a rectangle's middle costs nothing, and none of its three exceptions applies.

The program gave (34.464286, 32.098214), with a clearance of 4.99999999999957 and `:out_of_precision`, just as with the option off. A level 8:1 box stayed at (19.928571, 21.196429), 21 from the middle. Of 150 rectangles at random angles, 107 circles, 106 level boxes and 52 turned ones missed the middle. All of them got it at a tolerance of 1e-9, but once they were moved by (500000.1, 5400000.1), 1, 18 and 25 missed it at that tolerance too.

### For the owner to decide
README.md or NOTES.md names each of these, so they aren't counted as bugs. I saw each one, and each could hurt a user.

1. **A parcel that's nearly a rectangle keeps its ragged label.** Take (0, 0), (80, 60), (74.05, 68), (-6, 8), with a 3:1 box from -90 to 90, a tolerance of 0.1 and a budget of 1,000,000. Its middle, (36.99, 33.99), costs only 0.013, so the ticket says to move there. The label stays at (28.33, 27.49), and nothing in the answer says why. This is NOTES.md's first question. It's the one that matters most, since surveyed parcels are seldom exact.
2. **With the middle preferred, a larger budget can lose more than the tolerance.** NOTES.md's second question does give 3.33 and then 2.93, at a tolerance of 0.1. It happened with 12 of the 29,000 random shapes, and never with the ending `:within_tolerance`.
3. **One wild coordinate spoils the whole answer, and isn't refused.** The triangle (0, 0), (36, 0), (0, 27) has room for a radius of 9. With the hole (30, 20), (1e18, 20), (30, 21), which never touches it, it gets 0. Beside a second polygon from (0, -2) to (1e18, -1), it gets 5.4. Both end `:out_of_precision` with a gap in the thousands, so only a caller who reads those can tell.
4. **Seams and shared borders count as edges, with no warning.** A square of side 10 gets a radius of 2.5 in place of 5, and ends `:within_tolerance`, if it's passed as two halves or its outline runs in from (10, 5) to (1, 5) and back. If its outline is listed twice over, it's refused for having no inside.

## 2027-01-07, at 92fe0c0
A second look at the same code. One more bug, which is slowness on an uncommon shape. I saw no wrong answer and no panic.

### What I tried
All of it went through a separate project that added the package with `stet add`, and isn't committed.

- 6,000 shapes, many on a small grid so that they tie, in 120,000 calls at tolerances down to 0. Each was mirrored, transposed, turned and reversed, and its range of angles was split or fixed. No answer beat another's clearance plus its gap, every tilt beat the home angle's answer, and `:out_of_precision` kept to NOTES.md's limits.
- 3,000 planted rectangles of known size and angle, each between two rivals that were 0.01% smaller, some at map coordinates. Every one was found, and so was its middle.
- 20,000 slivers from 2 to 30 times as wide as NOTES.md's thinnest. None was refused.
- Ten plain shapes at six ratios, four tolerances and five ranges of angles, and refusals and extreme settings.
- Some 70 larger shapes, mostly for time: the same polygon or hole 1,000 times, nested ones, overlapping holes, near-discs, street grids and 200,000 point holes.
- README.md's examples, the demo's numbers (but not its picture), the benchmark, the memory for each square, and eight calls at once. All were as described.

### Bugs
**1. A shape with plenty of room can take over a minute before it examines a square, if overlapping holes cover its middle.**

The input asks for the largest spot that no transmitter reaches, in a square district with a finely drawn cape.

- The outline is (0, 0), (1000, 0), (1000, 1000), then (500 + 50 cos t, 1000 + 50 sin t) for t = πk/N and k from 0 to N, and then (0, 1000).
- For each i from 1 to 10,000 there's a hole, a regular 32-gon of radius 20 with a vertex due east of its center, which is (754.878 i mod 1000, 569.841 i mod 1000). They cover the square, and leave most of the cape clear.
- The call is `largest_circle`, with a tolerance of 0.01 and a budget of 10,000.

| Shape | Time |
|-|-|
| N = 2,000 | 0.09 s |
| N = 20,000 | 3.9 s |
| N = 100,000 | 82 s |
| N = 100,000, with x and y swapped | 0.07 s |

Each should take well under a second, since all four get the same circle, of radius 18.118, after 5,208 squares. A budget of 0 doesn't help: the third still takes 80 s. README.md warns only that it's slow to show that a polygon has no inside, and this one has an inside. It isn't the last review's comb, whose time was spent on two million squares.

### For the owner to decide
1. **A polygon that its holes cover completely takes minutes, and no budget or tolerance limits that.** README.md names this, but its example is a scribble that takes 0.7 s, and ordinary coverage data is far worse. The plain square from (0, 0) to (1000, 1000), with the holes above, is refused after 222 s, at a budget of 0. With 3,000 random holes of radius 34, 4 of 16 layouts were refused, after 21 to 24 s, and the other 12 were answered in 0.12 s or less. It also holds up the rest of a shape: with the square from (2000, 0) to (2100, 100) listed first, the call takes 222 s to return that square's center, with no squares examined.
