# Notes

## Rules that must always hold
README.md gives the limits of rules 7, 8 and 10, which can only go by what the samples show.

1. When I'm told that it succeeded, every output's error estimate is within that output's own tolerance. So is each label's that I gave tolerances, by the figures that the report gives for that label.
2. Every final cell belongs to exactly one of my parts, and a part's cells cover it once, so nothing is lost or counted twice.
3. My flat parts are reported, and my function is only called at finite points inside the others.
4. Stopping and resuming, even with a tighter tolerance, makes the same splits as one uninterrupted run. So a tolerance only decides when to stop, and never chooses a split, however many calls that costs.
5. The totals and error estimates that I get, overall and for each part, are the sums over the final cells.
6. My function isn't called more often than I allowed, and a value that isn't finite never passes as an answer.
7. A step or a peak that the run has found in a part isn't canceled or partly dropped from a success, for any output.
8. A success never takes a smooth output for a constant just because it's level on a part's mirror planes.
9. The same input always gives the same answer.
10. A success never leaves a tail out of both its total and its error, and never rests on divergent tails canceling.

## Other rules that a user would notice

### Parts
- All parts have the same number of dimensions, and a box has at most 60, since its count of samples has to fit in an Int.
- A simplex in n dimensions needs n + 1 vertices, in any order. So a triangle in three dimensions is refused, and is neither a flat part nor a surface.
- An interval whose low end is above its high end is refused, and so are a NaN and an infinite vertex.
- A box is flat when a side's ends are equal, even if they're infinite. A simplex is flat when its volume can't be told from zero, given that each coordinate may be off by two to four floats. So (0, 0.1), (0.1, 0.2), (0.2, 0.3) is flat, and (0, 0), (1, 0), (0, 1e-200) isn't.
- A part that isn't flat is refused if its volume overflows or is subnormal.
- A domain with no parts, or only flat ones, integrates to exactly 0.
- Guides are checked on every part, even a finite or a flat one. A center that's outside its side, or within a scale of the finite end, is taken to be at that end.

### Turns and cuts
- Parts are first sampled in the order given, within the budget. Until a part has been, its error and the overall one are infinite.
- Splits go by turns, which the whole, a label or an output keeps getting until rounding stops it from improving. Every other turn of the labels is for the one with the worst error relative to its size, and the rest are for the one that has had the fewest. Within the whole or a label, every other turn is for the output that's worst in that way, and the rest go round the outputs.
- Labels are compared exactly, and the order in which they're given changes no split.
- If no direction's roughness accounts for a cell's error, its longest direction is cut, measured against its part's extent on each axis. A cell whose error was raised is cut toward what it missed, which can be along an axis on which the function is constant.
- A cell isn't cut once it's only some thousands of floats across, which for a simplex means in any direction. So a singularity can be followed much further at 0 than elsewhere, and a sliver that thin is sampled once and never split. Rounding can put its samples just across a slanted face, but never beyond the vertices on any axis.

### Steps, peaks and tails
- Each step is followed as a lone one would be, whether it's a stair or faces an equal step in the opposite corner. One that lies exactly on a cut is cheap.
- A peak counts as found once a sample in its part stands clear of the background's curve by enough to matter at the tolerance, for a cell of its size. A fainter trace isn't followed, or an absolute tolerance would have no meaning.
- A thin ridge is followed even where each piece of it is under the tolerance. A lone point whose value is out of line looks like one, and is followed until a ridge as thick as its cell wouldn't matter. Away from 0, that can fail a relative tolerance below about 1e-12, as a step can.
- At a loose tolerance, rule 7 may rarely give way, since following more closely would cost every run more calls. At 1e-2 and 1e-3, a found peak may be off by about a twentieth. With a tolerance of 8% of a thin ridge, about 1 run in 100 may lose up to about two fifths of it.
- When a sample off the mirror planes shows something that the others don't, the cell's error is put far above what was seen. So an early error can be much too high.
- An infinite side's error stays about 1e100 times too high until it's been cut at its center, and once more on each side of that, unless next to nothing was seen. It also does while a cell's furthest samples fall no faster than about 1/|x|, so even a faint floor out to infinity usually fails.
- A tail whose size has no integral fails at 1e-3 or tighter, unless it's too faint to notice. One that changes sign across another axis fails wherever one of the same shape and a tenth as large, that keeps its sign, does. So x is compared with |x|, and not with a level tail.

### Stopping
- An output is at its precision limit once at least half of its error is rounding, or is in cells that can't be cut. That goes for a label's outputs too. The run carries on until every other tolerance is met or is at its limit as well, and then fails. Of several labels at their limit, it names the first that I gave.
- An integral that underflows can't meet a relative tolerance finer than the digits that it has left. An output that's 0 at every sample meets any.
- Calls that were spent on a split that then failed still count against the budget, and resuming repeats them.
- A run that already meets the tolerances succeeds at once, whatever the budget. Resuming with a looser tolerance undoes no splits.
