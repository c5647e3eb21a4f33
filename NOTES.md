# Notes

## Open questions about the spec
- **Which tail is a sign-changing one compared with?** The ticket says "one a tenth as large, that keeps its sign". That's taken to have the same shape, as |x| has for x. A level one is matched too, unless the other is 0 at the middle and the ends of its axis, as sin(πx) is from -1 to 1. A cell's furthest samples are only there, so that tail has to be up to 1,000 times as large as a level one. README.md has the figures.
- **May a thin ridge still be partly lost at a loose tolerance?** The ticket allows 1 run in 100 to be off by over ten times the tolerance, and none of 2,500 was. But with a tolerance of 8% of the ridge, about 1 in 100 loses some of it, at worst two fifths. That's more than the twentieth that was accepted for peaks. Following ridges more closely takes more calls, and a thin peak in three dimensions already takes twice what it did.

The owner has settled these eight, as they're answered here.
- **May a run that's under way take on a new label, or drop one?** No. A label with tolerances changes the splits from the start, so either would break rule 4. A run's labels are named when it starts, as its outputs are, and every `refine` gives tolerances for just those. To let one go, give it an infinite absolute tolerance. An infinite relative one isn't met by a total of 0.
- **How dear may it be when many labels have very different tolerances?** By rule 4, a tolerance can't choose a split, so a label or an output that has met its own still gets turns. One tight label among many loose ones can then cost many times the calls of separate runs, and those turns can fail a run whose formula loses its digits near a point. Rule 4 comes first. README.md has the figures, and what a user can do.
- **What if an infinite box's scales or ends are too extreme for floats?** It's refused as `size_out_of_range`, as a finite box of that size is. That's when the product of its scales and finite widths overflows or is subnormal, or when there aren't some 20,000 scales between its center and the largest float.
- **How strictly does rule 7 hold at loose tolerances?** At 1e-2 and 1e-3 a few found peaks are still off, at worst by about a twentieth of the peak. README.md has the figures. Warning neighbors sooner should help, but smooth functions would then take over twice the calls.
- **How flat is flat?** The spec doesn't say. A box is flat when a side has no width. A simplex is flat when its volume can't be told from zero, given that each coordinate may be off by two to four floats. So (0, 0.1), (0.1, 0.2), (0.2, 0.3) is flat, and (0, 0), (1, 0), (0, 1e-200) isn't.
- **Which cell is the least certain, when there are several outputs?** Weighing errors by the tolerances would make a run that's resumed with tighter ones split differently from a run that had them from the start. The spec rules that out, so tolerances only decide when to stop, and the outputs take turns to choose a cell.
- **Is a triangle in three dimensions a flat part, or a surface to integrate over?** Neither is assumed. It's refused, since a simplex in n dimensions needs n + 1 vertices.
- **When has a run found a peak?** When a sample in that part stands clear of the background's curve by enough to matter at the tolerance, for a cell of its size. Following every trace, however faint, would leave an absolute tolerance with no meaning. So a faint tail on a floor, or under an absolute tolerance, isn't followed. README.md has the figures.

## Rules that must always hold
1. When I'm told that it succeeded, every output's error estimate is within that output's own tolerance.
2. Every final cell belongs to exactly one of my parts, and a part's cells cover it once, so nothing is lost or counted twice.
3. My flat parts are reported, and my function is only called at finite points inside the others.
4. Stopping and resuming, even with a tighter tolerance, makes the same splits as one uninterrupted run.
5. The totals and error estimates that I get, overall and for each part, are the sums over the final cells.
6. My function isn't called more often than I allowed, and a value that isn't finite never passes as an answer.
7. A step or a peak that the run has found in a part isn't canceled or partly dropped from a success, for any output.
8. A success never takes a smooth output for a constant just because it's level on a part's mirror planes.
9. The same input always gives the same answer.
10. A success never leaves a tail out of both its total and its error, and never rests on divergent tails canceling.
11. When I'm told that it succeeded, each label that I gave tolerances is within them for every output, by the figures that the report gives for that label.

## Other rules that a user would notice
- All parts have the same number of dimensions. A domain with no parts, or only flat ones, integrates to exactly 0.
- An interval whose low end is above its high end is refused, and so are a NaN and an infinite vertex. A simplex's vertices can come in any order.
- A box's side may be infinite at either end. One whose ends are equal makes its box flat, even if they're infinite.
- Points and cells are always in my own coordinates. A cell that reaches infinity has that as its end and as its volume.
- A center and a scale only guide the sampling of an infinite side. They're checked on every part, even a finite or a flat one, and a simplex can't have any.
- A center that's outside its side, or within a scale of the finite end, is taken to be at that end. A scale that's too small for the floats at its center is raised.
- An infinite side is cut at its center, and once more on each side of that, unless next to nothing was seen. Until then the error is put 1e100 times too high.
- A rough guess is enough. For normal densities within 3 scales of the center and 1/4 to 4 scales wide, in up to three dimensions and at 1e-4, every run succeeds and at most 2 in 100 are outside the tolerance.
- Tails as slow as |x|^-1.5 reach a relative 1e-9. One that falls no faster than 1/|x| fails at 1e-3 or tighter, unless it's too faint to notice.
- While a cell's furthest samples fall no faster than about 1/|x|, its error is put 1e100 times too high. So even a faint floor out to infinity usually fails.
- A divergent tail that changes sign across another axis fails wherever one of the same shape and a tenth as large, that keeps its sign, does.
- In a cell that reaches infinity, whatever cancels between samples counts as error. So a tail whose size has no integral fails, even if it oscillates to a limit, as sin(x)/x does.
- A value that drops suddenly to 0 more than 2e14 scales out is put down to floats, and what was lost counts as error. So a function that really ends out there needs a larger scale.
- A box has at most 60 dimensions, since its count of samples has to fit in an Int.
- A part that isn't flat is refused if its volume overflows or is subnormal.
- Parts are first sampled in the order given, within the budget. Until a part has been, its error and the overall one are infinite.
- A label's tolerances apply to the totals over all the parts that have it, and a relative one is relative to that label's own total. A label whose parts are all flat meets any.
- A label that no part has, one that's given twice, the wrong number of tolerances for one, and a tolerance that's negative or NaN are refused before my function is called, with the label's name. Labels are compared exactly, and the order in which they're given changes no split.
- Half of the calls go to splits for the overall totals, and half to the labels that have tolerances. Every other turn of the labels is for the one with the worst error relative to its size, and the rest are for the one that has had the fewest. So the whole, or a label, that has met its tolerances still gets turns, until rounding stops it from improving.
- Of the splits for the whole, or for one label, every other one is for the output with the worst error relative to its size, and the rest go round the outputs. So an output that has met its tolerance still gets turns too.
- If no direction's roughness accounts for a cell's error, its longest direction is cut, measured against its part's extent on each axis.
- A cell's error can be above what its own samples suggest, and can rise when a neighbor is split. Its value never changes. A cell whose error was raised is cut toward what it missed, which can be along an axis on which the function is constant.
- In a finite part, a polynomial of up to degree 3 needs no split, at any tolerance that rounding allows. A function that's odd about a cell's center may be split as it would be anywhere else.
- Rule 8 doesn't cover a region that no sample falls in, or a hidden term that's faint beside the function's own curve.
- When a sample off the mirror planes shows something that the others don't, the cell's error is put far above what was seen. So an early error can be much too high.
- Equal steps don't cancel, so each stair is followed as a lone step would be. For floor(kx) from 0 to 1, with k from 2 to 20, in a box or a segment, at a relative 1e-3 or 1e-6, every run succeeds and at most 2 in 100 are off by over ten times the tolerance.
- That goes for steps in opposite corners too. In a unit square or cube at a relative 1e-4, every run succeeds and at most 1 in 100 is off by over ten times the tolerance.
- A step that lies exactly on a cut is cheap. A lone point whose value is out of line looks like a thin ridge, and is followed until a ridge as thick as its cell wouldn't matter. Away from 0, that can fail a relative tolerance below about 1e-12, as a step can.
- A thin ridge that's been found is followed along its whole length, even where each piece of it is under the tolerance. One that's too thin for the budget fails the run. Of ridges 0.0003 wide on a floor, at 1e-3 and with drawn slopes, every run succeeds and at most 1 in 100 is off by over ten times the tolerance.
- A peak at a box's center is counted whole however wide the box is, if the budget allows. One that any other sample found fails the run if its part is over about 1e14 times as wide, as a peak at a triangle's center does.
- A cell isn't cut once it's only some thousands of floats across, which for a simplex means in any direction. So a singularity can be followed much further at 0 than elsewhere, and a sliver that thin is sampled once and never split.
- A sample is rounded to floats. In a simplex that's too thin to cut, that can put it just across a slanted face, but never beyond the vertices on any axis.
- An output is at its precision limit once at least half of its error is rounding, or is in cells that can't be cut. That goes for a label's outputs too. The run carries on until every other tolerance is met or is at its limit as well, and then fails.
- If a label and the overall totals are both at their limit, as a divergent tail leaves them, the failure names the label. Of several labels, it names the first that I gave.
- An integral that underflows can't meet a relative tolerance finer than the digits that it has left. An output that's 0 at every sample meets any.
- Calls that were spent on a split that then failed still count against the budget, and resuming repeats them.
- A run that already meets the tolerances succeeds at once, whatever the budget. Resuming with a looser tolerance undoes no splits.
