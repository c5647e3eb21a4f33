# Notes

## Open questions about the spec
- **How flat is flat?** The spec doesn't say. A box is flat when a side has no width. A simplex is flat when its volume can't be told from zero, given that its coordinates were rounded. So (0, 0.1), (0.1, 0.2), (0.2, 0.3) is flat, and (0, 0), (1, 0), (0, 1e-200) isn't.
- **Which cell is the least certain, when there are several outputs?** Weighing errors by the tolerances would make a run that's resumed with tighter ones split differently from a run that had them from the start. The spec rules that out, so tolerances only decide when to stop, and the outputs take turns to choose a cell.
- **Is a triangle in three dimensions a flat part, or a surface to integrate over?** Neither is assumed. It's refused, since a simplex in n dimensions needs n + 1 vertices.

## Rules that must always hold
1. When I'm told that it succeeded, every output's error estimate is within that output's own tolerance.
2. Every final cell belongs to exactly one of my parts, and a part's cells cover it once, so nothing is lost or counted twice.
3. My flat parts are reported, and my function is never called for them.
4. Stopping and resuming, even with a tighter tolerance, makes the same splits as one uninterrupted run.
5. The totals and error estimates that I get, overall and for each part, are the sums over the final cells.
6. My function isn't called more often than I allowed, and a value that isn't finite never passes as an answer.
