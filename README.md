# cubature
This Stet package finds integrals in several dimensions, such as masses, moments and probabilities. You give it a function with one or more outputs, and a domain that's made of labeled parts. A part is a box, whose sides may be infinite, or a simplex, which is a segment, a triangle, a tetrahedron or one of their kin. The package splits the parts into smaller cells until every output meets its tolerance. It returns totals and error estimates, overall and for each part, and can resume with a tighter tolerance.

## A first program
These commands make a program and add the package to it, where DIR is the full path of this folder.

```sh
stet new masses tool empty
cd masses
stet add DIR numerics/cubature
```

Put this in src/main.stet.

```stet
import numerics/cubature { Integration, Part, Tolerance }

// Sets every output at a point. Here they're a density, and its moment along y.
fn mass_and_moment(point: [F64], edit out: [F64]) {
  out[0] = (-point[0] * point[1]).exp()
  out[1] = out[0] * point[1]
}

fn main() {
  parts = [
    Part.box("wall", [(0.0, 2.0), (0.0, 1.0)]),  // These are the ends of each axis.
    Part.simplex("roof", [[0.0, 1.0], [2.0, 1.0], [1.0, 2.0]]),  // These are the vertices.
  ]

  // Each output has its own tolerance.
  var run = Integration.new(parts, outputs: 2)
  rough = run.refine([Tolerance { relative: 1e-3 }, Tolerance { absolute: 1e-3 }], mass_and_moment)
  mass = rough.totals[0]
  Console.print("mass {mass.value.to_fixed(4)}, give or take {mass.error.to_fixed(4)}")

  // This carries on from the cells that the first call made.
  fine = run.refine([Tolerance { relative: 1e-10 }, Tolerance { absolute: 1e-6 }], mass_and_moment)
  for part in fine.parts { Console.print("{part.label}: mass {part.totals[0].value.to_fixed(9)}") }
}
```

Then `stet run` prints this.

```text
mass 1.6272, give or take 0.0009
wall: mass 1.319263356
roof: mass 0.307942916
```

An output meets its tolerance when the error of its overall total is at most `absolute`, or at most `relative` times its size. Give an `absolute` one to an integral that may be 0. Parts that overlap are each counted in full. demo/main.stet is a longer example, in three dimensions.

## What's proved, and what's only tested
The proofs are about a run's bookkeeping. In a success, every error estimate is within its tolerance. Every cell belongs to exactly one of your parts, a box's cells cover it with no gap or overlap, and flat parts are reported and never sampled. The totals count each cell once, and a run's count of calls stays within its budget.

**An error is an estimate, and not a bound.** That an answer is within it of the true integral is only tested. So is most of the promise that a resumed run makes the same splits as an uninterrupted one. [The full lists](#the-proofs-and-tests-in-full) are further down.

## When a success is wrong
A run only knows what its samples show, so it can succeed with a wrong answer in these ways. Distrust an answer of 0 ± 0, which may only mean that every sample was 0. [SURVEYS.md](SURVEYS.md) says how often most of them happen.

- **No sample comes near a peak or a narrow lobe.** That starts once a part is about 50 times the peak's standard deviation σ. Give the peak a part of its own that reaches 8σ to 10σ on every side, or have it at a box's center. Parts don't share what they see, so don't put a boundary between wide parts through it. If it could be anywhere, tile the domain with parts that are at most 10σ wide.
- **No sample falls in a region,** such as the one where x < y < z < w, so its chance comes out as 0 ± 0. Make the region a part. An ordering is a simplex.
- **A rough guide misses the function on an infinite side.** A rough one is only known to be enough for normal densities. With the default guide, a uniform density on 1.5 to 4.5, over the whole line, gives 0 ± 0. If a function ends, end its part there too. Give a second peak that's far from the guide's center a part of its own.
- **No sample sees a label's tail,** and 0 ± 0 meets the label's tolerance. That happens if "tail" in [the example below](#a-tolerance-for-a-label) ends at 1e5. End the part where the tail has died away, or at infinity.
- **A step lies within a thousandth of a cell's width of its boundary.** The more steps there are, the likelier that is, and a kink can be slightly off too. Put a boundary between parts at each one, which is also far cheaper.
- **A term is 0 on a part's mirror planes,** where most samples are, and it's faint beside the function's own curve or depends on just a few of many axes. Make it an output of its own, with a relative tolerance.
- **The tolerance is loose.** At 1e-2 or 1e-3, a peak that was found can rarely be off by about a twentieth. With a tolerance of 8% of a thin ridge, about 1 run in 100 loses some of it, at worst 42%. At 0.1, even a divergent integral can succeed. Resume with a tighter tolerance, and see that the answer holds.
- **A divergent tail goes unnoticed,** because it's faint beside another, no sample sees it, or floats turn its formula to 0. Make sure that your integral exists. If you doubt a term, make it an output of its own, and write it so that it doesn't overflow.

## When a run fails
`refine` and `integrate` only return when every tolerance is met. Otherwise they fail with a `Problem`, or with whatever `f` failed with, which is also how to cancel. A run keeps its cells, so you can read `report()` or call `refine` again.

| Problem | Meaning |
|-|-|
| `out_of_evaluations` | The next step would pass `max_evaluations`. That's an optional argument after `f`, which is 10,000,000 by default and includes the run's earlier calls. |
| `precision_limit` | Floats are too coarse for an output's tolerance, or its integral underflows or diverges, or its tail is too slow to follow. At a tolerance as loose as 0.1, one that diverges can succeed. |
| `not_finite` | `f` left an output unset, infinite or NaN. It says where. |
| `overflow` | An integral is too large for an F64, or the rules' sums are, which values above about 1e305 can cause. |
| `bad_tolerance`, `wrong_tolerance_count` | A tolerance is negative or NaN, or there isn't one for each output. |
| `label_precision_limit` | This is `precision_limit` for a label, and names it and the output. The run first carries on until every other tolerance is met, or is stuck too. A divergent tail usually leaves the overall totals stuck as well, and then it's the label that's named. |
| `unknown_label`, `repeated_label` | No part has a label, or it's given twice. |
| `bad_label_tolerance`, `wrong_label_tolerance_count` | A label's tolerance is negative or NaN, or it doesn't have one for each output. |
| `added_label`, `dropped_label` | `refine` was given tolerances for a label that the run wasn't started with, or none for one that it was. |

## The calls
| Call | What it does |
|-|-|
| `integrate(parts, tolerances, f)` | Integrates in one call, and returns a Report. |
| `Integration.new(parts, outputs)` | Starts a run that can be resumed. It fails with `BadPart` if a part makes no sense. |
| `Integration.with_labels(parts, outputs, labels)` | Does the same for a run in which those labels have their own tolerances. |
| `run.refine(tolerances, f)` | Splits cells until every output meets its tolerance, and returns a Report. Pass the same `f` each time. |
| `run.report()` | Returns the best answer so far, even after a failure. |
| `run.cells()` | Lists the cells, each with its part, shape, volume and estimates. |
| `report.totals`, `report.parts` | Have a `value` and an `error` for each output, overall and for each part. |
| `report.labeled(label)` | Adds up the parts that share a label, in a time that only depends on how many those are. |
| `report.flat_labels()` | Lists the parts that have no volume, and so weren't sampled. |

## A tolerance for a label
The overall tolerances say little about a label whose total is small. Here they'd leave "tail" at 1.1e-6, give or take 1.6e-6. So give it its own, in `by_label`.

```stet
import math { tau }
import numerics/cubature { LabelTolerances, Part, Tolerance, integrate }

fn density(point: [F64], edit out: [F64]) { out[0] = (-point.sum(x => x * x) / 2.0).exp() / tau }

fn main() {
  parts = [
    Part.box("bulk", [(-8.0, 5.0), (-8.0, 8.0)]),
    Part.box("tail", [(5.0, 12.0), (-8.0, 8.0)]),
  ]

  tail = LabelTolerances { label: "tail", tolerances: [Tolerance { relative: 1e-4 }] }
  report = integrate(parts, [Tolerance { relative: 1e-4 }], density, by_label: [tail])
  chance = (report.labeled("tail") else panic("a part has that label"))[0].value
  Console.print("the tail has {chance.to_fixed(10)}")  // This is 0.0000002867.
}
```

A label has a tolerance for each output. They apply to the totals over all the parts with that label, as `report.labeled` gives them, and a relative one is relative to the label's own total. A run only succeeds when the overall tolerances and every label's are met. A label whose parts are all flat meets any.

**To resume,** name the labels at the start, with `Integration.with_labels(parts, 1, ["tail"])`, and pass `by_label` to each `refine`. You can tighten or loosen their tolerances from one call to the next, but can't add or drop a label, since it has its share of the splits from the start. If you may want a label later, name it now, and give it `Tolerance { absolute: F64.infinity() }` until then. It has to be `absolute`, since a total of 0 doesn't meet even an infinite relative tolerance.

**Naming a label early costs calls, and can fail the run.** A label gets its turns even when it has met its tolerances, and they go wherever its error is largest. If a formula loses its digits near a point, as (exp(-x) - 1 + x) / x² does near 0, they follow the noise toward that point until `f` gives a value that isn't finite. By then the best answer so far is spoiled too. A second output can do the same, by keeping the run going after the first has met its tolerance. So write the formula to keep its digits, as with 1/2 - x/6 + x²/24 for x below 0.001. Or give that label or output a run of its own, and start a new run if you come to want another label.

**The cost.** Half of the calls go to the overall totals, and half to the labels. In the surveys, one label takes up to about twice the calls of separate runs. A label that has met its tolerances still gets turns, so at worst n labels can take about 4(n - 1) times the calls. If one of many needs far more digits than the rest, integrate it by itself.

## Infinite sides
Any side of a box may start at minus infinity, end at infinity, or both.

```stet
import math { tau }
import numerics/cubature { Guide, Part, Tolerance, integrate }

// A part's size is normal, with a mean of 500 and a deviation of 20. Its life is exponential, with a
// mean of 1,000 hours.
fn density(point: [F64], edit out: [F64]) {
  score = (point[0] - 500.0) / 20.0
  out[0] = (-score * score / 2.0 - point[1] / 1000.0).exp() / (tau.sqrt() * 20.0 * 1000.0)
}

fn main() {
  sides = [(-F64.infinity(), 520.0), (100.0, F64.infinity())]
  guides: List<Guide> = [Guide { center: 500.0, scale: 20.0 }, Guide { scale: 1000.0 }]
  part = Part.box("fits and lasts", sides, guides)
  report = integrate([part], [Tolerance { relative: 1e-8 }], density)
  Console.print("probability {report.totals[0].value.to_fixed(6)}")  // This is 0.761280.
}
```

A `Guide` says roughly where your function lives along an axis, and how wide it is. Give one for every axis, or none, which means a center of 0 and a scale of 1. The center may be outside the side. Guides never change which integral is meant, and do nothing on a finite side. Points and cells are always in your own coordinates, and a cell that reaches infinity has that as its end and its volume.

A `BadPart` has the flaw `bad_center` if a center isn't finite, `bad_scale` if a scale isn't finite and above 0, or `wrong_guide_count`. It has `size_out_of_range` if the product of the scales and the finite widths doesn't fit in an F64, or the center is within some 20,000 scales of the largest float.

**How far off a guide may be.** Aim to have the center within 3 scales of the bulk, and the scale within 4 times its width. If you're sure of the center, a scale that's too small is the safer mistake.

**How far out `f` is called.** The first samples go up to 2,200 scales from the center, and a tail is followed further only as its error calls for. For a normal density that's about 20,000 scales, and for |x|^-1.5 to 1e-9 it's 5e24. It's never beyond 5e29 scales toward infinity. For that limit, add to the scale any distance by which the center is outside its side. A scale also counts as at least 5e-12 of the center's size. Every output is asked for at every point, so write formulas that stay finite: exp(x) / (1 + exp(x))² is NaN from 710 on, but is fine with -|x| in place of x. Stet's `sin` is NaN beyond 9e15, and `sin_full_range` isn't.

**Slow and divergent tails.** What lies beyond the last sample counts in the error, and so does whatever cancels in a cell that reaches infinity. If that's too much for the tolerance, the run fails, usually with `precision_limit`. From 1 on, x^-1.4 reaches a relative 1e-9, x^-1.3 reaches 1e-6 and x^-1.2 reaches 1e-3. An integral that only converges by canceling, such as that of sin(x) / x, fails. Where nothing bounds a cell's error yet, `report()` has it about 1e100 times too high. A sudden drop to 0 more than 2e14 scales out is put down to floats, and what was lost counts as error, so a function that really ends there needs a larger scale.

## Time and memory
In n dimensions, a box's cell takes about 3 · 2^n samples or more, and a simplex's about n^4 / 24. A square takes 37, a cube 70, a triangle 47 and a tetrahedron 102. On one core, 162,000 tetrahedra take a second or two, and spending the default budget on a cheap function takes about three.

**The default budget doesn't bound memory when there are many outputs.** A run keeps every value that `f` gave it, in 8 bytes for each output and about 20 more for each call. For one output, the default budget comes to 200 to 400 MB. For 1,000 outputs it would come to 80 GB, so pass a smaller `max_evaluations`, or integrate fewer at a time. Many dimensions take more: 1.2 GB for a box in 20, and 2.6 GB for a simplex in 80. Each label that has tolerances takes about 2.5 KB for each output.

These take more calls than you might expect.
- **A step takes very many,** most of all in a simplex, so put a boundary between parts there if you can.
- **A thin ridge takes calls in proportion to its length over its width.** One that's too thin for the budget fails, so choose coordinates that straighten it if you can, and give it a part that's about as wide as it is.
- **Infinite sides multiply the cells.** At any tolerance, each half line at least doubles them, and each whole line quadruples them. A function that's much wider than its guide's scale costs more again.
- **Being odd about a box's center doesn't make a function cheap.** 2 + sin(the sum of eight coordinates), each from -1 to 1, uses up the default budget at a relative 1e-4. Leave out a term that you know to cancel.

## The proofs and tests in full
### Proved
The proofs are about how a run keeps its cells and figures. That an answer is within its error estimate of the true integral is only tested, and so is that sound input is accepted and runs do succeed.

- **Success.** When `refine` or `integrate` succeeds, every part that isn't flat has been sampled, every output's reported total is finite, and its error estimate is within that output's tolerance. The same goes for each label that was given tolerances, by the figures that `report.labeled` returns.
- **Parts.** Every cell belongs to exactly one part, and a flat part is never sampled. A report lists every part in its place, and marks just the flat ones. A box is flat exactly when a side has no width. Which simplices count as flat is only tested, and so is that a part's samples fall inside it.
- **Covering.** Once a box has been sampled, whether it's finite or not, its cells cover it with no gap or overlap, and reach nowhere else. That rests on a check, at each cut, that the midpoint is between its ends. A simplex starts as one cell, and a split replaces one cell by two that share a new vertex. That those two fill it is only tested, and so are all cells' volumes.
- **Guides.** A run only starts if every center is finite, every scale is finite and above 0, and each part that has guides is a box with one for each axis. That guides never change which integral is found is only tested.
- **Labels.** `refine` fails, and spends none of the budget, if no part has a label that you give it, if a label is given twice, or if one has the wrong number of tolerances or one that's negative or NaN. Which reason it gives is only tested, and so is that `integrate` refuses them too.
- **Resuming.** A resumed run makes the same splits as an uninterrupted one, but only part of that is proved: `refine` always takes the step that the run's state calls for next, whatever the tolerances or the budget, and makes no split once every tolerance is met. A step that fails part way changes nothing but the count of calls. That no finished step is undone, and that the count of calls doesn't affect a step, are only tested.
- **Totals.** A part's totals are the exact sums over its own cells. The overall totals count each final cell once, and nothing else. So do those of a label with its own tolerances, for just its own parts' cells, once every part is sampled. Until then, every overall error is infinite. The arithmetic of the overall and label totals is only tested, and so is which parts any other label adds up.
- **The budget.** However `refine` or `integrate` ends, it hasn't raised the run's count of calls above `max_evaluations`. That rests on a check, at each call, that a cell takes no more samples than were budgeted for it. That every call of `f` is counted is only tested.
- **Found peaks.** A peak that's been found should be counted in full, but only one step of that is proved: raising a cell's errors, for what was seen nearby, covers every output and changes no value. Whether the right cells' errors are raised, and by enough, is only tested.

Proofs that involve `f` are checked for the functions that this package passes, one of which can set any values or fail (proved.stet). If `f` itself integrates, that's a separate run with its own budget. The proofs don't rule out a panic.

### Only tested
- Stopping by a budget, a cancel or a looser tolerance, and then resuming, makes the same splits in the same order as one uninterrupted run. Runs that follow peaks are stopped before and during every split. It holds when labels' tolerances are tightened too, in whatever order they're given.
- In the first eight rows of SURVEYS.md's table of labels' costs, one label takes at most 2.2 times the calls of separate runs, and more labels at most 4.4 times.
- A label that's stuck is named with its output, once the other labels and the overall totals have met their tolerances or are stuck too.
- A success has all of each peak that a sample came near. That's tried on drawn peaks and dips, with several outputs and on polynomial floors, and by surveys of thousands, which allow 2 in 100 to be off by up to ten times the tolerance. SURVEYS.md has the settings that do worse. A peak gets the same cells whichever part and output it's in, even after thousands of parts, when the others are 0, and when its axes are scaled by powers of two.
- A thin ridge through a part's center is followed along its length. Surveys of drawn slopes need every run to succeed, and allow 1 in 100 to be off by over ten times the tolerance.
- A peak at one of a part's first samples is counted whole, or the run fails, however wide the part is. That's tried up to 1e25 times the peak's width, and up to 1e100 at a square's center.
- A smooth output isn't taken for a constant because it's level on a part's mirror planes. That's tried on drawn polynomials, in any output and up to ten dimensions.
- Equal steps don't cancel, in any output, along any axis and in up to five dimensions. Surveys at 1e-3 and 1e-6 need every run to succeed, and allow 2 in 100 staircases to be off by over ten times the tolerance.
- Nor do opposite steps that any two of a part's first samples see, in up to four dimensions. Surveys of a box's opposite corners need every run to succeed, and allow 1 in 100 to be off by over ten times the tolerance.
- In an infinite box, `f` is only called at finite points inside it, with ends, centers and scales from the whole range of floats. Its cells have their real volumes.
- A tail is in the total or in the error, and one that diverges fails, even if it cancels against another or across an axis, or floats turn it to 0. One that changes sign across another axis fails wherever one of the same shape and a tenth as large, that keeps its sign, does. SURVEYS.md has the limits.
- A rough center and scale are enough for normal densities. Surveys need every run to succeed, and allow 2 in 100 to be outside the tolerance, even when every density is as narrow and as far off as the first row of SURVEYS.md's table of guides allows.
- In a finite part, a polynomial of up to degree 3 needs no split.
- At least 96 in 100 small kinks near a simplex's vertices are within its first error, in each number of dimensions up to ten.
- What a cell's own samples make of an output doesn't depend on the other outputs, or on its place among them.
- A simplex's cells cover it exactly once, up to rounding, and the cells' volumes add up to their part's.
- Whether a simplex is flat doesn't depend on the order of its vertices, or on scaling an axis by a power of two.
- The overall totals, and those of a label with its own tolerances, are the exact sums over the cells, rounded once.
- A value that isn't finite ends the run, and is reported with its output, its point and its part's label. The function that calls `f` is proved to fail on one, and the test shows that the failure reaches you.
- The rules are exact to their degrees, and known integrals fall within their error estimates.
- Parts and values at the ends of the range of floats keep the budget and the sums, or are refused. Every output's error allows for digits that underflow.

### Checked at run time
The two checks above, on a cut's midpoint and on a cell's count of samples, panic if they fail, which only a bug in this package could cause. Indexes and integer arithmetic are checked too.

## Where things are
| To change | Look in |
|-|-|
| The public calls, and the two steps that a run takes | cubature.stet, steps.stet |
| What's refused, and when a run stops | domains.stet, tolerances.stet, stopping.stet, problems.stet |
| The cells, their totals, and whose turn it is | meshes.stet, scopes.stet, ledgers.stet, rotas.stet, reports.stet |
| What a cell makes of its own samples | rules/, starting from readings.stet |
| How a cell answers for what others saw | doubts/, starting from lookouts.stet, and histories.stet |
| Shapes, cuts and infinite sides | geometry/ |
| The tests of whole runs, the larger scripts, and the surveys | tests/, test/ and bench/ |

`sh .ci/run` proves the claims, and runs every test and script.
