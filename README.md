# cubature
Integrates a function with one or more outputs over labeled boxes and simplices (segments, triangles, tetrahedra and their kin), by adaptive cubature. A box's sides may be infinite. It returns totals and error estimates, overall and for each part, and can resume with a tighter tolerance. Any label can have tolerances of its own.

Add it to a program with `stet add DIR numerics/cubature`, where DIR is this folder.

```stet
import numerics/cubature { Integration, Part, Tolerance }

// Sets every output at a point. Here they're a density, and its moment along y.
fn mass_and_moment(point: [F64], edit out: [F64]) {
  out[0] = (-point[0] * point[1]).exp()
  out[1] = out[0] * point[1]
}

fn main() {
  parts = [
    Part.box("wall", [(0.0, 2.0), (0.0, 1.0)]),  // These are the ends of each axis.
    Part.simplex("roof", [[0.0, 1.0], [2.0, 1.0], [1.0, 2.0]]),  // These are the vertices.
  ]

  // Each output has its own tolerance.
  var run = Integration.new(parts, outputs: 2)
  rough = run.refine([Tolerance { relative: 1e-3 }, Tolerance { absolute: 1e-3 }], mass_and_moment)
  Console.print("mass {rough.totals[0].value}, give or take {rough.totals[0].error}")

  // This carries on from the cells that the first call made.
  fine = run.refine([Tolerance { relative: 1e-10 }, Tolerance { absolute: 1e-6 }], mass_and_moment)
  for part in fine.parts { Console.print("{part.label}: mass {part.totals[0].value}") }
}
```

demo/main.stet is a longer example, in three dimensions.

| Call | What it does |
|-|-|
| `integrate(parts, tolerances, f)` | Integrates in one call, and returns a Report. |
| `Integration.new(parts, outputs)` | Starts a run that can be resumed. It fails with `BadPart` if a part makes no sense. |
| `Integration.with_labels(parts, outputs, labels)` | Does the same for a run in which those labels have their own tolerances. |
| `run.refine(tolerances, f)` | Splits cells until every output meets its tolerance, and returns a Report. Pass the same `f` each time. |
| `run.report()` | Returns the best answer so far, even after a failure. |
| `run.cells()` | Lists the cells, each with its part, shape, volume and estimates. |
| `report.totals`, `report.parts` | Have a `value` and an `error` for each output, overall and for each part. |
| `report.labeled(label)` | Adds up the parts that share a label, in a time that only depends on how many those are. |
| `report.flat_labels()` | Lists the parts that have no volume, and so weren't sampled. |

An output meets its tolerance when the error of its overall total is at most `absolute`, or at most `relative` times its size. Give an `absolute` one to an integral that may be 0. Parts that overlap are each counted in full.

## A tolerance for a label
The overall tolerances say little about a label whose total is small. Here they'd leave "tail" at 1.1e-6, give or take 1.6e-6. So give it its own, in `by_label`.

```stet
import math { tau }
import numerics/cubature { LabelTolerances, Part, Tolerance, integrate }

fn density(point: [F64], edit out: [F64]) { out[0] = (-point.sum(x => x * x) / 2.0).exp() / tau }

fn main() {
  parts = [
    Part.box("bulk", [(-8.0, 5.0), (-8.0, 8.0)]),
    Part.box("tail", [(5.0, 12.0), (-8.0, 8.0)]),
  ]

  tail = LabelTolerances { label: "tail", tolerances: [Tolerance { relative: 1e-4 }] }
  report = integrate(parts, [Tolerance { relative: 1e-4 }], density, by_label: [tail])
  chance = (report.labeled("tail") else panic("a part has that label"))[0].value
  Console.print("the tail has {chance.to_fixed(10)}")  // This is 0.0000002867.
}
```

A label has a tolerance for each output. They apply to the totals over all the parts with that label, as `report.labeled` gives them, and a relative one is relative to the label's own total. A run only succeeds when the overall tolerances and every label's are met. A label whose parts are all flat meets any.

**To resume,** name the labels at the start, with `Integration.with_labels(parts, 1, ["tail"])`, and pass `by_label` to each `refine`. You can tighten or loosen their tolerances from one call to the next, but can't add or drop a label, since it has its share of the splits from the start. If you may want a label later, name it now, and give it `Tolerance { absolute: F64.infinity() }` until then. It has to be `absolute`, since a total of 0 doesn't meet even an infinite relative tolerance.

**Naming a label early costs calls, and can fail the run.** A label gets its turns even when it has met its tolerances, and they go wherever its error is largest. If a formula loses its digits near a point, as (exp(-x) - 1 + x) / x² does near 0, they follow the noise toward that point until `f` gives a value that isn't finite. By then the best answer so far is spoiled too. A second output can do the same, by keeping the run going after the first has met its tolerance. So write the formula to keep its digits, as with 1/2 - x/6 + x²/24 for x below 0.001. Or give that label or output a run of its own, and start a new run if you come to want another label.

**The cost.** Half of the calls go to the overall totals, and half to the labels. bench/labels.stet counts them beside those for integrating the whole and each label separately. The tolerances are relative.

| Job | Overall | Labels | Together | Separately | Ratio |
|-|-|-|-:|-:|-:|
| The example, which takes 4,514 with no label | 1e-4 | 1e-4 | 8,584 | 7,437 | 1.2 |
| The same | 1e-2 | 1e-10 | 481,074 | 241,869 | 2.0 |
| The same | 1e-10 | 1e-2 | 831,612 | 425,463 | 2.0 |
| A normal's tail in all of space, in three dimensions | 1e-3 | 1e-4 | 84,700 | 86,590 | 1.0 |
| A faint triangle, with two outputs | 1e-3 | 1e-8 | 3,814 | 2,011 | 1.9 |
| A label with a step, and a smooth one | 0.1 | 0.1 and 1e-10 | 424,538 | 106,856 | 4.0 |
| A normal in 10 labeled strips | 1e-6 | All 1e-6 | 121,286 | 60,162 | 2.0 |
| In 100 | 1e-6 | All 1e-6 | 267,880 | 209,050 | 1.3 |
| In 3 | 1e-2 | 1e-2, and one 1e-8 | 209,235 | 53,354 | 3.9 |
| In 10 | 1e-2 | 1e-2, and one 1e-8 | 596,958 | 45,510 | 13.1 |
| In 100 | 1e-2 | 1e-2, and one 1e-8 | 810,744 | 51,800 | 15.7 |

The last two are dear because a label that has met its tolerances still gets turns, so that resuming makes the same splits. At worst, n labels can take about 4(n - 1) times the calls. So if one of many needs far more digits than the rest, integrate it by itself. Each label also takes about 2.5 KB for each output. With 162,000 labels, 15 million calls take about six seconds and 1.2 GB.

## Infinite sides
Any side of a box may start at minus infinity, end at infinity, or both.

```stet
import math { tau }
import numerics/cubature { Guide, Part, Tolerance, integrate }

// A part's size is normal, with a mean of 500 and a deviation of 20. Its life is exponential, with a
// mean of 1,000 hours.
fn density(point: [F64], edit out: [F64]) {
  score = (point[0] - 500.0) / 20.0
  out[0] = (-score * score / 2.0 - point[1] / 1000.0).exp() / (tau.sqrt() * 20.0 * 1000.0)
}

fn main() {
  sides = [(-F64.infinity(), 520.0), (100.0, F64.infinity())]
  guides: List<Guide> = [Guide { center: 500.0, scale: 20.0 }, Guide { scale: 1000.0 }]
  part = Part.box("fits and lasts", sides, guides)
  report = integrate([part], [Tolerance { relative: 1e-8 }], density)
  Console.print("probability {report.totals[0].value.to_fixed(6)}")  // This is 0.761280.
}
```

A `Guide` says roughly where your function lives along an axis, and how wide it is. Give one for every axis, or none, which means a center of 0 and a scale of 1. The center may be outside the side. Guides never change which integral is meant, and do nothing on a finite side. Points and cells are always in your own coordinates, and a cell that reaches infinity has that as its end and its volume.

A `BadPart` has the flaw `bad_center` if a center isn't finite, `bad_scale` if a scale isn't finite and above 0, or `wrong_guide_count`. It has `size_out_of_range` if the product of the scales and the finite widths doesn't fit in an F64, or the center is within some 20,000 scales of the largest float.

**How far off a guide may be.** Aim to have the center within 3 scales of the bulk, and the scale within 4 times its width. If you're sure of the center, a scale that's too small is the safer mistake. bench/guesses.stet integrates 100 products of normal densities over whole and half lines, to 1e-4. These are the successes that were outside the tolerance, in one, two and three dimensions. As in a finite box, a peak that no sample comes near is missed.

| Means, in scales from the center | Deviations, in scales | Relative tolerance | Absolute tolerance |
|-|-|-:|-:|
| Up to 3 | 1/4 to 4 | 0, 0, 0 | 0, 0, 0 |
| Up to 10 | 1 | 0, 0, 0 | 0, 0, 2 |
| Up to 20 | 1 | 0, 0, 0 | 4, 7, 17 |
| Up to 50 | 1 | 0, 0, 1 | 10, 25, 42 |
| Up to 200 | 1 | 19, 39, 61 | 35, 60, 79 |
| Up to 3 | 0.1 | 0, 0, 0 | 0, 1, 8 |
| Up to 3 | 0.03 | 4, 18, 43 | 13, 43, 67 |
| Up to 3 | 100 | 0, 0, 0 | 0, 0, 0 |

Every run succeeded, but for one with means up to 50 and one with means up to 200. A function that's much wider than its scale costs calls. A normal that's 1e25 scales wide takes 4,300 in one dimension. In three, 100 scales take about a million, and 1,000 use up the default budget. A finite end that's far from the center is sampled as thinly as a tail is, so give a second peak there a part of its own.

**How far out `f` is called.** The first samples go up to 2,200 scales from the center, and a tail is followed further only as its error calls for. For a normal density that's about 20,000 scales, and for |x|^-1.5 to 1e-9 it's 5e24. It's never beyond 5e29 scales toward infinity. For that limit, add to the scale any distance by which the center is outside its side. A scale also counts as at least 5e-12 of the center's size. Every output is asked for at every point, so write formulas that stay finite: exp(x) / (1 + exp(x))² is NaN from 710 on, but is fine with -|x| in place of x. Stet's `sin` is NaN beyond 9e15, and `sin_full_range` isn't.

**Slow and divergent tails.** What lies beyond the last sample counts in the error, and so does whatever cancels in a cell that reaches infinity. If that's too much for the tolerance, the run fails, usually with `precision_limit`. From 1 on, x^-1.4 reaches a relative 1e-9, x^-1.3 reaches 1e-6 and x^-1.2 reaches 1e-3. An integral that only converges by canceling, such as that of sin(x) / x, fails. Where nothing bounds a cell's error yet, `report()` has it about 1e100 times too high. These kinds of divergence can go unnoticed:
- **A faint tail under another one.** In one dimension, added to 1 / (1 + x²), c / (1 + x) is noticed down to c = 1e-5 at a tolerance of 1e-3, and 1e-8 at 1e-6. Added to a normal density, it's noticed down to about 1e-105. The table below has two dimensions.
- **One that no sample sees,** since it starts beyond the last, or runs along a narrow ridge between them.
- **A formula that floats turn to 0 within 2e14 scales,** as they do 1 / ln(1 + exp(x)) at 710. That looks like a function that ends. Further out, a sudden drop to 0 counts as a lost tail, unless it's within a thousandth of a cell's width of a cut.

With x from -1 to 1 and y from 0 to ∞, these are the faintest tails c · g(x) / (1 + y) that bench/reach.stet finds to be noticed. One that's 0 at the middle of x, or at its ends too, is harder to see. Over the whole plane, c / (1 + x² + y²) is noticed beside a normal density down to 1e-8 at a tolerance of 1e-3, and 1e-11 at 1e-6.

| g(x) | Beside 1 / (1 + y²), at 1e-3 | At 1e-6 | Beside a normal in y, at 1e-3 | At 1e-6 |
|-|-:|-:|-:|-:|
| 1 | 1e-5 | 1e-8 | 1e-105 | 1e-108 |
| x | 1e-4 | 1e-7 | 1e-105 | 1e-108 |
| abs(x) | 1e-4 | 1e-7 | 1e-4 | 1e-8 |
| sin(πx) | 1e-2 | 1e-5 | 1e-105 | 1e-108 |
| abs(sin(πx)) | 1e-2 | 1e-6 | 1e-3 | 1e-6 |

**The cost.** bench/reach.stet counts the calls beside those for a well-placed cut, with a relative tolerance.

| Function | Side, and the cut | Dimensions | Tolerance | Infinite | Cut by hand |
|-|-|-:|-|-:|-:|
| Normal | -∞ to 1, at -8 | 1 | 1e-8 | 612 | 516 |
| Normal | -∞ to 1, at -8 | 2 | 1e-8 | 44,881 | 32,671 |
| Normal | -∞ to 1, at -8 | 3 | 1e-6 | 209,090 | 144,690 |
| Normal | -∞ to 1, at -8 | 4 | 1e-4 | 215,033 | 120,071 |
| Normal | The whole line, at ±8 | 3 | 1e-6 | 730,030 | 619,990 |
| x⁴ · exp(-x) | 0 to ∞, at 40 | 1 | 1e-10 | 1,644 | 1,788 |
| 1 / (1 + x²) | The whole line, at ±1e10 | 1 | 1e-9 | 924 | 6,228 |
| x^-1.5 | 1 to ∞, at 1e20 | 1 | 1e-9 | 3,852 | 5,724 |

The gap grows with many axes. At any tolerance, each half line at least doubles the cells, and each whole line quadruples them. To 1e-2, a normal over seven half lines takes 12 times the calls of a cut at 6, and one over six whole lines needs more than the default budget.

## When it doesn't succeed
`refine` and `integrate` only return when every tolerance is met. Otherwise they fail with a `Problem`, or with whatever `f` failed with, which is also how to cancel. A run keeps its cells, so you can read `report()` or call `refine` again.

| Problem | Meaning |
|-|-|
| `out_of_evaluations` | The next step would pass `max_evaluations`. That's an optional argument after `f`, which is 10,000,000 by default and includes the run's earlier calls. |
| `precision_limit` | Floats are too coarse for an output's tolerance, or its integral underflows or diverges, or its tail is too slow to follow. At a tolerance as loose as 0.1, one that diverges can succeed. |
| `not_finite` | `f` left an output unset, infinite or NaN. It says where. |
| `overflow` | An integral is too large for an F64, or the rules' sums are, which values above about 1e305 can cause. |
| `bad_tolerance`, `wrong_tolerance_count` | A tolerance is negative or NaN, or there isn't one for each output. |
| `label_precision_limit` | This is `precision_limit` for a label, and names it and the output. The run first carries on until every other tolerance is met, or is stuck too. A divergent tail usually leaves the overall totals stuck as well, and then it's the label that's named. |
| `unknown_label`, `repeated_label` | No part has a label, or it's given twice. |
| `bad_label_tolerance`, `wrong_label_tolerance_count` | A label's tolerance is negative or NaN, or it doesn't have one for each output. |
| `added_label`, `dropped_label` | `refine` was given tolerances for a label that the run wasn't started with, or none for one that it was. |

## How it works, and how far to trust it
A box gets Genz and Malik's rules of degrees 7 and 5, and a simplex gets Grundmann and Möller's of degrees 9 and 7. Their disagreement is the error estimate, which extra samples can raise. Some are near the cell's boundary, and some are on slanted lines through its center, since the rules' own samples are symmetric, and can all be on its mirror planes. Equal steps could cancel between symmetric samples too, so a box has an unpaired sample on each axis, and the odd parts of the function have to be smooth along its diagonals. A simplex's rules are also compared on the function's moments. The outputs take turns to have their least certain cell halved, across the axis or edge where they're roughest. A label with its own tolerances gets turns too, in which its outputs choose among its own cells.

An infinite side is drawn at a finite width for those rules, with a point d from its center at d / (1 + d / u), where u is about two scales. Its cells are halved as they're drawn, so each cut of a tail is about twice as far out as the last.

A cell also answers for what the rest of its part has seen, so that a peak that's been found is counted in full. Its error is raised while an earlier sample inside it is far from what its own samples suggest, or while it's much larger than a neighbor that had to be split. So a split can raise the errors of the cells beside it. That takes up to 5% more calls for the smooth functions in the survey below, and up to 25% more for its kinks and steps. A lone peak in a wide part takes up to about 25% more on average at a tolerance of 1e-3, and 40% at 1e-2, and a rare one takes a little over twice as many.

Something that's still a spike in a cell 16 times smaller than the one that found it may be a thin ridge, which runs on through cells whose samples miss it. So a cell that only glimpses it answers for a ridge of that length, and passes that duty to its neighbors.

**An error is an estimate, and not a bound.** bench/accuracy.stet tries 100 random functions of each of seven kinds, in one to three dimensions, and counts the successes that were really outside their tolerance. In its worst settings, that's none for smooth functions, 1 in 100 for kinks (by 1.2 times), and 5 in 100 for steps (by up to 84 times). A step also takes very many samples, most of all in a simplex, so put a boundary between parts there if you can.

**A step within a thousandth of a cell's width of its boundary can be missed.** The more steps there are, the likelier that is. bench/stairs.stet integrates floor(kx) from 0 to 1, for 1,000 values of k from 2 to 20. Every run succeeded, and this many were outside the tolerance, with those that were off by over ten times in brackets. The worst was off by 1 part in 7,000. Give each stair its own part if you can, which is also far cheaper.

| Relative tolerance | 1e-3 | 1e-6 | 1e-8 |
|-|-:|-:|-:|
| Interval or cube | 0 | 24 (5) | 45 (34) |
| Segment | 0 | 8 (1) | 19 (14) |

Equal steps in opposite corners of a box are followed as lone ones are. bench/corners.stet tries 300 pairs in each setting, in two to four dimensions and from 1e-2 to 1e-4. Up to 8 in 100 were outside the tolerance, by at most 7 times.

**Few samples lie between a part's mirror planes, so some things there are missed, and the run still succeeds.** bench/lobes.stet tries 1,000 polynomials that are 0 on those planes, in each setting. On a level floor, the first cell's error covered every one, in boxes of up to nine dimensions and simplices of up to six. These limits remain.
- **A term that's faint beside the function's own curve.** Beside exp(3x) in a unit square, at a tolerance of 1e-3, a term that was 10% of the integral was never missed, one of 1% was missed 48 times in 100, and one of 0.1% always. At 1e-4 none was. So tighten the tolerance until the part has been split several times, or make the term an output of its own.
- **A term that depends on just a few of many axes.** The first error was too low for 0.5 in 100 in a box of ten dimensions, and for 0.1 to 3 in 100 in simplices of seven to ten, by up to 13 times. A rare one is far worse. Make it an output of its own, with a relative tolerance.
- **A region that no sample falls in.** A cube's first samples fall strictly inside 6 of the 24 orderings of four variables, and 8 of the 120 of five. The chance of any other comes out as 0, give or take 0. Make the region a part. An ordering is a simplex.
- **Lobes that are narrow beside their part,** which fare as the peaks below do, even if they surround its center. With an absolute tolerance of 1e-2, the joint density of a random matrix's four eigenvalues is right from -20 to 20 on each axis, and 0 from -40 to 40. A relative tolerance gets both.

**A peak that no sample in its own part comes near is missed, and the run still succeeds.** A sample is near enough if the peak lifts it clear of the background's own curve, by enough to matter at your tolerance. bench/peaks.stet integrates 100 normal peaks with drawn centers and a standard deviation of σ, to 1e-4. These are the successes that were wrong, mostly by the whole peak. A simplex's width is the length of its legs.

| Width of the part, in σ | 20 | 50 | 100 | 200 | 400 | 1000 |
|-|-:|-:|-:|-:|-:|-:|
| Interval, relative tolerance | 0 | 0 | 0 | 0 | 0 | 41 |
| Square, relative tolerance | 0 | 0 | 0 | 0 | 33 | 89 |
| Cube, relative tolerance | 0 | 0 | 0 | 19 | 81 | 98 |
| Triangle, relative tolerance | - | 0 | 0 | 0 | 0 | 69 |
| Tetrahedron, relative tolerance | - | 0 | 0 | 0 | 4 | 84 |
| Interval, absolute tolerance | 0 | 0 | 40 | 57 | 74 | 93 |
| Square, absolute tolerance | 0 | 21 | 73 | 93 | 96 | 100 |
| Cube, absolute tolerance | 0 | 57 | 94 | 100 | 100 | 100 |
| Triangle, absolute tolerance | - | 0 | 36 | 79 | 94 | 100 |
| Tetrahedron, absolute tolerance | - | 0 | 43 | 90 | 98 | 100 |

In none of those misses had a sample come within 3σ of the center. A relative tolerance does better because it follows a tail however faint it is, until that underflows at about 38σ. That needs the output to be 0 everywhere else, so a peak on a level floor of the same mass fares as it does with an absolute tolerance.

**At a loose tolerance, even a peak that was found can be counted wrongly.** bench/profiles.stet tries 4,000 peaks in each setting, in one and two dimensions. Of those that a sample came within 2σ of, these were outside the tolerance in the worst settings.

| Relative tolerance | 1e-2 | 1e-3 | 1e-5 |
|-|-|-|-|
| Normal: round, stretched or tilted | 1.0%, by up to 5 times | 0.1%, by up to 2 times | None |
| A polynomial bump that comes down to 0 | 1.6%, by up to 6 times | 0.6%, by up to 27 times | 0.4%, by up to 2 times |

**A thin ridge takes calls in proportion to its length over its width.** bench/ridges.stet tries 500 tilted ridges through a part's center, in each setting. Every run succeeded, and none was off by over ten times the tolerance. But at a loose one, the run can lose a ridge part way along. A ridge that's too thin for the budget fails, so choose coordinates that straighten it if you can, and give it a part that's about as wide as it is.

| Ridge | Deviation, in widths of the part | Tolerance, as a share of the ridge | Outside it | Most that was lost | Mean calls |
|-|-:|-:|-:|-:|-:|
| On a level floor | 1.5e-4 | 0.3% | 0 | | 1,200,000 |
| On a level floor | 1.5e-4 | 3% | 0 | | 680,000 |
| On a steep floor | 1.5e-4 | 8% | 4 | 42% | 570,000 |
| Fading as a normal, in a square | 1.9e-4 | 1% | 1 | 2% | 350,000 |
| The same in a triangle | 8e-5 | 1% | 1 | 1% | 490,000 |

If you know roughly where a peak is:
- Give it a part of its own that reaches 8σ to 10σ from it on every side, and cover the rest of the domain with other parts. Parts don't share what they see, so don't put a boundary between wide parts through a peak.
- Or have the peak at the center of a part, which is always sampled. A box can then be as wide as you like, and a normal takes about 60,000 calls to 1e-6 in a square with ends of ±1e20. Floats can't follow a peak at any other sample, or at a triangle's center, once its part is over about 1e14 times as wide, and the run fails.

If you don't, tile the domain with parts that are at most 10σ wide. A tighter tolerance helps only a little.

In n dimensions, a box's cell takes about 3 · 2^n samples or more, and a simplex's about n^4 / 24. A square takes 37, a cube 70, a triangle 47 and a tetrahedron 102. On one core, 162,000 tetrahedra take a second or two, and spending the default budget on a cheap function takes about three. A run keeps every value that `f` gave it, in 8 bytes for each output and about 20 more for each call. For one output, the default budget comes to 200 to 400 MB. Many dimensions take more: 1.2 GB for a box in 20, and 2.6 GB for a simplex in 80.

## What's proved
The proofs are about how a run keeps its cells and figures. That an answer is within its error estimate of the true integral is only tested, and so is that sound input is accepted and runs do succeed.

- **Success.** When `refine` or `integrate` succeeds, every part that isn't flat has been sampled, every output's reported total is finite, and its error estimate is within that output's tolerance. The same goes for each label that was given tolerances, by the figures that `report.labeled` returns.
- **Parts.** Every cell belongs to exactly one part, and a flat part is never sampled. A report lists every part in its place, and marks just the flat ones. A box is flat exactly when a side has no width. Which simplices count as flat is only tested, and so is that a part's samples fall inside it.
- **Covering.** Once a box has been sampled, whether it's finite or not, its cells cover it with no gap or overlap, and reach nowhere else. That rests on a check, at each cut, that the midpoint is between its ends. A simplex starts as one cell, and a split replaces one cell by two that share a new vertex. That those two fill it is only tested, and so are all cells' volumes.
- **Guides.** A run only starts if every center is finite, every scale is finite and above 0, and each part that has guides is a box with one for each axis. That guides never change which integral is found is only tested.
- **Labels.** `refine` fails, and spends none of the budget, if no part has a label that you give it, if a label is given twice, or if one has the wrong number of tolerances or one that's negative or NaN. Which reason it gives is only tested, and so is that `integrate` refuses them too.
- **Resuming.** A resumed run makes the same splits as an uninterrupted one, but only part of that is proved: `refine` always takes the step that the run's state calls for next, whatever the tolerances or the budget, and makes no split once every tolerance is met. A step that fails part way changes nothing but the count of calls. That no finished step is undone, and that the count of calls doesn't affect a step, are only tested.
- **Totals.** A part's totals are the exact sums over its own cells. The overall totals count each final cell once, and nothing else. So do those of a label with its own tolerances, for just its own parts' cells, once every part is sampled. Until then, every overall error is infinite. The arithmetic of the overall and label totals is only tested, and so is which parts any other label adds up.
- **The budget.** However `refine` or `integrate` ends, it hasn't raised the run's count of calls above `max_evaluations`. That rests on a check, at each call, that a cell takes no more samples than were budgeted for it. That every call of `f` is counted is only tested.
- **Found peaks.** A peak that's been found should be counted in full, but only one step of that is proved: raising a cell's errors, for what was seen nearby, covers every output and changes no value. Whether the right cells' errors are raised, and by enough, is only tested.

Proofs that involve `f` are checked for the functions that this package passes, one of which can set any values or fail (proved.stet). If `f` itself integrates, that's a separate run with its own budget. The proofs don't rule out a panic.

## What's only tested
- Stopping by a budget, a cancel or a looser tolerance, and then resuming, makes the same splits in the same order as one uninterrupted run. Runs that follow peaks are stopped before and during every split. It holds when labels' tolerances are tightened too, in whatever order they're given.
- In the first eight rows of the table of labels' costs, one label takes at most 2.2 times the calls of separate runs, and more labels at most 4.4 times.
- A label that's stuck is named with its output, once the other labels and the overall totals have met their tolerances or are stuck too.
- A success has all of each peak that a sample came near. That's tried on drawn peaks and dips, with several outputs and on polynomial floors, and by surveys of thousands, which allow 2 in 100 to be off by up to ten times the tolerance. The table above has the settings that do worse. A peak gets the same cells whichever part and output it's in, even after thousands of parts, when the others are 0, and when its axes are scaled by powers of two.
- A thin ridge through a part's center is followed along its length. Surveys of drawn slopes allow 1 in 100 to be off by over ten times the tolerance.
- A peak at one of a part's first samples is counted whole, or the run fails, however wide the part is. That's tried up to 1e25 times the peak's width, and up to 1e100 at a square's center.
- A smooth output isn't taken for a constant because it's level on a part's mirror planes. That's tried on drawn polynomials, in any output and up to ten dimensions.
- Equal steps don't cancel, in any output, along any axis and in up to five dimensions. Surveys at 1e-3 and 1e-6 allow 2 in 100 staircases to be off by over ten times the tolerance.
- Nor do opposite steps that any two of a part's first samples see, in up to four dimensions. Surveys of a box's opposite corners allow 1 in 100 to be off by over ten times the tolerance.
- In an infinite box, `f` is only called at finite points inside it, with ends, centers and scales from the whole range of floats. Its cells have their real volumes.
- A tail is in the total or in the error, and one that diverges fails, even if it cancels against another or across an axis, or floats turn it to 0. One that changes sign across another axis fails wherever one of the same shape and a tenth as large, that keeps its sign, does. The limits are above.
- A rough center and scale are enough. Surveys allow 2 in 100 to be outside the tolerance, even when every density is as narrow and as far off as the first row of the table of guides allows.
- In a finite part, a polynomial of up to degree 3 needs no split.
- At least 96 in 100 small kinks near a simplex's vertices are within its first error, in each number of dimensions up to ten.
- What a cell's own samples make of an output doesn't depend on the other outputs, or on its place among them.
- A simplex's cells cover it exactly once, up to rounding, and the cells' volumes add up to their part's.
- Whether a simplex is flat doesn't depend on the order of its vertices, or on scaling an axis by a power of two.
- The overall totals, and those of a label with its own tolerances, are the exact sums over the cells, rounded once.
- A value that isn't finite ends the run, and is reported with its output, its point and its part's label. The function that calls `f` is proved to fail on one, and the test shows that the failure reaches you.
- The rules are exact to their degrees, and known integrals fall within their error estimates.
- Parts and values at the ends of the range of floats keep the budget and the sums, or are refused. Every output's error allows for digits that underflow.

## What's checked at run time
The two checks above, on a cut's midpoint and on a cell's count of samples, panic if they fail, which only a bug in this package could cause. Indexes and integer arithmetic are checked too.
