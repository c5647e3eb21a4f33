# How it works, and how far to trust it
This page has the figures behind the limits in [README.md](README.md). They come from the programs in bench/, each of which is built as in `stet build bench/stairs.stet -o tmp/stairs`.

## How it works
A box gets Genz and Malik's rules of degrees 7 and 5, and a simplex gets Grundmann and Möller's of degrees 9 and 7. Their disagreement is the error estimate, which extra samples can raise. Some are near the cell's boundary, and some are on slanted lines through its center, since the rules' own samples are symmetric, and can all be on its mirror planes. Equal steps could cancel between symmetric samples too, so a box has an unpaired sample on each axis, and the odd parts of the function have to be smooth along its diagonals. A simplex's rules are also compared on the function's moments. The outputs take turns to have their least certain cell halved, across the axis or edge where they're roughest. A label with its own tolerances gets turns too, in which its outputs choose among its own cells.

An infinite side is drawn at a finite width for those rules, with a point d from its center at d / (1 + d / u), where u is about two scales. Its cells are halved as they're drawn, so each cut of a tail is about twice as far out as the last.

A cell also answers for what the rest of its part has seen, so that a peak that's been found is counted in full. Its error is raised while an earlier sample inside it is far from what its own samples suggest, or while it's much larger than a neighbor that had to be split. So a split can raise the errors of the cells beside it. That takes up to 5% more calls for the smooth functions in the survey below, and up to 25% more for its kinks and steps. A lone peak in a wide part takes up to about 25% more on average at a tolerance of 1e-3, and 40% at 1e-2, and a rare one takes a little over twice as many.

Something that's still a spike in a cell 16 times smaller than the one that found it may be a thin ridge, which runs on through cells whose samples miss it. So a cell that only glimpses it answers for a ridge of that length, and passes that duty to its neighbors.

## Common functions
**An error is an estimate, and not a bound.** bench/accuracy.stet tries 100 random functions of each of seven kinds, in one to three dimensions, and counts the successes that were really outside their tolerance. In its worst settings, that's none for smooth functions, 1 in 100 for kinks (by 1.2 times), and 5 in 100 for steps (by up to 84 times).

## Steps
**A step within a thousandth of a cell's width of its boundary can be missed.** The more steps there are, the likelier that is. bench/stairs.stet integrates floor(kx) from 0 to 1, for 1,000 values of k from 2 to 20. Every run succeeded, and this many were outside the tolerance, with those that were off by over ten times in brackets. The worst was off by 1 part in 7,000. Give each stair its own part if you can, which is also far cheaper.

| Relative tolerance | 1e-3 | 1e-6 | 1e-8 |
|-|-:|-:|-:|
| Interval or cube | 0 | 24 (5) | 45 (34) |
| Segment | 0 | 8 (1) | 19 (14) |

Equal steps in opposite corners of a box are followed as lone ones are. bench/corners.stet tries 300 pairs in each setting, in two to four dimensions and from 1e-2 to 1e-4. Up to 8 in 100 were outside the tolerance, by at most 7 times.

## Mirror planes
**Few samples lie between a part's mirror planes, so some things there are missed, and the run still succeeds.** bench/lobes.stet tries 1,000 polynomials that are 0 on those planes, in each setting. On a level floor, the first cell's error covered every one, in boxes of up to nine dimensions and simplices of up to six. These limits remain.
- **A term that's faint beside the function's own curve.** Beside exp(3x) in a unit square, at a tolerance of 1e-3, a term that was 10% of the integral was never missed, one of 1% was missed 48 times in 100, and one of 0.1% always. At 1e-4 none was. So tighten the tolerance until the part has been split several times, or make the term an output of its own.
- **A term that depends on just a few of many axes.** The first error was too low for 0.5 in 100 in a box of ten dimensions, and for 0.1 to 3 in 100 in simplices of seven to ten, by up to 13 times. A rare one is far worse. Make it an output of its own, with a relative tolerance.
- **A region that no sample falls in.** A cube's first samples fall strictly inside 6 of the 24 orderings of four variables, and 8 of the 120 of five. The chance of any other comes out as 0, give or take 0. Make the region a part. An ordering is a simplex.
- **Lobes that are narrow beside their part,** which fare as the peaks below do, even if they surround its center. With an absolute tolerance of 1e-2, the joint density of a random matrix's four eigenvalues is right from -20 to 20 on each axis, and 0 from -40 to 40. A relative tolerance gets both.

## Peaks
**A peak that no sample in its own part comes near is missed, and the run still succeeds.** A sample is near enough if the peak lifts it clear of the background's own curve, by enough to matter at your tolerance. bench/peaks.stet integrates 100 normal peaks with drawn centers and a standard deviation of σ, to 1e-4. These are the successes that were wrong, mostly by the whole peak. A simplex's width is the length of its legs.

| Width of the part, in σ | 20 | 50 | 100 | 200 | 400 | 1000 |
|-|-:|-:|-:|-:|-:|-:|
| Interval, relative tolerance | 0 | 0 | 0 | 0 | 0 | 41 |
| Square, relative tolerance | 0 | 0 | 0 | 0 | 33 | 89 |
| Cube, relative tolerance | 0 | 0 | 0 | 19 | 81 | 98 |
| Triangle, relative tolerance | - | 0 | 0 | 0 | 0 | 69 |
| Tetrahedron, relative tolerance | - | 0 | 0 | 0 | 4 | 84 |
| Interval, absolute tolerance | 0 | 0 | 40 | 57 | 74 | 93 |
| Square, absolute tolerance | 0 | 21 | 73 | 93 | 96 | 100 |
| Cube, absolute tolerance | 0 | 57 | 94 | 100 | 100 | 100 |
| Triangle, absolute tolerance | - | 0 | 36 | 79 | 94 | 100 |
| Tetrahedron, absolute tolerance | - | 0 | 43 | 90 | 98 | 100 |

In none of those misses had a sample come within 3σ of the center. A relative tolerance does better because it follows a tail however faint it is, until that underflows at about 38σ. That needs the output to be 0 everywhere else, so a peak on a level floor of the same mass fares as it does with an absolute tolerance.

If you know roughly where a peak is:
- Give it a part of its own that reaches 8σ to 10σ from it on every side, and cover the rest of the domain with other parts. Parts don't share what they see, so don't put a boundary between wide parts through a peak.
- Or have the peak at the center of a part, which is always sampled. A box can then be as wide as you like, and a normal takes about 60,000 calls to 1e-6 in a square with ends of ±1e20. Floats can't follow a peak at any other sample, or at a triangle's center, once its part is over about 1e14 times as wide, and the run fails.

If you don't, tile the domain with parts that are at most 10σ wide. A tighter tolerance helps only a little.

**At a loose tolerance, even a peak that was found can be counted wrongly.** bench/profiles.stet tries 4,000 peaks in each setting, in one and two dimensions. Of those that a sample came within 2σ of, these were outside the tolerance in the worst settings.

| Relative tolerance | 1e-2 | 1e-3 | 1e-5 |
|-|-|-|-|
| Normal: round, stretched or tilted | 1.0%, by up to 5 times | 0.1%, by up to 2 times | None |
| A polynomial bump that comes down to 0 | 1.6%, by up to 6 times | 0.6%, by up to 27 times | 0.4%, by up to 2 times |

## Thin ridges
bench/ridges.stet tries 500 tilted ridges through a part's center, in each setting. Every run succeeded, and none was off by over ten times the tolerance. But at a loose one, the run can lose a ridge part way along.

| Ridge | Deviation, in widths of the part | Tolerance, as a share of the ridge | Outside it | Most that was lost | Mean calls |
|-|-:|-:|-:|-:|-:|
| On a level floor | 1.5e-4 | 0.3% | 0 | | 1,200,000 |
| On a level floor | 1.5e-4 | 3% | 0 | | 680,000 |
| On a steep floor | 1.5e-4 | 8% | 4 | 42% | 570,000 |
| Fading as a normal, in a square | 1.9e-4 | 1% | 1 | 2% | 350,000 |
| The same in a triangle | 8e-5 | 1% | 1 | 1% | 490,000 |

## Guides
bench/guesses.stet integrates 100 products of normal densities over whole and half lines, to 1e-4. These are the successes that were outside the tolerance, in one, two and three dimensions. As in a finite box, a peak that no sample comes near is missed.

| Means, in scales from the center | Deviations, in scales | Relative tolerance | Absolute tolerance |
|-|-|-:|-:|
| Up to 3 | 1/4 to 4 | 0, 0, 0 | 0, 0, 0 |
| Up to 10 | 1 | 0, 0, 0 | 0, 0, 2 |
| Up to 20 | 1 | 0, 0, 0 | 4, 7, 17 |
| Up to 50 | 1 | 0, 0, 1 | 10, 25, 42 |
| Up to 200 | 1 | 19, 39, 61 | 35, 60, 79 |
| Up to 3 | 0.1 | 0, 0, 0 | 0, 1, 8 |
| Up to 3 | 0.03 | 4, 18, 43 | 13, 43, 67 |
| Up to 3 | 100 | 0, 0, 0 | 0, 0, 0 |

Every run succeeded, but for one with means up to 50 and one with means up to 200. A function that's much wider than its scale costs calls. A normal that's 1e25 scales wide takes 4,300 in one dimension. In three, 100 scales take about a million, and 1,000 use up the default budget. A finite end that's far from the center is sampled as thinly as a tail is, so give a second peak there a part of its own.

## Divergent tails
These kinds of divergence can go unnoticed:
- **A faint tail under another one.** In one dimension, added to 1 / (1 + x²), c / (1 + x) is noticed down to c = 1e-5 at a tolerance of 1e-3, and 1e-8 at 1e-6. Added to a normal density, it's noticed down to about 1e-105. The table below has two dimensions.
- **One that no sample sees,** since it starts beyond the last, or runs along a narrow ridge between them.
- **A formula that floats turn to 0 within 2e14 scales,** as they do 1 / ln(1 + exp(x)) at 710. That looks like a function that ends. Further out, a sudden drop to 0 counts as a lost tail, unless it's within a thousandth of a cell's width of a cut.

With x from -1 to 1 and y from 0 to ∞, these are the faintest tails c · g(x) / (1 + y) that bench/reach.stet finds to be noticed. One that's 0 at the middle of x, or at its ends too, is harder to see. So one that changes sign is only sure to fail where one of the same shape and a tenth as large, that keeps its sign, does. With sin(πx) it may have to be 1,000 times as large as a level one. Over the whole plane, c / (1 + x² + y²) is noticed beside a normal density down to 1e-8 at a tolerance of 1e-3, and 1e-11 at 1e-6.

| g(x) | Beside 1 / (1 + y²), at 1e-3 | At 1e-6 | Beside a normal in y, at 1e-3 | At 1e-6 |
|-|-:|-:|-:|-:|
| 1 | 1e-5 | 1e-8 | 1e-105 | 1e-108 |
| x | 1e-4 | 1e-7 | 1e-105 | 1e-108 |
| abs(x) | 1e-4 | 1e-7 | 1e-4 | 1e-8 |
| sin(πx) | 1e-2 | 1e-5 | 1e-105 | 1e-108 |
| abs(sin(πx)) | 1e-2 | 1e-6 | 1e-3 | 1e-6 |

## What infinite sides cost
bench/reach.stet counts the calls beside those for a well-placed cut, with a relative tolerance.

| Function | Side, and the cut | Dimensions | Tolerance | Infinite | Cut by hand |
|-|-|-:|-|-:|-:|
| Normal | -∞ to 1, at -8 | 1 | 1e-8 | 612 | 516 |
| Normal | -∞ to 1, at -8 | 2 | 1e-8 | 44,881 | 32,671 |
| Normal | -∞ to 1, at -8 | 3 | 1e-6 | 209,090 | 144,690 |
| Normal | -∞ to 1, at -8 | 4 | 1e-4 | 215,033 | 120,071 |
| Normal | The whole line, at ±8 | 3 | 1e-6 | 730,030 | 619,990 |
| x⁴ · exp(-x) | 0 to ∞, at 40 | 1 | 1e-10 | 1,644 | 1,788 |
| 1 / (1 + x²) | The whole line, at ±1e10 | 1 | 1e-9 | 924 | 6,228 |
| x^-1.5 | 1 to ∞, at 1e20 | 1 | 1e-9 | 3,852 | 5,724 |

The gap grows with many axes. At any tolerance, each half line at least doubles the cells, and each whole line quadruples them. To 1e-2, a normal over seven half lines takes 12 times the calls of a cut at 6, and one over six whole lines needs more than the default budget.

## What labels cost
bench/labels.stet counts the calls beside those for integrating the whole and each label separately. The tolerances are relative.

| Job | Overall | Labels | Together | Separately | Ratio |
|-|-|-|-:|-:|-:|
| README.md's example, which takes 4,514 with no label | 1e-4 | 1e-4 | 8,584 | 7,437 | 1.2 |
| The same | 1e-2 | 1e-10 | 481,074 | 241,869 | 2.0 |
| The same | 1e-10 | 1e-2 | 831,612 | 425,463 | 2.0 |
| A normal's tail in all of space, in three dimensions | 1e-3 | 1e-4 | 84,700 | 86,590 | 1.0 |
| A faint triangle, with two outputs | 1e-3 | 1e-8 | 3,814 | 2,011 | 1.9 |
| A label with a step, and a smooth one | 0.1 | 0.1 and 1e-10 | 424,538 | 106,856 | 4.0 |
| A normal in 10 labeled strips | 1e-6 | All 1e-6 | 121,286 | 60,162 | 2.0 |
| In 100 | 1e-6 | All 1e-6 | 267,880 | 209,050 | 1.3 |
| In 3 | 1e-2 | 1e-2, and one 1e-8 | 209,235 | 53,354 | 3.9 |
| In 10 | 1e-2 | 1e-2, and one 1e-8 | 596,958 | 45,510 | 13.1 |
| In 100 | 1e-2 | 1e-2, and one 1e-8 | 810,744 | 51,800 | 15.7 |

The last two are dear because a label that has met its tolerances still gets turns, so that resuming makes the same splits. With 162,000 labels, 15 million calls take about six seconds and 1.2 GB.
