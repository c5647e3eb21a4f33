# Reviews

## 2027-01-08, at efc327a
Tolerances are relative, and budgets and guides are the default, unless a line says otherwise.

### Bugs, worst first
1. **Half of a peak at the center of a very wide box is lost, and the run succeeds.**
   - Input: exp(-(x² + y²) / 2) / 2π, from -1e20 to 1e20 on both axes, at 1e-6. People write such ends to mean "no limit".
   - Right answer: 1, or a failure. The first sample is the top of the peak, so rule 7 of NOTES.md applies, and README.md advises putting a peak at a part's center.
   - It gave 0.4999999966 ± 5.0e-7, after 26,763 calls. Ends of 1e19, 1e30 and 1e100 give 0.5 too, and those tried up to 1e18 give 1. With ends of 1e20, the standard normal gives 0.25 in three dimensions, and 0.125 in four (at 1e-2). Infinite sides with a scale of 1e20 do the same.
   - Ridges go wrong sooner. exp(-x²) + exp(-y²), with ends of 1e12 and at 1e-4, is 4e12 · √π = 7.0898e12. It gave 3.5406e12 ± 3.5e8. Ends of 1e11 are right.
2. **A label or an output that has already met its tolerance can make the whole run fail.**
   - Input: g(x) = (exp(-x) - 1 + x) / x², written just so. "low" is from 0 to 1, and "high" is from 1 to 1000. The overall tolerance is 1e-8, and that of "low" is 1e-6.
   - Right answer: 6.48597094 in all, and 0.428720 for "low". The whole succeeds in 984 calls without the label, and "low" by itself in 12. The ticket allows a few times that. The formula loses its digits very near 0, but neither tolerance needs a sample there.
   - It failed with `not_finite` at x = 1.1e-162, after 13,300 calls. The "best answer so far" then has "low" at 333 ± 245. It also fails if "low" has `Tolerance { absolute: F64.infinity() }`, which README.md advises for a label that isn't wanted yet.
   - It happens without labels too. From 0 to 1 at 1e-6, g succeeds in 12 calls and sin(50x) in 4,500. As two outputs of one run, they fail in the same way. NOTES.md says that what's been met still gets turns, but not that this can lose the answer.
3. **Reading every label's total takes quadratic time.**
   - Input: 162,000 unit squares in a row, each with its own label, f = x, and only an overall tolerance. Then call `report.labeled` once for each label.
   - Right answer: about as long as integrating, which took 0.3 s. README.md uses this many labels.
   - Reading took 64 s. It took 0.5 s for 20,000 labels, and 4.5 s for 40,000. The totals were right.
4. **An infinite relative tolerance doesn't let go of a label whose total is 0.**
   - Input: f = x, with "m" from -1 to 1 and another part from 1 to 5. The overall tolerance is 1e-3, and "m" has `Tolerance { relative: F64.infinity() }`.
   - Right answer: success, with a total of 12. NOTES.md says "To let one go, give it an infinite tolerance."
   - It failed with `label_precision_limit` for "m". This is minor, since an infinite absolute tolerance works, and that's what README.md shows.

### Known gaps that could hurt a user, for the owner to decide
README.md or NOTES.md names each kind. Every run in this table reported success.

| Gap | Input | Right answer | It gave |
|-|-|-|-|
| A region that no sample falls in, though its center is within the 3 scales advised | The uniform density on 1.5 to 4.5, over the whole line, at 1e-6 | 1 | 0 ± 0 |
| A region between mirror planes | The chance that x < y < z < w in the unit box, at 1e-2 | 1/24 | 0 ± 0 |
| A peak that no sample comes near | exp(-(x - 250)² / 2) from 0 to 1000, at 1e-6 | 2.5066 | 0 ± 0 |
| A second peak at a far finite end | exp(-x) plus a unit normal at 1e5, from 0 to ∞, with a center of 1e5, at 1e-6 | 2 | 1 ± 6.7e-7 |
| A step beside a cut | 1 where x < 0.5004, from 0 to 1, at 1e-10 | 0.5004 | 0.5 ± 8.9e-16 |
| A faint term off the mirror planes | exp(3x) + 1000 · (uv(u² - v²))² in the unit square, where (u, v) is from its center, at 1e-3 | 6.4214 | 6.3618 ± 0.0032 |
| A divergent tail that floats turn to 0 | 1 / ln(1 + exp(x)) from 0 to ∞, at 1e-3 | A failure | 7.504 ± 0.0055 |
| A faint divergent tail | A standard normal plus 1e-8 / (1 + x² + y²), over the plane, at 1e-3 | A failure | 0.9999 ± 0.001 |

- The first row isn't rare. Of 1,000 parabolic bumps on the whole line, centered within 3 scales and reaching 0.5 to 4 scales each way, 87 came out as 0. README.md's figures for guides are only for normal densities.
- In the last row, a tail of 1e-7 is noticed. README.md's "down to about 1e-105" is for one dimension, and doesn't carry over.
- One tight label among loose ones is dear. A normal in ten unit strips, at 1e-2 with the last at 1e-8, took 322,278 calls, against 33,528 separately.
- A label whose total is 0 may never be named. The ticket's case 5 in three dimensions (times exp(-y² - z²), with y and z from 0 to 1, and only "middle" given a tolerance) spent the whole budget, and failed with `out_of_evaluations`.

### What else was tried, with no bug found
- 4,000 drawn runs in one to four dimensions, mixing boxes, simplices, flat parts, infinite sides, guides, shared and empty labels and up to three outputs. A third had extreme floats. None panicked or passed its budget. Labels added up and met their tolerances, and runs of only boxes were sampled inside them. Resuming after a budget, a looser tolerance or a failed call gave the same cells.
- 22,000 drawn integrals with known answers: common densities, mixtures, Dirichlet terms, cusps, logarithms, waves, bumps, rings, ridges and triangles far from 0. Apart from shapes that were missed altogether, under 20 successes were outside their tolerance, by at most 3 times.
- By hand: correlations up to 0.9999, singular ends, tails that are slow, oscillate or cancel, no parts, no outputs, 500 outputs, a box in 18 dimensions and a simplex in 30. The whole default budget took at most 8 s.

## 2027-01-08, a second review, at 4e78dad
The code hasn't changed since the review above, so its bugs are still open. These are new. Tolerances are relative, and budgets and guides are the default, unless a line says otherwise. φ and Φ are the standard normal density and its distribution function.

### Bugs, worst first
1. **Equal steps in opposite corners of a box cancel, and the run succeeds even at 1e-12.**
   - Input: in the unit square, f is 2 where x and y are both above 0.55, 0 where both are below 0.2, and 1 elsewhere.
   - Right answer: 1 + 0.45² - 0.2² = 1.1625. NOTES.md says "Equal steps don't cancel, so each stair is followed as a lone step would be", and either step alone is right to 1e-12. This isn't a region that no sample falls in, since `f` returned 0 three times and 2 three times.
   - It gave 1 ± 2.5e-15 after 33 calls, at each tolerance tried from 1e-2 to 1e-12. With drawn corners at 1e-4, 34 of 300 squares and 37 of 300 cubes were off by over ten times the tolerance.
   - A slanted staircase does it too. One that rises from 0 by 1 at x + y = 0.3, and again at 1.9, has the integral 0.96. It gave 1 ± 2.5e-15.
   - So does a smooth function. With S(t) = Φ(50t), 1 + S(x - 0.6) · S(y - 0.6) - S(0.25 - x) · S(0.25 - y) has the integral 1.0975. It gave 1.0000003 ± 1.0e-7 at 1e-6.
2. **A thin, tilted peak is found and then dropped almost whole, and the run succeeds.**
   - Input: the normal density φ(x) · φ((y - 0.67x) / 0.003) / 0.003, from -8 to 8 on both axes, at an absolute 1e-2. That's a quantity and a precise measurement of it.
   - Right answer: 1. The first sample is the top of the peak, so rule 7 applies. The owner settled for losing "at worst about a twentieth of the peak" at loose tolerances, and README.md has tilted normals off by at most 5 times the tolerance.
   - It gave 0.0118 ± 0.0092, after 5,115 calls. Of 100 drawn slopes, 2 did this, and so did 4 of 100 in three dimensions. None did with 0.01 in place of 0.003.
   - On a floor, it happens at a relative 1e-3. 1 + φ((y - 0.6x) / 0.0003) / 0.0003, from -1 to 1 on both axes, has the integral 6. It gave 4.003 ± 0.004. It's right at 1e-4, or if the ridge isn't tilted.
3. **Faint divergent tails cancel across a finite axis, and the run succeeds.**
   - Input: 1 / (1 + y²) + 1e-4 · x / (1 + y), with x from -1 to 1 and y from 0 to ∞, at 1e-6.
   - Right answer: a failure, since the half with x above 0 is +∞ and the other is -∞. Rule 10 says that a success "never rests on divergent tails canceling". README.md says that at 1e-6 such a tail is noticed down to 1e-8, which is 10,000 times fainter. The run does fail with |x| in place of x, or with the two halves as separate parts.
   - It gave 3.14159265 ± 1.1e-6, after 429 calls. With 1 / (2 + y)² as the first term, it gave 1 ± 9.6e-13 even at 1e-10. A tail of 5e-4 is noticed.

### Known gaps that could hurt a user, for the owner to decide
- **A label's tolerance is met by a tail that no sample saw.** In the ticket's case 1, let "tail" end at x = 1e5 and not 12. The run succeeds with "tail" at 0 ± 0, where it's 2.87e-7. Likewise, exp(-x) from 0 to 1e6 gives 0 ± 0.
- **A region that no sample falls in can be large.** In the unit square, the chance that x and y are both between 0.51 and 0.83 is 0.1024. It gave 0 ± 0 at 1e-6. Of 300 rectangles with drawn sides, 125 came out as 0.
- **Divergence at finite faces can cancel.** 1 + xy / ((1 - x²)(1 - y²)), from -1 to 1 on both axes, has no integral. It gave 4 ± 3.7e-14 at 1e-6. Rule 10 only speaks of tails, though 1 + x / (1 - x²) does fail on a line.
- **The default budget doesn't keep memory in bounds when there are many outputs.** A distribution function at 1,000 points, as 1,000 outputs, took 3 GB for 284,580 calls. By README.md's figures, a run like that which never settled would need over 80 GB to reach `out_of_evaluations`.

### What else was tried, with no bug found
- Rule 12, on 1,500 drawn runs built both here and at a68ffd4, before labels had tolerances. The points called, the cells, the totals and the failures were the same.
- A separate program that took the package by `stet add`. README.md's three examples ran. Nesting, canceling, resuming a copy of a run and integrating in several tasks all worked, and `stet release` passed.
- 3,360 drawn integrals of the bench's seven kinds, in boxes of four to ten dimensions and simplices of four and five. Of the 1,606 that finished within a million calls, one was outside its tolerance, by 1%.
- Some 1,200 set cases: maxima, minima and entropies in up to ten dimensions, divergent corners, funnels, gamma and lognormal densities, offsets up to 1e15, and values from 1e-305 to 1e300. Beyond the gaps that README.md names and the one above, the worst success was off by 1.5 times its tolerance.
- Staircases such as floor(k(x + y)) and floor(kx) · floor(ky), opposite steps at a simplex's vertices, and opposite kinks at a square's corners.
- Times: 40,000 labels with tolerances took 3 s, whether given in order, reversed or shuffled. 100,000 flat tetrahedra took under 2 s, or 12 s in the plane z = 1e-300. A drawn simplex in 80 dimensions took 1 s.
