// Integrates 162,000 labeled squares through optimized code, and reads each label's total. That has
// to take under five seconds in all, however the labels are shared out and whichever have
// tolerances.
import cubature { LabelTolerances, Part, Tolerance, integrate }

const count = 162_000
const tolerances = [Tolerance { relative: 1e-6 }]

// Square k has label k % labels. The first `held` labels have tolerances of their own.
fn is_quick_and_right(labels: Int, held: Int) -> Bool {
  start = Clock.monotonic()
  parts = List.filled_by(count, k => Part.box("{k % labels}", [(F64(k), F64(k + 1)), (0.0, 1.0)]))
  by_label = List.filled_by(held, k => LabelTolerances { label: "{k}", tolerances })
  report =
    integrate(parts, tolerances, (point, edit out) => { out[0] = point[0] }, by_label: by_label)

  var wrong = 0
  for label in 0..labels {
    var exact = 0.0
    for k in label..count by labels { exact += F64(k) + 0.5 }
    if not (report.labeled("{label}") is some(totals)
        and totals[0].value.is_near(exact, 1e-12 * exact)) {
      wrong += 1
    }

    if report.labeled("{labels + label}") is not none { wrong += 1 }
  }

  took = Clock.monotonic() - start
  Console.print("{labels} labels, {held} with tolerances: {wrong} were wrong, in {took}")
  wrong == 0 and took < 5s
}

fn main() -> u8 {
  settings = [(count, 0), (count / 3, count / 100), (1, 0)]
  if settings.all(((labels, held)) => is_quick_and_right(labels, held)) { 0 } else { 1 }
}
