// Integrates 162,000 labeled squares through optimized code, and reads each label's total. That has
// to take under five seconds in all.
import cubature { Part, Tolerance, integrate }

const count = 162_000

fn main() -> u8 {
  start = Clock.monotonic()
  parts = List.filled_by(count, k => Part.box("square {k}", [(F64(k), F64(k + 1)), (0.0, 1.0)]))
  report =
    integrate(parts, [Tolerance { relative: 1e-6 }], (point, edit out) => { out[0] = point[0] })

  var wrong = 0
  for k in 0..count {
    exact = F64(k) + 0.5
    if not (report.labeled("square {k}") is some(totals)
        and totals[0].value.is_near(exact, 1e-12 * exact)) {
      wrong += 1
    }
  }

  took = Clock.monotonic() - start
  Console.print("{wrong} of {count} labels were wrong, and it took {took}")
  if wrong == 0 and report.labeled("square {count}") is none and took < 5s { 0 } else { 1 }
}
