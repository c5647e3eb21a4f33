// Counts how a survey's runs turn out, and prints rows of the results.
import cubature { Report, Tolerance }

// `misses` are the successes that were further off than was allowed, and `far_misses` by over ten
// times. `worst` is the largest true error, as a multiple of that, and `calls` is over the
// successes.
pub data Survey {
  unfinished: Int = 0,
  successes: Int = 0,
  misses: Int = 0,
  far_misses: Int = 0,
  worst: F64 = 0.0,
  calls: Int = 0,
}

// Takes in a success whose first output should be within a tolerance of the exact integral.
pub fn Survey.count(edit self, report: Report, exact: F64, tolerance: Tolerance) {
  @count_within(report, exact, max(tolerance.absolute, tolerance.relative * exact.abs()))
}

pub fn Survey.count_within(edit self, report: Report, exact: F64, allowed: F64) {
  ratio = (report.totals[0].value - exact).abs() / allowed
  @successes += 1

  // A NaN counts as a miss, so that a slip in an exact integral can't pass.
  if not (ratio <= 1.0) { @misses += 1 }
  if not (ratio <= 10.0) { @far_misses += 1 }
  @worst = max(@worst, ratio)
  @calls += report.evaluations
}

pub fn print_row(columns: [Text]) {
  Console.print(columns.map(column => column.pad_start(14)).join(""))
}
