// Surveys equal steps in opposite corners through optimized code. Every run has to succeed, and at
// most 1 in 100 may be off by over ten times the tolerance.
import ../bench/corners

// Each has the dimensions, the floor's rate, the tolerance and the number of trials.
const settings = [
  (2, 0.0, 1e-4, 500),
  (3, 0.0, 1e-4, 300),
  (4, 0.0, 1e-4, 100),
  (2, 1.0, 1e-3, 500),
  (3, 1.0, 1e-4, 300),
]

fn main() -> u8 {
  var code: u8 = 0
  for (n, rate, tolerance, trials) in settings {
    found = corners.survey(n, rate, tolerance, trials)
    Console.print("{n} dimensions, on a floor of rate {rate}, to {tolerance}: {found}")
    if found.unfinished > 0 or 100 * found.far_misses > trials { code = 1 }
  }

  code
}
