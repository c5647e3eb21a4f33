// Surveys staircases through optimized code. Every run has to succeed, and at most 2 in 100 may be
// off by over ten times the tolerance.
import ../bench/stairs { Ground }

// Each has a tolerance, and a limit on the mean calls. A slab would be far over its limit if it
// were cut across its layers too.
const settings: List<(Ground, F64, Int)> = [
  (Ground { is_box: true, n: 1 }, 1e-3, 2500),
  (Ground { is_box: true, n: 1 }, 1e-6, 7000),
  (Ground { is_box: false, n: 1 }, 1e-3, 6000),
  (Ground { is_box: false, n: 1 }, 1e-6, 15_000),
  (Ground { is_box: true, n: 2, axis: 0 }, 1e-6, 20_000),
  (Ground { is_box: true, n: 3, axis: 2 }, 1e-3, 12_000),
]

fn main() -> u8 {
  var code: u8 = 0
  for (ground, tolerance, most_calls) in settings {
    found = stairs.survey(ground, tolerance, 1000)
    Console.print("{ground} to {tolerance}: {found}")
    if found.unfinished > 0 or found.far_misses > 20 or found.calls > 1000 * most_calls { code = 1 }
  }

  code
}
