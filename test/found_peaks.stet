// Surveys thousands of peaks through optimized code. Of those that a sample came near, at most 2 in
// 100 may be outside the tolerance, and none by more than ten times.
import ../bench/profiles { Profile }

// Each has a profile, a simplex's dimensions and a tolerance.
const settings: List<(Profile, Int, F64)> = [
  (:round, 1, 1e-2),
  (:round, 2, 1e-2),
  (:round, 2, 1e-5),
  (:stretched, 2, 1e-2),
  (:tilted, 2, 1e-4),
  (:bump, 1, 1e-5),
  (:bump, 2, 1e-5),
]

fn main() -> u8 {
  var code: u8 = 0
  for (profile, n, tolerance) in settings {
    outcome = profiles.survey(profile, false, n, tolerance, 4000)
    Console.print("{profile} in {n} dimensions to {tolerance}: {outcome}")
    if outcome.successes < 1000 or 50 * outcome.misses > outcome.successes or outcome.worst > 10.0 {
      code = 1
    }
  }

  code
}
