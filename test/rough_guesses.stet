// Surveys rough centers and scales through optimized code. Every run has to succeed, and at most 2
// in 100 may be outside the tolerance, even if every density is as narrow or as far off as allowed.
import ../bench/guesses { Roughness }

const settings: List<Roughness> = [
  Roughness {},
  Roughness { deviations: (0.25, 0.25) },
  Roughness { offsets: (3.0, 3.0), deviations: (0.25, 0.25) },
  Roughness { offsets: (3.0, 3.0), deviations: (4.0, 4.0) },
]

fn main() -> u8 {
  var code: u8 = 0
  for roughness in settings {
    for tolerance in guesses.tolerances {
      for n in 1..=3 {
        found = guesses.survey(n, roughness, tolerance, 300)
        Console.print("{roughness} in {n} dimensions, to {tolerance}: {found}")
        if found.unfinished > 0 or found.misses > 6 { code = 1 }
      }
    }
  }

  code
}
