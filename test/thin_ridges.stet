// Surveys thin ridges through optimized code. Every run has to succeed, and at most 1 in 100 may be
// off by over ten times the tolerance. bench/ridges.stet tries more of them.
import ../bench/ridges { Scene }

// Each has a scene, the ridge's deviation, the tolerance and the number of trials.
const settings: List<(Scene, F64, F64, Int)> = [
  (:on_floor, 0.0003, 1e-3, 25),
  (:on_floor, 0.001, 1e-2, 100),
  (:on_slope, 0.001, 1e-2, 100),
  (:fading, 0.003, 3e-2, 100),
  (:fading_in_triangle, 0.003, 3e-2, 20),
]

fn main() -> u8 {
  var code: u8 = 0
  for (scene, deviation, tolerance, trials) in settings {
    found = ridges.survey(scene, deviation, tolerance, trials)
    Console.print("{scene}, {deviation} wide, to {tolerance}: {found}")
    if found.unfinished > 0 or 100 * found.far_misses > trials { code = 1 }
  }

  code
}
