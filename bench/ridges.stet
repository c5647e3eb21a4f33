// Counts how often a success drops some of a thin ridge, although the first sample is on its top.
import cubature { Part, Problem, Tolerance, integrate }
import math { tau }
import random
import ./surveys { Survey }

// Each ridge runs through the origin, which is its part's center, and is a normal density across y.
//
// The first two run across a square with ends of 1, on a floor of 1 or of exp(3x). The others fade
// along x as a normal density too, in a square with ends of 8 or in a triangle around that.
pub type Scene = on_floor | on_slope | fading | fading_in_triangle

fn Scene.part(self) -> Part {
  match self {
    :on_floor | :on_slope => Part.box("square", List.filled(2, (-1.0, 1.0)))
    :fading => Part.box("square", List.filled(2, (-8.0, 8.0)))
    :fading_in_triangle => Part.simplex("triangle", [[-12.0, -12.0], [24.0, -12.0], [-12.0, 24.0]])
  }
}

fn phi(x: F64) -> F64 { (-x * x / 2.0).exp() / tau.sqrt() }

fn Scene.value(self, x: F64, ridge: F64) -> F64 {
  match self {
    :on_floor => 1.0 + ridge
    :on_slope => (3.0 * x).exp() + ridge
    :fading | :fading_in_triangle => phi(x) * ridge
  }
}

fn Scene.exact(self) -> F64 {
  match self {
    :on_floor => 6.0
    :on_slope => 4.0 * 3.0.sinh() / 3.0 + 2.0
    :fading | :fading_in_triangle => 1.0
  }
}

// Draws slopes from -0.9 to 0.9. The tolerance is absolute, and is this share of the integral.
pub fn survey(scene: Scene, deviation: F64, tolerance: F64, trials: Int) -> Survey {
  var rng = random.new(1), found = Survey {}
  for _ in 0..trials {
    slope = 1.8 * rng.float() - 0.9
    tolerances = [Tolerance { absolute: tolerance * scene.exact() }]
    report = integrate([scene.part()], tolerances, (point, edit out) => {
      out[0] = scene.value(point[0], phi((point[1] - slope * point[0]) / deviation) / deviation)
    }) catch Problem(_) {
      found.unfinished += 1
      continue
    }

    found.count(report, scene.exact(), tolerances[0])
  }

  found
}

fn main() {
  for (scene, deviation, tolerance) in [
    (Scene.on_floor, 0.0003, 1e-3),
    (Scene.on_floor, 0.0003, 1e-2),
    (Scene.on_slope, 0.0003, 1e-2),
    (Scene.fading, 0.003, 1e-2),
    (Scene.fading_in_triangle, 0.003, 1e-2),
  ] {
    Console.print("{scene}, {deviation}, {tolerance}: {survey(scene, deviation, tolerance, 500)}")
  }
}
