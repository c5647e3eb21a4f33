// Counts how often a rough center and scale aren't enough to find a product of normal densities.
import cubature { Guide, Part, Problem, Tolerance, integrate }
import math { tau }
import random { Rng }
import ./surveys { Survey }

// How bad the guides are. Each is a range, in scales: of a mean's distance from the center, and of
// a deviation.
pub data Roughness { offsets: (F64, F64) = (0.0, 3.0), deviations: (F64, F64) = (0.25, 4.0) }

// A normal density on a whole line, or on a half that ends within 3 deviations of its mean.
data Axis { side: (F64, F64), guide: Guide, mean: F64, deviation: F64 }

fn Axis.draw(roughness: Roughness, edit rng: Rng) -> Axis {
  scale = 10.0.pow(6.0 * rng.float() - 3.0)
  guide = Guide { center: 100.0 * scale * rng.normal(), scale }
  ((nearest, furthest), (least, most)) = (roughness.offsets, roughness.deviations)
  offset = scale * (nearest + (furthest - nearest) * rng.float())
  mean = guide.center + if rng.chance(0.5) { offset } else { -offset }
  deviation = scale * least * (most / least).pow(rng.float())

  (end, infinity) = (mean + deviation * (6.0 * rng.float() - 3.0), F64.infinity())
  side = [(-infinity, infinity), (end, infinity), (-infinity, end)][rng.below(3)]
  Axis { side, guide, mean, deviation }
}

fn Axis.score(self, x: F64) -> F64 { (x - @mean) / @deviation }
fn Axis.density(self, x: F64) -> F64 { (-@score(x).powi(2) / 2.0).exp() / tau.sqrt() / @deviation }
fn Axis.mass_above(self, x: F64) -> F64 { (@score(x) / 2.0.sqrt()).erfc() / 2.0 }

pub fn survey(n: Int, roughness: Roughness, tolerance: Tolerance, trials: Int) -> Survey {
  var rng = random.new(1), found = Survey {}
  for _ in 0..trials {
    axes = List.filled_by(n, _ => Axis.draw(roughness, edit rng))
    part = Part.box("box", axes.map(axis => axis.side), axes.map(axis => axis.guide))
    report = integrate([part], [tolerance], (point, edit out) => {
      out[0] = 1.0
      for at, axis in axes { out[0] *= axis.density(point[at]) }
    }) catch Problem(_) {
      found.unfinished += 1
      continue
    }

    var exact = 1.0
    for axis in axes {
      exact *= axis.mass_above(axis.side.0) - axis.mass_above(axis.side.1)
    }

    found.count(report, exact, tolerance)
  }

  found
}

pub const tolerances = [Tolerance { relative: 1e-4 }, Tolerance { absolute: 1e-4 }]

fn main() {
  var settings: List<Roughness> = [Roughness {}]
  for offset in [10.0, 20.0, 50.0, 200.0] {
    settings.push(Roughness { offsets: (0.0, offset), deviations: (1.0, 1.0) })
  }

  for deviation in [0.03, 0.1, 10.0, 100.0] {
    settings.push(Roughness { deviations: (deviation, deviation) })
  }

  for roughness in settings {
    Console.print("{roughness}")
    for tolerance in tolerances {
      for n in 1..=3 {
        Console.print("  {tolerance}, in {n}: {survey(n, roughness, tolerance, 100)}")
      }
    }
  }
}
