// Counts how often a success gets equal steps in opposite corners of the unit box wrong.
import cubature { Part, Problem, Tolerance, integrate }
import random
import ./surveys { Survey }

// The floor is exp(rate * the sum of the coordinates). The function is 1 higher where every
// coordinate is above its upper threshold, and 1 lower where every one is below its lower one.
pub fn survey(n: Int, rate: F64, tolerance: F64, trials: Int) -> Survey {
  var rng = random.new(1), found = Survey {}
  for _ in 0..trials {
    thresholds = List.filled_by(n, _ => (0.1 + 0.4 * rng.float(), 0.5 + 0.4 * rng.float()))
    part = Part.box("box", List.filled(n, (0.0, 1.0)))
    report = integrate([part], [Tolerance { relative: tolerance }], (point, edit out) => {
      var is_low = true, is_high = true
      for axis, (lower, upper) in thresholds {
        is_low = is_low and point[axis] < lower
        is_high = is_high and point[axis] > upper
      }

      out[0] = (rate * point.sum()).exp() + F64(Int(is_high) - Int(is_low))
    }) catch Problem(_) {
      found.unfinished += 1
      continue
    }

    var low = 1.0, high = 1.0
    for (lower, upper) in thresholds { (low, high) = (low * lower, high * (1.0 - upper)) }
    floor = if rate == 0.0 { 1.0 } else { (rate.expm1() / rate).powi(n) }
    found.count(report, floor + high - low, Tolerance { relative: tolerance })
  }

  found
}

fn main() {
  for n in 2..=4 {
    for rate in [0.0, 1.0] {
      for tolerance in [1e-2, 1e-3, 1e-4] {
        Console.print("{n} dimensions, rate {rate}, {tolerance}: {survey(n, rate, tolerance, 300)}")
      }
    }
  }
}
