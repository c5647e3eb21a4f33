// Counts how often a success gets a staircase of equal steps wrong.
import cubature { Part, Problem, Tolerance, integrate }
import random
import ./surveys { Survey }

// A part that runs from 0 to 1 along an axis, and is symmetric about the middle of that run.
pub data Ground { is_box: Bool, n: Int, axis: Int = 0 }

pub fn Ground.part(self) -> Part {
  if @is_box { return Part.box("slab", List.filled(@n, (0.0, 1.0))) }
  Part.simplex("gable", List.filled_by(@n + 1, vertex => List.filled_by(@n, axis => {
    if axis + 1 == vertex { 1.0 } else if axis == @axis and vertex > 0 { 0.5 } else { 0.0 }
  })))
}

// Returns the share of the part that lies beyond x.
fn Ground.beyond(self, x: F64) -> F64 {
  if @is_box { return 1.0 - x }
  if x < 0.5 { 1.0 - (2.0 * x).powi(@n) / 2.0 } else { (2.0 - 2.0 * x).powi(@n) / 2.0 }
}

// This is floor(rate * x + phase) along the ground's axis. The phase is from 0 to 1.
pub data Stairs { ground: Ground, rate: F64, phase: F64 = 0.0 }

pub fn Stairs.value(self, point: [F64]) -> F64 { (@rate * point[@ground.axis] + @phase).floor() }

pub fn Stairs.mean(self) -> F64 {
  steps = (@rate + @phase).floor().to_int() else panic("the rate is finite")
  var total = 0.0
  for step in 1..=steps { total += @ground.beyond((F64(step) - @phase) / @rate) }
  total
}

// Integrates floor(kx) for drawn values of k from 2 to 20.
pub fn survey(ground: Ground, tolerance: F64, trials: Int) -> Survey {
  var rng = random.new(1), found = Survey {}
  for _ in 0..trials {
    stairs = Stairs { ground, rate: 2.0 + 18.0 * rng.float() }
    report = integrate([ground.part()], [Tolerance { relative: tolerance }], (point, edit out) => {
      out[0] = stairs.value(point)
    }) catch Problem(_) {
      found.unfinished += 1
      continue
    }

    volume = ground.part().shape.volume() else panic("the part isn't flat")
    found.count(report, volume * stairs.mean(), Tolerance { relative: tolerance })
  }

  found
}

fn main() {
  for (name, is_box, n) in [("interval", true, 1), ("segment", false, 1), ("cube", true, 3)] {
    for tolerance in [1e-3, 1e-6, 1e-8] {
      Console.print("{name}, {tolerance}: {survey(Ground { is_box, n }, tolerance, 1000)}")
    }
  }
}
