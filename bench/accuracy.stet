// Counts how often a run that succeeds is further from the true integral than its tolerance allows.
import cubature { Part, Problem, Tolerance, integrate }
import random
import ./families { Example, Family }
import ./surveys { Survey, print_row }

pub fn survey(parts: List<Part>, family: Family, n: Int, tolerance: F64, trials: Int) -> Survey {
  var rng = random.new(n), found = Survey {}
  for _ in 0..trials {
    example = Example.draw(family, n, edit rng)
    report = integrate(copy parts, [Tolerance { relative: tolerance }], (point, edit out) => {
      out[0] = example.value(point)
    }, 1_000_000) catch Problem.out_of_evaluations(_) {
      found.unfinished += 1
      continue
    }

    found.count(report, example.exact(), Tolerance { relative: tolerance })
  }

  found
}

fn main() {
  trials = 100
  print_row([
    "shape", "family", "dimensions", "tolerance", "unfinished", "misses", "worst", "mean calls",
  ])
  for shape in ["box", "simplex"] {
    for family in Family.all {
      for (n, tolerance) in [(1, 1e-8), (2, 1e-3), (2, 1e-6), (3, 1e-2), (3, 1e-4)] {
        parts = if shape == "box" { families.cube_as_box(n) } else { families.cube_as_simplices(n) }
        found = survey(parts, family, n, tolerance, trials)
        successes = trials - found.unfinished
        outcome: List<Text> = if successes == 0 {
          ["-", "-", "-"]
        } else {
          ["{found.misses}", found.worst.to_fixed(2), "{found.calls / successes}"]
        }

        setting: List<Text> = [shape, family.name, "{n}", "{tolerance}", "{found.unfinished}"]
        print_row(setting + outcome)
      }
    }
  }
}
