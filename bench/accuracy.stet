// Counts how often a run that succeeds is further from the true integral than its tolerance allows.
import cubature { Part, Problem, Tolerance, integrate }
import random
import ./families { Example, Family }

// `worst` is the largest true error, as a multiple of the tolerance. `calls` is over the successes.
pub data Survey { unfinished: Int = 0, misses: Int = 0, worst: F64 = 0.0, calls: Int = 0 }

pub fn survey(parts: List<Part>, family: Family, n: Int, tolerance: F64, trials: Int) -> Survey {
  var rng = random.new(n), found = Survey {}
  for _ in 0..trials {
    example = Example.draw(family, n, edit rng)
    report = integrate(copy parts, [Tolerance { relative: tolerance }], (point, edit out) => {
      out[0] = example.value(point)
    }, 1_000_000) catch Problem.out_of_evaluations(_) {
      found.unfinished += 1
      continue
    }

    ratio = (report.totals[0].value / example.exact() - 1.0).abs() / tolerance
    if ratio > 1.0 { found.misses += 1 }
    found.worst = max(found.worst, ratio)
    found.calls += report.evaluations
  }

  found
}

fn print_row(columns: [Text]) {
  Console.print(columns.map(column => column.pad_start(12)).join(""))
}

fn main() {
  trials = 100
  print_row([
    "shape", "family", "dimensions", "tolerance", "unfinished", "misses", "worst", "mean calls",
  ])
  for shape in ["box", "simplex"] {
    for family in Family.all {
      for (n, tolerance) in [(1, 1e-8), (2, 1e-3), (2, 1e-6), (3, 1e-2), (3, 1e-4)] {
        parts = if shape == "box" { families.cube_as_box(n) } else { families.cube_as_simplices(n) }
        found = survey(parts, family, n, tolerance, trials)
        successes = trials - found.unfinished
        outcome: List<Text> = if successes == 0 {
          ["-", "-", "-"]
        } else {
          ["{found.misses}", found.worst.to_fixed(2), "{found.calls / successes}"]
        }

        setting: List<Text> = [shape, family.name, "{n}", "{tolerance}", "{found.unfinished}"]
        print_row(setting + outcome)
      }
    }
  }
}
