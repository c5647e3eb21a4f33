// Counts how often a run that succeeds is further from the true integral than its tolerance allows.
import cubature { Part, Tolerance, integrate }
import random
import ./families { Example, Family }

const trials = 100

fn survey(name: Str, parts: List<Part>, family: Family, n: Int, tolerance: F64) {
  var rng = random.new(n), unfinished = 0, misses = 0, worst = 0.0, evaluations = 0
  for _ in 0..trials {
    example = Example.draw(family, n, edit rng)
    report = integrate(copy parts, [Tolerance { relative: tolerance }], (point, edit out) => {
      out[0] = example.value(point)
    }, 1_000_000) catch _ {
      unfinished += 1
      continue
    }

    ratio = (report.totals[0].value / example.exact() - 1.0).abs() / tolerance
    if ratio > 1.0 { misses += 1 }
    worst = max(worst, ratio)
    evaluations += report.evaluations
  }

  mean = evaluations / max(trials - unfinished, 1)
  columns = ["{n}", "{tolerance}", "{unfinished}", "{misses}", worst.to_fixed(2), "{mean}"]
  print_row(name, family.name, columns)
}

fn print_row(shape: Str, family: Str, columns: [Text]) {
  Console.print(shape.pad_end(8) + family.pad_end(9) + columns.map(it => it.pad_start(12)).join(""))
}

fn main() {
  print_row("shape", "family", [
    "dimensions", "tolerance", "unfinished", "misses", "worst", "calls",
  ])
  for family in Family.all {
    for (n, tolerance) in [(1, 1e-8), (2, 1e-3), (2, 1e-6), (3, 1e-2), (3, 1e-4)] {
      survey("box", families.cube_as_box(n), family, n, tolerance)
      survey("simplex", families.cube_as_simplices(n), family, n, tolerance)
    }
  }
}
