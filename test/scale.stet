// Runs large inputs through optimized code: many parts, many cells, many outputs, many
// labels and many dimensions.
import cubature {
  Estimate, Integration, LabelTolerances, Part, Problem, Report, Tolerance, integrate,
}
import math { pi }
import ../bench/bells { Site }

data Wrong { estimate: Estimate, exact: F64 }

fn check(name: Str, exact: F64, run: fn() -> Report fails Problem | cubature.BadPart) {
  start = Clock.monotonic()
  report = run()
  took = Clock.monotonic() - start
  Console.print("{name}: {report.evaluations} calls and {report.splits} splits in {took}")

  estimate = report.totals[report.totals.size - 1]
  if not estimate.value.is_near(exact, estimate.error) { fail Wrong { estimate, exact } }
}

// Fills the unit cube with six tetrahedra for each cell of a grid.
fn tetrahedra(steps: Int) -> List<Part> {
  var parts = List<Part>()
  for cell in 0..steps * steps * steps {
    for order in [[0, 1, 2], [0, 2, 1], [1, 0, 2], [1, 2, 0], [2, 0, 1], [2, 1, 0]] {
      var corner = [cell % steps, cell / steps % steps, cell / steps / steps]
      var vertices = List<List<F64>>()
      for k in 0..=3 {
        vertices.push(corner.map(step => F64(step) / F64(steps)))
        if k < 3 { corner[order[k]] += 1 }
      }

      parts.push(Part.simplex("cube", vertices))
    }
  }

  parts
}

fn cube(n: Int) -> Part { Part.box("cube", List.filled(n, (0.0, 1.0))) }

fn space(n: Int) -> Part {
  Part.box("space", List.filled(n, (-F64.infinity(), F64.infinity())))
}

fn exponential(point: [F64], edit out: [F64]) { out[0] = point.sum().exp() }

fn main() {
  check("162,000 tetrahedra", 1.0.expm1().powi(3), () => {
    integrate(tetrahedra(30), [Tolerance { relative: 1e-12 }], exponential, 100_000_000)
  })

  check("162,000 labels with their own tolerances", 30.0.expm1() / 30.0, () => {
    count = 162_000
    parts =
      List.filled_by(count, k => Part.box("{k}", [(F64(k) / F64(count), F64(k + 1) / F64(count))]))
    by_label = parts.map(part => LabelTolerances {
      label: part.label,
      tolerances: [Tolerance { relative: 1e-4 }],
    })

    // The wave adds nothing to any part, but each has to be split to find that out.
    integrate(parts, [Tolerance { relative: 1e-3 }], (point, edit out) => {
      wave = (2.0 * pi * F64(count) * point[0]).cos()
      out[0] = (30.0 * point[0]).exp() * (1.0 + wave / 2.0)
    }, 100_000_000, by_label)
  })

  check("the default budget, spent on a disk's edge", pi / 4.0, () => {
    var run = Integration.new([cube(2)], 1)
    run.refine([Tolerance { relative: 1e-12 }], (point, edit out) => {
      out[0] = F64(Int(point.sum(x => x * x) < 1.0))
    }) catch Problem.out_of_evaluations(_) {
      run.report()
    }
  })

  check("the default budget, spent on a ball in all of space", 4.0 * pi / 3.0, () => {
    var run = Integration.new([space(3)], 1)
    run.refine([Tolerance { relative: 1e-12 }], (point, edit out) => {
      out[0] = F64(Int(point.sum(x => x * x) < 1.0))
    }) catch Problem.out_of_evaluations(_) {
      run.report()
    }
  })

  check("all of space in 5 dimensions", pi.pow(2.5), () => {
    integrate([space(5)], [Tolerance { relative: 1e-2 }], (point, edit out) => {
      out[0] = (-point.sum(x => x * x)).exp()
    })
  })

  check("500 outputs", 1.0 / 500.0 / 2.0, () => {
    integrate([cube(2)], List.filled(500, Tolerance { relative: 1e-10 }), (point, edit out) => {
      for power, edit value in out { value = point[0].powi(power) * point[1] }
    })
  })

  check("a box in 12 dimensions", 1.0.expm1().powi(12), () => {
    integrate([cube(12)], [Tolerance { relative: 1e-3 }], exponential)
  })

  // Over this simplex, the sum s of the coordinates has density n * s^(n - 1).
  check("a simplex in 20 dimensions", 20.0 / 20.5 / 21.0.gamma(), () => {
    corner = Site { is_box: false, n: 20, width: 1.0 }.part()
    integrate([corner], [Tolerance { relative: 1e-5 }], (p, edit out) => {
      out[0] = p.sum().sqrt()
    })
  })
}
