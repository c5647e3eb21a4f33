// Measures what an infinite side costs beside a cut made by hand, how far out the function is
// called, and how faint a divergent tail has to be to go unnoticed.
import cubature { Integration, Part, Problem, Tolerance }
import math { pi }

const infinity = F64.infinity()
const line = (-infinity, infinity)

data Outcome { has_succeeded: Bool = true, calls: Int = 0, furthest: F64 = 0.0 }

// Integrates the product of a function of each coordinate, to a relative tolerance.
fn attempt(side: (F64, F64), n: Int, relative: F64, f: fn(F64) -> F64) -> Outcome {
  var run = Integration.new([Part.box("box", List.filled(n, side))], 1), outcome = Outcome {}
  _ = run.refine([Tolerance { relative }], (point, edit out) => {
    out[0] = 1.0
    for x in point {
      out[0] *= f(x)
      outcome.furthest = max(outcome.furthest, x.abs())
    }
  }) catch Problem(_) {
    outcome.has_succeeded = false
  }

  Outcome { ..outcome, calls: run.evaluations }
}

fn compare(name: Str, sides: [(F64, F64)], n: Int, relative: F64, f: fn(F64) -> F64) {
  Console.print("{name} in {n} dimensions, to {relative}")
  for side in sides { Console.print("  {side}: {attempt(side, n, relative, f)}") }
}

fn bell(x: F64) -> F64 { (-x * x / 2.0).exp() }

// Returns the largest power of ten c for which a run succeeds with c / (1 + x) added to the bulk.
fn unnoticed(relative: F64, bulk: fn(F64) -> F64) -> F64 {
  for digits in 0..300 {
    c = 10.0.powi(-digits)
    if attempt((0.0, infinity), 1, relative, x => bulk(x) + c / (1.0 + x)).has_succeeded {
      return c
    }
  }

  0.0
}

// Does the same in two dimensions, where the tail has a profile across a side from -1 to 1.
fn unnoticed_in_strip(relative: F64, bulk: fn(F64) -> F64, profile: fn(F64) -> F64) -> F64 {
  for digits in 0..300 {
    c = 10.0.powi(-digits)
    var run = Integration.new([Part.box("strip", [(-1.0, 1.0), (0.0, infinity)])], 1)
    _ = run.refine([Tolerance { relative }], (point, edit out) => {
      out[0] = bulk(point[1]) + c * profile(point[0]) / (1.0 + point[1])
    }) catch Problem(_) {
      continue
    }

    return c
  }

  0.0
}

fn compare_profile(name: Str, profile: fn(F64) -> F64) {
  for relative in [1e-3, 1e-6] {
    beside_bell = unnoticed_in_strip(relative, bell, profile)
    beside_cauchy = unnoticed_in_strip(relative, x => 1.0 / (1.0 + x * x), profile)
    Console.print(
      "{name} across, at {relative}: {beside_bell} beside a normal, {beside_cauchy} beside Cauchy"
    )
  }
}

// Here the tail is c / (1 + x² + y²), beside a normal over the plane.
fn unnoticed_in_plane(relative: F64) -> F64 {
  for digits in 0..300 {
    c = 10.0.powi(-digits)
    var run = Integration.new([Part.box("plane", [line, line])], 1)
    _ = run.refine([Tolerance { relative }], (p, edit out) => {
      out[0] = bell(p[0]) * bell(p[1]) / (2.0 * pi) + c / (1.0 + p.sum(x => x * x))
    }) catch Problem(_) {
      continue
    }

    return c
  }

  0.0
}

fn main() {
  for (n, relative) in [(1, 1e-8), (2, 1e-8), (3, 1e-6), (4, 1e-4)] {
    compare("a normal", [(-infinity, 1.0), (-8.0, 1.0)], n, relative, bell)
  }

  compare("a normal", [line, (-8.0, 8.0)], 3, 1e-6, bell)
  compare("a moment", [(0.0, infinity), (0.0, 40.0)], 1, 1e-10, x => x.powi(4) * (-x).exp())
  compare("Cauchy", [line, (-1e10, 1e10)], 1, 1e-9, x => 1.0 / (1.0 + x * x))
  compare("a slow tail", [(1.0, infinity), (1.0, 1e20)], 1, 1e-9, x => x.pow(-1.5))
  for (n, width) in [(1, 1e25), (1, 1e27), (2, 1e6), (2, 1e20), (3, 1e3), (3, 1e4), (3, 1e6)] {
    compare("a normal {width} wide", [line], n, 1e-4, x => bell(x / width))
  }

  for relative in [1e-3, 1e-6] {
    beside_bell = unnoticed(relative, bell)
    beside_cauchy = unnoticed(relative, x => 1.0 / (1.0 + x * x))
    Console.print(
      "unnoticed at {relative}: {beside_bell} beside a normal, {beside_cauchy} beside Cauchy"
    )
    Console.print("in the plane: {unnoticed_in_plane(relative)}")
  }

  compare_profile("1", _ => 1.0)
  compare_profile("x", x => x)
  compare_profile("|x|", x => x.abs())
  compare_profile("sin(πx)", x => (pi * x).sin())
  compare_profile("|sin(πx)|", x => (pi * x).sin().abs())
}
