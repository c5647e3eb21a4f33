// Integrates a function that itself integrates. This is a program and not a test, because a
// program's closures are held to the package's claims about calls, which have to allow for it.
import cubature { Part, Tolerance, integrate }

const tolerances = [Tolerance { relative: 1e-9 }]

// Returns the integral of e^y from 0 to x, over a box or a segment.
fn inner(x: F64) -> F64 {
  part = if x < 0.5 { Part.box("y", [(0.0, x)]) } else { Part.simplex("y", [[0.0], [x]]) }
  integrate([part], tolerances, (y, edit out) => { out[0] = y[0].exp() }).totals[0].value
}

fn main() -> u8 {
  report =
    integrate([Part.box("x", [(0.0, 1.0)])], tolerances, (x, edit out) => { out[0] = inner(x[0]) })

  if report.totals[0].value.is_near(1.0.exp() - 2.0, 1e-9) { 0 } else { 1 }
}
