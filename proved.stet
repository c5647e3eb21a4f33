// This file is only here for its proofs, and the package's users can't import it.
import ./cubature { Part, Report, Tolerance, integrate }

pub data Stopped {}

// A function that takes a closure is only proved for the closures that it's given. This one could
// set any values, or fail.
pub fn integrate_anything(
  take parts: List<Part>,
  tolerances: [Tolerance],
  values: [F64],
  limit: Int,
) -> Report {
  var calls = 0
  integrate(parts, tolerances, (_, edit out) => {
    for edit value in out {
      value = values.get(calls) else fail Stopped {}
      calls += 1
    }
  }, limit)
}
