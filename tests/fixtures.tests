// Domains and tolerances that several tests use.
import cubature { Estimate, Part, Tolerance }

pub fn unit_box(n: Int) -> Part { Part.box("box", List.filled(n, (0.0, 1.0))) }

// The origin, and the point at 1 on each axis.
pub fn unit_simplex(n: Int) -> Part {
  vertices =
    List.filled_by(n + 1, vertex => List.filled_by(n, axis => F64(Int(axis + 1 == vertex))))
  Part.simplex("simplex", vertices)
}

pub fn relative(tolerance: F64) -> Tolerance { Tolerance { relative: tolerance } }
pub fn absolute(tolerance: F64) -> Tolerance { Tolerance { absolute: tolerance } }

// Returns whether the true value is within the estimate's error.
pub fn covers(estimate: Estimate, exact: F64) -> Bool {
  estimate.value.is_near(exact, estimate.error)
}
