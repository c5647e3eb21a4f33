// Monomials, for testing which polynomials a rule gets right.

// Returns the exponents of every monomial in n variables whose degree is at most the one given.
pub fn all_up_to(n: Int, degree: Int) -> List<List<Int>> {
  var all: List<List<Int>> = [[]]
  for _ in 0..n {
    all = all.flat_map(powers => List.filled_by(degree - powers.sum() + 1, last => powers + [last]))
  }

  all
}

pub fn value(powers: [Int], point: [F64]) -> F64 {
  var product = 1.0
  for axis, power in powers { product *= point[axis].powi(power) }
  product
}
