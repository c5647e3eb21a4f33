// Fits a polynomial to a cell's samples, to say what they'd lead one to expect anywhere else in it.
import math
import ../geometry/places
import ../geometry/shapes { Shape }
import ./readings

// On a line, this is the coarser rule's degree. In a plane, most of a box's samples lie on four
// lines, and so can't fix a quartic. Beyond that, the degree falls to keep the terms few, since
// each costs a product for every sample and output.
table degree_for(is_box: Bool, n: Int) -> Int {
  true  | 1     => 5
  false | 1     => 7
  _     | 2..=4 => 3
  _     | 5..=7 => 2
  _     | _     => 1
}

// Every term but the constant is an earlier one times a coordinate.
type Term { earlier: Size, axis: Size }

// This serves every cell of one kind and dimension, since their samples have the same places.
pub type Fitter {
  pub readonly sample_count: Size,
  pub readonly place_size: Size,
  sample_places: List<F64>,
  terms: List<Term>,
  // This has a row for each sample, with each term's value there.
  sample_powers: List<F64>,
  // This is the inverse of the matrix of the normal equations.
  inverse: List<List<F64>>,
}

// `scatter` is how far the cell's own samples stray from it, at most.
pub data Trend { coefficients: List<F64>, scatter: F64 }

// `powers` is from `Fitter.expand`.
pub fn Trend.at(self, powers: [F64]) -> F64 { math.dot(@coefficients, powers) }

pub fn Fitter.new(shape: Shape) -> Fitter {
  n = shape.dimension()
  (sample_count, sample_places) = (readings.cost(shape), places_sampled_in(shape))
  var fitter = Fitter {
    sample_count,
    place_size: sample_places.size / sample_count,
    sample_places,
    terms: terms_up_to(degree_for(shape is :box(_), n), n),
    sample_powers: [],
    inverse: [],
  }

  var powers = fitter.blank(), products = powers.map(_ => fitter.blank())
  for sample in 0..sample_count {
    fitter.expand(fitter.place_of(sample), edit powers)
    fitter.sample_powers.extend(powers)
    for term, edit row in products { add_scaled(edit row, powers[term], powers) }
  }

  fitter.inverse = inverse_of(products)
  fitter
}

// Returns the places of a cell's samples, one after another, in the order that they're taken.
fn places_sampled_in(shape: Shape) -> List<F64> {
  var all = List<F64>()
  _ = readings.sample(places.standard(shape), 0, (point, edit _) => {
    all.extend(point)
    if shape is :simplex(_) { all.push(1.0 - point.sum()) }
  })

  all
}

// Term k is numbered k + 1, since the constant is 0. Its factors' axes never fall, so none repeats.
fn terms_up_to(degree: Int, n: Int) -> List<Term> {
  var terms = List.filled_by(n, axis => Term { earlier: 0, axis }), first = 0
  for _ in 1..degree {
    end = terms.size
    for at in first..end {
      for axis in terms[at].axis..n { terms.push(Term { earlier: at + 1, axis }) }
    }

    first = end
  }

  terms
}

// This is Gauss and Jordan's elimination. The matrix is positive definite, so it needs no pivoting.
fn inverse_of(matrix: [List<F64>]) -> List<List<F64>> {
  size = matrix.size
  var rows = List.filled_by(size, i => matrix[i] + List.filled_by(size, j => F64(Int(i == j))))
  for k in 0..size {
    pivot = rows[k].map(x => x / rows[k][k])
    for edit row in rows { add_scaled(edit row, -row[k], pivot) }
    rows[k] = pivot
  }

  rows.map(row => copy row[size..])
}

fn add_scaled(edit sums: [F64], factor: F64, terms: [F64]) {
  for at, edit sum in sums { sum += factor * terms[at] }
}

pub fn Fitter.place_of(self, sample: Size) -> [F64] { @sample_places.chunk(sample, @place_size) }

// Returns a 0 for each term.
pub fn Fitter.blank(self) -> List<F64> { List.filled(@terms.size + 1, 0.0) }

// Sets each term's value at a place. They're about the first sample, which is the center.
pub fn Fitter.expand(self, place: [F64], edit powers: [F64]) {
  powers[0] = 1.0
  for at, term in @terms {
    powers[at + 1] = powers[term.earlier] * (place[term.axis] - @sample_places[term.axis])
  }
}

// Returns the least-squares fit to one output. `values` has a row of outputs for each sample.
pub fn Fitter.fit(self, values: [F64], output: Size) -> Trend {
  outputs = values.size / @sample_count

  // As in the rules, a large offset mustn't swamp the variation.
  center = values[output]
  offsets = List.filled_by(@sample_count, sample => values[sample * outputs + output] - center)

  var sums = @blank()
  for sample, offset in offsets {
    add_scaled(edit sums, offset, @sample_powers.chunk(sample, sums.size))
  }

  var trend = Trend { coefficients: @inverse.map(row => math.dot(row, sums)), scatter: 0.0 }
  for sample, offset in offsets {
    stray = offset - trend.at(@sample_powers.chunk(sample, sums.size))
    trend.scatter = max(trend.scatter, stray.abs())
  }

  trend.coefficients[0] += center
  trend.scatter += F64.epsilon() * center.abs()
  trend
}
