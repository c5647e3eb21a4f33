// Adds up the samples that a pair of rules takes from one cell.

// What a sample counts for in the finer rule and in the coarser one. A rule's weights add up to 1.
pub data Weights { fine: F64, coarse: F64 }

// The rules' sums are of differences from the value at the cell's center. So a constant comes out
// exactly, and a large offset doesn't swamp the variation.
type Sums { center: F64, fine: F64 = 0.0, coarse: F64 = 0.0, magnitude: F64 = 0.0 }

pub type Tally {
  latest: List<F64>,
  sums: List<Sums>,
  // There's a row for each direction, with a column for each output.
  fourth_differences: List<F64>,
}

// Starts a tally by sampling the cell's center.
pub fn Tally.new<E>(
  outputs: Size,
  directions: Size,
  center: [F64],
  weights: Weights,
  f: fn([F64], edit [F64]) fails E,
) -> Tally fails E {
  var latest = List.filled(outputs, 0.0)
  f(center, edit latest)
  sums = latest.map(value => Sums { center: value, magnitude: (weights.fine * value).abs() })
  Tally { latest, sums, fourth_differences: List.filled(directions * outputs, 0.0) }
}

pub fn Tally.sample<E>(edit self, point: [F64], weights: Weights, f: fn([F64], edit [F64]) fails E)
    fails E {
  f(point, edit @latest)
  for output, edit sums in @sums {
    edit value = @latest[output]
    sums.magnitude += (weights.fine * value).abs()
    value -= sums.center
    sums.fine += weights.fine * value
    sums.coarse += weights.coarse * value
  }
}

// Makes the latest sample a term of a direction's fourth difference.
pub fn Tally.add_to_difference(edit self, direction: Size, coefficient: F64) {
  edit row = @fourth_differences.chunk(direction, @latest.size)
  for output, value in @latest { row[output] += coefficient * value }
}

// Returns the finer rule's estimate of an output's mean over the cell.
pub fn Tally.mean(self, output: Size) -> F64 { @sums[output].center + @sums[output].fine }

// Returns how far apart the two rules' means are.
pub fn Tally.disagreement(self, output: Size) -> F64 {
  (@sums[output].fine - @sums[output].coarse).abs()
}

// Returns what the mean would be if no terms canceled, which sets the scale of its rounding.
pub fn Tally.magnitude(self, output: Size) -> F64 { @sums[output].magnitude }

// Returns how far an output is from being a cubic along a direction.
pub fn Tally.roughness(self, output: Size, direction: Size) -> F64 {
  @fourth_differences[direction * @latest.size + output].abs()
}
