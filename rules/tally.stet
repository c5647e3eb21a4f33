// Adds up the samples that a pair of rules takes from one cell.

// The rounding error that's assumed in a sum, relative to the size of its terms. It allows for a
// few roundings in the user's function too.
const noise = 8.0 * F64.epsilon()

// What a sample counts for in the finer rule and in the coarser one. A rule's weights add up to 1.
pub data Weights { fine: F64, coarse: F64 }

// A probe is a sample that's only used to check the rules. They keep well clear of a cell's
// boundary, so without probes they'd agree on the wrong answer whenever a step or a kink lay near
// it.
pub const probe_weights = Weights { fine: 0.0, coarse: 0.0 }

// A probe stays this fraction of the cell's size inside it, since a function may be singular on a
// part's boundary, or have a step exactly there.
pub const probe_margin: F64 = 1.0 / 1024.0

// The rules' sums are of differences from the value at the cell's center. So a constant comes out
// exactly, and a large offset doesn't swamp the variation.
type Sums {
  center: F64,
  fine: F64 = 0.0,
  coarse: F64 = 0.0,
  magnitude: F64 = 0.0,
  variation: F64 = 0.0,
}

pub type Tally {
  latest: List<F64>,
  sums: List<Sums>,
  // Each row is a further weighted sum of samples, with a total for each output. A rule lays out
  // its own rows. Most are differences, which are 0 for polynomials of low degree, but some just
  // keep one sample.
  row_totals: List<F64>,
}

// Starts a tally by sampling the cell's center.
pub fn Tally.new<E>(
  outputs: Size,
  rows: Size,
  center: [F64],
  weights: Weights,
  f: fn([F64], edit [F64]) fails E,
) -> Tally fails E {
  var latest = List.filled(outputs, 0.0)
  f(center, edit latest)
  sums = latest.map(value => Sums { center: value, magnitude: (weights.fine * value).abs() })
  Tally { latest, sums, row_totals: List.filled(rows * outputs, 0.0) }
}

pub fn Tally.sample<E>(edit self, point: [F64], weights: Weights, f: fn([F64], edit [F64]) fails E)
    fails E {
  f(point, edit @latest)
  for output, edit sums in @sums {
    edit value = @latest[output]
    sums.magnitude += (weights.fine * value).abs()
    value -= sums.center
    sums.fine += weights.fine * value
    sums.coarse += weights.coarse * value
    sums.variation += (weights.fine * value).abs()
  }
}

pub fn Tally.outputs(self) -> Size { @sums.size }

// Adds a multiple of the latest sample to a row, net of the value at the center.
pub fn Tally.add_to_row(edit self, row: Size, coefficient: F64) {
  edit sums = @row_totals.chunk(row, @latest.size)
  for output, value in @latest { sums[output] += coefficient * value }
}

// Returns the finer rule's estimate of an output's mean over the cell.
pub fn Tally.mean(self, output: Size) -> F64 { @sums[output].center + @sums[output].fine }

// Returns how far apart the two rules' means are.
pub fn Tally.disagreement(self, output: Size) -> F64 {
  (@sums[output].fine - @sums[output].coarse).abs()
}

// Returns what the mean would be if no terms canceled, which sets the scale of its rounding.
pub fn Tally.magnitude(self, output: Size) -> F64 { @sums[output].magnitude }

// Returns about how far the rules' own samples are from the value at the center.
pub fn Tally.variation(self, output: Size) -> F64 { @sums[output].variation }

// Returns the error in the mean that rounding alone would explain.
pub fn Tally.rounding(self, output: Size) -> F64 { noise * @magnitude(output) }

// Returns how much of a difference rounding would explain, since a forecast magnifies it.
pub fn Tally.forecast_rounding(self, output: Size) -> F64 { 100.0 * @rounding(output) }

pub fn Tally.row_total(self, output: Size, row: Size) -> F64 {
  @row_totals[row * @latest.size + output]
}

// Returns the size of the largest total in the rows first..end, or 0 if there are none.
pub fn Tally.largest_total(self, output: Size, first: Size, end: Size) -> F64 {
  var largest = 0.0
  for row in first..end { largest = max(largest, @row_total(output, row).abs()) }
  largest
}

// Returns how far apart the totals in the rows first..end are. There has to be one.
pub fn Tally.spread(self, output: Size, first: Size, end: Size) -> F64 {
  var least = F64.infinity(), most = -F64.infinity()
  for row in first..end {
    total = @row_total(output, row)
    (least, most) = (min(least, total), max(most, total))
  }

  most - least
}

// What a rule makes of one output: the error in its mean, and the direction that's most to blame.
pub data Verdict { error: F64, roughest: Size = 0, roughness: F64 = 0.0 }

pub fn Verdict.consider(edit self, direction: Size, roughness: F64) {
  if roughness > @roughness { (@roughest, @roughness) = (direction, roughness) }
}
