// Turns a cell's samples into an estimate for each output, and the cut that would improve it most.
//
// A run calls `sample`, and then `from_tally`, or `through_lens` if the part has infinite sides.
import ../geometry/charts { Chart }
import ../geometry/cuts { Direction }
import ../geometry/shapes { Shape }
import ./box_rule
import ./lenses { Lens }
import ./simplex_rule
import ./tally { Tally, Verdict }

// Below the normal range, rounding is by this much, however small a number is.
const smallest_float = F64.smallest_normal() * F64.epsilon()

// What the rules found for one output in one cell.
pub data Reading {
  value: F64,
  error: F64,
  magnitude: F64,         // This is what the value would be if no terms canceled.
  direction: Direction?,  // This is the way to cut, or none if floats are too coarse for that.
}

pub fn Reading.is_finite(self) -> Bool {
  @value.is_finite() and @error.is_finite() and @magnitude.is_finite()
}

// Returns how many times `sample` calls its function.
pub fn cost(shape: Shape) -> Int {
  match shape {
    :box(sides) => box_rule.point_count(sides.size)
    :simplex(_) => simplex_rule.point_count(shape.dimension())
  }
}

// This is inline so that the prover sees every call of `f`, which the budget's proof needs.
pub inline fn sample<E>(shape: Shape, outputs: Size, f: fn([F64], edit [F64]) fails E) -> Tally
    fails E {
  match shape {
    :box(sides) => box_rule.apply(sides, outputs, f)
    :simplex(vertices) => sample_simplex(vertices, shape.widths(), outputs, f)
  }
}

// Returns a reading for each output, in a finite part. `units` has the length along each axis that
// counts as 1.
pub fn from_tally(tally: Tally, shape: Shape, volume: F64, units: [F64]) -> List<Reading> {
  site = Site.new(shape, charts.plain, volume, units, smallest_float)
  List.filled_by(tally.outputs(), output => site.reading(tally, output, match shape {
    :box(sides) => box_rule.verdict(tally, sides, output)
    :simplex(_) => simplex_rule.verdict(tally, shape.dimension(), output, site.lengths)
  }))
}

// Does the same for a cell that was sampled through a lens.
pub fn through_lens(
  lens: Lens,
  tally: Tally,
  shape: Shape,
  volume: F64,
  units: [F64],
) -> List<Reading> {
  site = Site.new(shape, lens.chart, volume, units, lens.weigh(smallest_float))
  List.filled_by(tally.outputs(), output => {
    reading = site.reading(tally, output, lens.verdict(tally, output, volume, site.lengths))
    if lens.has_lost_tail(output) { Reading { ..reading, direction: none } } else { reading }
  })
}

// What a cell's outputs have in common. `lengths` has each direction's, where the longest is 1.
type Site {
  shape: read Shape,
  chart: read Chart,
  volume: F64,
  directions: List<Direction>,
  lengths: List<F64>,
  underflow: F64,
  has_room: Bool,
}

// `least_value` is the least that the rules can see of a value that isn't 0.
fn Site.new(shape: Shape, chart: Chart, volume: F64, units: [F64], least_value: F64) -> Site {
  directions = cuts.directions(shape)
  var lengths = directions.map(direction => cuts.length(shape, direction, units, chart))
  longest = lengths.max() else panic("a shape has a direction")
  for edit length in lengths { length /= longest }

  // Each of the mean's terms can underflow, and so can its product with the volume.
  underflow = least_value * F64(cost(shape)) * volume + smallest_float
  Site { shape, chart, volume, directions, lengths, underflow, has_room: has_room(shape, volume) }
}

fn Site.reading(self, tally: Tally, output: Size, verdict: Verdict) -> Reading {
  can_improve = @has_room and @volume * verdict.error > @volume * tally.rounding(output)
  is_zero = tally.mean(output) == 0.0 and tally.magnitude(output) == 0.0 and verdict.error == 0.0
  Reading {
    value: @volume * tally.mean(output),
    error: @volume * max(verdict.error, tally.rounding(output))
      + if is_zero { 0.0 } else { @underflow },
    magnitude: @volume * tally.magnitude(output),
    direction: if can_improve { @best_direction(verdict) } else { none },
  }
}

// A sample's coordinate is a sum of shares of the vertices. If those were subnormal, their rounding
// could take it outside. So an axis that narrow is magnified, and each coordinate is rounded once.
fn sample_simplex<E>(
  vertices: [List<F64>],
  widths: [F64],
  outputs: Size,
  f: fn([F64], edit [F64]) fails E,
) -> Tally fails E {
  if widths.all(width => width >= F64.smallest_normal()) {
    return simplex_rule.apply(vertices, outputs, f)
  }

  units = widths.map(width => if width < F64.smallest_normal() { F64.epsilon() } else { 1.0 })
  magnified =
    vertices.map(vertex => List.filled_by(vertex.size, axis => vertex[axis] / units[axis]))
  simplex_rule.apply(magnified, outputs, (point, edit out) => {
    f(List.filled_by(point.size, axis => point[axis] * units[axis]), edit out)
  })
}

// A half's volume would lose digits if it were subnormal.
fn has_room(shape: Shape, volume: F64) -> Bool {
  volume >= 4.0 * F64.smallest_normal() and not cuts.is_too_thin(shape)
}

fn Site.best_direction(self, verdict: Verdict) -> Direction? {
  if verdict.roughness >= verdict.error {
    roughest = @directions[verdict.roughest]
    return if cuts.can_cut(@shape, roughest, @chart) { roughest } else { none }
  }

  // No direction accounts for the error, so it lies off the lines that the differences are taken
  // along. Following them anyway could slice one axis forever, and never reach it.
  longest_direction(@shape, @chart, @directions, @lengths)
}

// Returns the cut that brings a cell's samples closer to something that they've missed.
//
// The cell's own choice follows what it does see, and so wastes the least. But that could slice one
// axis forever, so it only stands while its direction isn't much shorter than the longest.
pub fn closer_direction(
  shape: Shape,
  volume: F64,
  units: [F64],
  own: Direction?,
  chart: Chart = charts.plain,
) -> Direction? {
  if not has_room(shape, volume) { return none }

  directions = cuts.directions(shape)
  lengths = directions.map(direction => cuts.length(shape, direction, units, chart))
  if own is some(direction) {
    // A simplex gets less slack, since it can turn into a sliver while every edge stays long.
    slack = if shape is :box(_) { 5.0 } else { 2.0 }
    length = cuts.length(shape, direction, units, chart)
    if lengths.all(other => other <= slack * length) { return direction }
  }

  longest_direction(shape, chart, directions, lengths)
}

fn longest_direction(
  shape: Shape,
  chart: Chart,
  directions: [Direction],
  lengths: [F64],
) -> Direction? {
  var longest: Direction? = none, most = -1.0
  for at, direction in directions {
    if lengths[at] > most and cuts.can_cut(shape, direction, chart) {
      (longest, most) = (direction, lengths[at])
    }
  }

  longest
}
