// Lets a box's rules sample a cell of a part that has infinite sides.
//
// The rules see the cell as it's drawn, where a value counts for more by as much as its
// surroundings have shrunk. The function only sees real coordinates.
import ../geometry/charts { Chart }
import ../geometry/shapes { Interval, Shape }
import ../geometry/stretches { Spot }
import ./box_rule
import ./tails { Tail }
import ./tally { Tally, Verdict }

// When its samples can't bound a cell's error, it's put this many times higher than they suggest.
// That stands in for infinity, but keeps such cells in order, and stops short of overflowing a
// total.
const distrust_factor = 1e100
const most_distrust = 1e295

// Such a cell counts as at least this large, or a tiny scale would make a whole function look
// faint.
const least_distrusted_volume = 1e-50

// This makes the step where a tail was lost count for about what the tail would have at a probe.
const lost_factor = 1000.0

// An even tail's probe counts as error at a quarter of its value. An odd tail as high spreads over
// twice that value.
const spread_share = 1.0 / 8.0

// The total sizes of an output's positive samples and of its negative ones, as the rules saw them.
type Balance { positive: F64 = 0.0, negative: F64 = 0.0 }

// `spots` and `point` both say where the latest sample really was. `center` is the first, as drawn.
pub type Lens {
  pub readonly chart: Chart,
  sides: List<Interval>,
  spots: List<Spot>,
  pub readonly point: List<F64>,
  center: List<F64> = [],
  tails: List<Tail>,
  balances: List<Balance>,
}

// Returns none for a cell of a finite part, which is sampled as it is.
pub fn Lens.for_cell(shape: Shape, chart: Chart, outputs: Size) -> Lens? {
  if chart.is_plain() { return none }

  :box(sides) = shape else panic("only a box has infinite sides")
  var watched = List<Tail>()
  for axis, side in sides {
    if chart.along(axis) is some(stretch)
        and Tail.along(axis, stretch, side, outputs) is some(tail) {
      watched.push(tail)
    }
  }

  Lens {
    chart,
    sides,
    spots: sides.map(_ => Spot { x: 0.0, remoteness: 1.0 }),
    point: sides.map(_ => 0.0),
    tails: watched,
    balances: List.filled(outputs, Balance {}),
  }
}

// Returns the box for the rules to sample. Along a stretched axis, a coordinate is a fraction.
pub fn Lens.drawn_shape(self) -> Shape {
  :box(List.filled_by(@sides.size, axis => {
    if @chart.along(axis) is none { @sides[axis] } else { Interval { low: 0.0, high: 1.0 } }
  }))
}

// Sets `point` to where a sample of the drawn shape really is.
pub fn Lens.aim(edit self, drawn: [F64]) {
  for axis, edit spot in @spots {
    if @chart.along(axis) is some(stretch) {
      spot = stretch.at(@sides[axis], drawn[axis])
    } else {
      spot.x = drawn[axis]
    }

    @point[axis] = spot.x
  }
}

// Takes note of the function's values at that point, and turns them into what the rules should see.
pub fn Lens.pass(edit self, drawn: [F64], edit out: [F64]) {
  if @center.is_empty() { @center.extend(drawn) }
  for edit tail in @tails { tail.hear(drawn, @center, @spots, out) }

  for output, edit balance in @balances {
    value = stretches.weigh_at(@spots, out[output])
    out[output] = value
    if value > 0.0 { balance.positive += value } else { balance.negative -= value }
  }
}

// Returns what a value at the cell's center counts for.
pub fn Lens.weigh(self, value: F64) -> F64 {
  var weighed = value
  for axis, side in @sides {
    if @chart.along(axis) is some(stretch) { weighed = stretch.at(side, 0.5).weigh(weighed) }
  }

  weighed
}

// Returns whether floats have cut an output's tail short. No cut can bring that back.
pub fn Lens.has_lost_tail(self, output: Size) -> Bool {
  @tails.any(tail => tail.has_vanished(output))
}

// A cell's error has no bound yet, or its tail was lost, or else the box's rule only has to be
// corrected for what its symmetry hides. `lengths` has the cell's length along each axis, for
// choosing a cut.
pub fn Lens.verdict(self, tally: Tally, output: Size, volume: F64, lengths: [F64]) -> Verdict {
  cores = List.filled_by(@sides.size, axis => @chart.core(axis, @sides[axis]))
  own = box_rule.verdict(tally, cores, output)
  seen = max(own.error, tally.rounding(output))
  if @unbounded_axis(output) is some(axis) {
    blame(axis, distrusted(seen, volume))
  } else if @has_lost_tail(output) {
    Verdict { error: lost_factor * seen }
  } else {
    @with_canceled(@with_odd_tails(own, tally, output), output, lengths)
  }
}

// Returns an axis that has to be cut before the samples can put any bound on an output's error.
fn Lens.unbounded_axis(self, output: Size) -> Size? {
  // Along a whole arm, the samples are too far apart for a narrow peak a few scales off center.
  for axis, side in @sides {
    if @chart.along(axis) is some(stretch) and stretch.has_whole_arm(side) { return axis }
  }

  if @tails.first_where(tail => tail.is_level(output)) is some(level) { return level.axis }
  @tails.filter_map(tail => tail.axis_of_balance(output)).first()
}

// A faint tail that's odd across the cell only shows in its odd parts. They count however smooth
// the rest is, but for no more than the far face bears out, which spares a tail that dies away.
fn Lens.with_odd_tails(self, verdict: Verdict, tally: Tally, output: Size) -> Verdict {
  spread = spread_share * (@tails.map(tail => tail.spread(output)).max() else 0.0)
  if not (spread > verdict.error) { return verdict }

  odd = box_rule.odd_surprise(tally, @sides.size, output).whole
  Verdict { ..verdict, error: max(verdict.error, min(spread, odd)) }
}

// The rules are symmetric, so tails of opposite signs could cancel in their error too. Whatever
// cancels counts as error, and so has to die away as the tails are cut.
fn Lens.with_canceled(self, verdict: Verdict, output: Size, lengths: [F64]) -> Verdict {
  balance = @balances[output]
  canceled = 2.0 * min(balance.positive, balance.negative) / F64(box_rule.point_count(@sides.size))
  if not (canceled > verdict.error) { return verdict }

  open_axes = @tails.filter_map(tail => if tail.is_open { tail.axis } else { none })
  longest = open_axes.max_by(axis => lengths[axis]) else return verdict
  blame(longest, canceled)
}

fn blame(axis: Size, error: F64) -> Verdict { Verdict { error, roughest: axis, roughness: error } }

// Returns an error that has a cell cut at any tolerance, unless next to nothing was seen.
fn distrusted(seen: F64, volume: F64) -> F64 {
  raised = distrust_factor * seen * max(least_distrusted_volume / volume, 1.0)
  max(seen, min(raised, min(most_distrust / volume, F64.max_value())))
}
