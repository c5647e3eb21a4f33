// Keeps a cell's samples as witnesses once it's split, so that what one of them saw isn't
// forgotten.
//
// A half is sampled afresh, and can miss a peak that its parent hit. So each witness is handed down
// to the half that it's in, and if it's far from that half's trend, the half is in doubt. None is
// ever dropped, since one that's lost in a rough trend can stand out once the cells are smaller.
import math
import ../geometry/cuts { Cut, Side }
import ../geometry/places
import ../histories { History, Record, Step, View }
import ./stakes
import ../meshes { Doubt, Split }
import ../rules/trends { Fitter, Trend }

// A witness stands out if it's this many times as far from a trend as the cell's own samples are.
// Between those samples, a smooth function can stray several times as far.
const standing_out = 8.0

// A sample can be at most about this many times further out of line than its own cell's error would
// suggest, for each sample that the cell has.
const most_leverage = 100.0

// A witness this close to a cut is on it, but for rounding.
const on_the_cut = 1e-12

// Rounding grows with each cut. A witness is adrift once it could be off by this much of its cell.
const most_drift = 1.0 / 16.0

// This is a sample of the cell that was `age` cuts before the one that holds it.
type Witness { age: Size, sample: Size }

// A cell's witnesses are oldest first. A fitter is only made once it's needed.
pub type Witnesses { of_cell: List<List<Witness>>, for_boxes: Fitter?, for_simplices: Fitter? }

pub fn Witnesses.new() -> Witnesses {
  Witnesses { of_cell: [], for_boxes: none, for_simplices: none }
}

// Gives the samples and witnesses of a cell that was just split to its halves.
pub fn Witnesses.hand_down(edit self, split: Split, view: View) -> List<Doubt> {
  cells = view.cells
  history = view.history
  shape = cells[split.cell].shape
  edit slot = if shape is :box(_) { @for_boxes } else { @for_simplices }
  if slot is none { slot = Fitter.new(shape) }
  fitter = slot else panic("it was just made")

  @of_cell.grow_to(cells.size, [])
  var held = replace(edit @of_cell[split.cell], [])
  for sample in 0..fitter.sample_count { held.push(Witness { age: 0, sample }) }

  var halves = Side.all.map(side => Hearing.new(fitter, history, split.half(side, cells)))
  steps = history.steps_back(split.cell, held[0].age + 1)
  cut = history.last_cut(split.cell)
  var place = copy fitter.place_of(0), powers = fitter.blank()
  for witness in held {
    source = history.record_at(steps[witness.age].node)
    values = source.values_at(witness.sample)
    place.copy_from(fitter.place_of(witness.sample))
    follow(edit place, steps[1..=witness.age])

    side = side_for(place, values, cut, halves, fitter)
    places.enter_half(edit place, cut, side)
    fitter.expand(place, edit powers)

    edit half = halves[Int(side)]
    depth = cells[half.cell].depth - (witness.age + 1)
    for output, value in values {
      surprise = half.surprise_at(powers, output, value, source, fitter.sample_count)
      if surprise == 0.0 { continue }

      // Cuts would close in on the wrong spot, so they mustn't settle the doubt.
      is_lost = is_adrift(fitter.place_of(witness.sample), steps[1..=witness.age])
      error = if is_lost {
        stakes.within(source.volume, surprise)
      } else {
        stakes.through(cells[half.cell], surprise, depth)
      }

      half.errors[output] = max(half.errors[output], error)
    }

    @of_cell[half.cell].push(Witness { ..witness, age: witness.age + 1 })
  }

  halves.filter_map(half => half.doubt(view.solid.widths))
}

// Calls `hear` for each of a cell's witnesses that has outlasted this many cuts, oldest first, with
// its values and the depth of the cell that sampled it.
pub fn Witnesses.recall(self, cell: Size, least_age: Int, view: View, hear: fn([F64], Size)) {
  held = @of_cell[cell]
  if held.is_empty() or held[0].age < least_age { return }

  steps = view.history.steps_back(cell, held[0].age)
  for witness in held {
    if witness.age < least_age { return }

    source = view.history.record_at(steps[witness.age - 1].node)
    hear(source.values_at(witness.sample), view.cells[cell].depth - witness.age)
  }
}

// Takes a place down through some cuts, which are listed latest first.
fn follow(edit place: [F64], steps: [Step]) {
  for step in reverse steps { places.enter_half(edit place, step.cut, step.side) }
}

// Returns whether a sample's place could be far from where it really was, after these cuts. A
// coordinate of one half is exact, since a cut there is rounded just as the sample was.
fn is_adrift(sampled: [F64], steps: [Step]) -> Bool {
  var place = copy sampled, nudged = copy sampled
  for at, edit x in nudged {
    if x != 0.5 { x += (-1.0).powi(at) * F64.epsilon() }
  }

  follow(edit place, steps)
  follow(edit nudged, steps)
  not (math.sum_of_pairs(place, nudged, (a, b) => (a - b).abs()) < most_drift)
}

// One half's hearing of its witnesses. Each output has a trend, and the error that they call for.
type Hearing { cell: Size, trends: List<Trend>, errors: List<F64> }

fn Hearing.new(fitter: Fitter, history: History, cell: Size) -> Hearing {
  record = history.record_of(cell)
  Hearing {
    cell,
    trends: List.filled_by(record.errors.size, output => fitter.fit(record.values, output)),
    errors: List.filled(record.errors.size, 0.0),
  }
}

// Returns how far a witness's value is from the trend, or 0 if it doesn't stand out.
fn Hearing.surprise_at(
  self,
  powers: [F64],
  output: Size,
  value: F64,
  source: Record,
  sample_count: Size,
) -> F64 {
  trend = @trends[output]
  surprise = (value - trend.at(powers)).abs()
  if not (surprise > standing_out * trend.scatter) { return 0.0 }

  // Anything beyond this is the trend's fault. It's nearly blind to some terms that the rules get
  // exactly, such as x^3 * y - x * y^3 in a box.
  min(surprise, most_leverage * F64(sample_count) * (source.errors[output] / source.volume))
}

fn Hearing.doubt(self, units: [F64]) -> Doubt? {
  if @errors.all(error => error == 0.0) {
    none
  } else {
    Doubt { cell: @cell, errors: @errors, units }
  }
}

// A witness on the cut goes to the half that it agrees with more. If there's a step along the cut,
// the other half could never come to agree.
fn side_for(place: [F64], values: [F64], cut: Cut, halves: [Hearing], fitter: Fitter) -> Side {
  if places.past_cut(place, cut).abs() > on_the_cut { return places.side_of(place, cut) }

  var powers = [fitter.blank(), fitter.blank()]
  for side in Side.all {
    var there = copy place
    places.enter_half(edit there, cut, side)
    fitter.expand(there, edit powers[Int(side)])
  }

  // The outputs vote, each on its own scale.
  var votes = 0.0
  for output, value in values {
    (below, above) = (halves[0].trends[output], halves[1].trends[output])
    off_below = (value - below.at(powers[0])).abs()
    off_above = (value - above.at(powers[1])).abs()
    scale = off_below + off_above + below.scatter + above.scatter
    if scale > 0.0 { votes += (off_below - off_above) / scale }
  }

  if votes > 0.0 { :upper } else { :lower }
}
