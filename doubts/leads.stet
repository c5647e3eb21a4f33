// Follows something thin along its whole length, however little each piece of it matters.
//
// A cell's error only answers for what's inside it. But a ridge that's found in a tiny cell may run
// on through larger ones, whose samples all miss it. So a witness that has become a spike starts a
// lead. A cell that holds a lead, and that only glimpses something of its height, answers for a
// ridge as long as that could be. When it's split, it passes the lead to its neighbors.
//
// A lead ends where many of a cell's samples see the thing, which then isn't thin beside that cell.
import ../domains { Solid }
import ../geometry/cuts { Side }
import ../histories { Contact, View }
import ../meshes { Cell, Doubt, Split }
import ./stakes
import ./witnesses { Witnesses }

// A spike is this many times as far from a cell's mean as its samples are on average. So at most an
// eighth of them are on it.
const spike_ratio = 4.0

// A glimpse has at least this much of its lead's height. Less takes more calls, and with more the
// lead is more often lost along the way.
const least_glimpse = 0.001

// A glimpse also leaves the rules with an error of this much of its height. A slope doesn't, though
// in many dimensions it looks like a spike. Beyond two, nor does a lone corner, and following those
// would double the calls.
const least_error = 0.004

// A simplex is a sliver if it has less than this much of the volume that its longest edge suggests.
const sliver_share = 0.03

// `depth` is that of the cell whose sample found the thing.
type Lead { output: Size, height: F64, depth: Size }

// Returns whether following one lead would make following another needless.
fn Lead.covers(self, other: Lead) -> Bool {
  @output == other.output
    and @depth <= other.depth
    and other.height / 2.0 <= @height <= 4.0 * other.height
}

// How far a cell's samples of one output are from their mean, on average and at most.
type Relief { mean: F64, usual: F64, most: F64 }

fn Relief.new(cell: Size, output: Size, view: View) -> Relief {
  record = view.history.record_of(cell)
  outputs = record.errors.size
  count = record.values.size / outputs
  var relief = Relief { mean: 0.0, usual: 0.0, most: 0.0 }
  for sample in 0..count {
    relief.mean += record.values[sample * outputs + output] / F64(count)
  }

  for sample in 0..count {
    height = (record.values[sample * outputs + output] - relief.mean).abs()
    relief.usual += height / F64(count)
    relief.most = max(relief.most, height)
  }

  relief
}

fn Relief.is_spike(self, height: F64) -> Bool { height > spike_ratio * @usual }

// A sliver's samples are in effect all on one face, so more of its cuts don't bring a ridge into
// view.
fn is_sliver(cell: Cell, solid: Solid) -> Bool {
  (shape, volume) = (cell.shape, cell.volume)
  if shape is :box(_) { return false }

  cuts.is_too_thin(shape) or cuts.directions(shape).any(edge => {
    volume / solid.volume
      < sliver_share * cuts.length(shape, edge, solid.widths).powi(shape.dimension())
  })
}

// `error` is what the lead calls for in the cell that holds it, which is 0 without a glimpse.
type Held { lead: Lead, error: F64 }

pub type Leads { of_cell: Map<Size, List<Held>> }

pub fn Leads.new() -> Leads { Leads { of_cell: Map() } }

// Starts a lead for each output in which a witness is a spike. It's a sample from this depth.
fn Leads.hear(edit self, values: [F64], depth: Size, cell: Size, view: View) {
  for output, value in values {
    height = (value - Relief.new(cell, output, view).mean).abs()
    @offer(Lead { output, height, depth }, cell, view)
  }
}

fn Leads.offer(edit self, lead: Lead, cell: Size, view: View) {
  relief = Relief.new(cell, lead.output, view)
  if not relief.is_spike(lead.height) or is_sliver(view.cells[cell], view.solid) { return }

  record = view.history.record_of(cell)
  is_glimpsed = relief.is_spike(relief.most)
    and relief.most > least_glimpse * lead.height
    and record.errors[lead.output] / record.volume > least_error * relief.most

  // A singularity outgrows any lead, and mustn't be taken for a ridge of its own height.
  height = if is_glimpsed { min(relief.most, lead.height) } else { 0.0 }
  error = stakes.through(view.cells[cell], height, lead.depth)

  edit all = @of_cell.get_or_insert(cell, [])
  if all.any(held => held.lead.covers(lead)) { return }
  all.retain(held => not lead.covers(held.lead))
  all.push(Held { lead, error })
}

// Returns each output's error for what a cell has glimpsed, or none if that's nothing.
pub fn Leads.errors_in(self, cell: Size, view: View) -> List<F64>? {
  all = try @of_cell.get(cell)
  if all.all(held => held.error == 0.0) { return none }

  var errors = List.filled(view.cells[cell].readings.size, 0.0)
  for held in all {
    errors[held.lead.output] = max(errors[held.lead.output], held.error)
  }

  errors
}

fn Leads.doubt(self, cell: Size, view: View) -> Doubt? {
  errors = try @errors_in(cell, view)

  // A long, thin box is best for a ridge along an axis, so it keeps its own cut. A simplex could be
  // sliced forever that way.
  shape = view.cells[cell].shape
  units = if shape is :box(_) { view.solid.chart.widths(shape) } else { view.solid.widths }
  Doubt { cell, errors, units }
}

// Gives the leads that a cell has glimpsed to its neighbors, before it's split. It drops any that a
// neighbor as large sees plainly, since a step cuts off corners that are spikes at every size.
pub fn Leads.pass_on(edit self, cell: Size, contacts: [Contact], view: View) -> List<Doubt> {
  edit all = @of_cell.get(cell) else return []
  as_large =
    contacts.filter(contact => view.cells[contact.neighbor].depth <= view.cells[cell].depth)
  all.retain(held => as_large.all(contact => {
    Relief.new(contact.neighbor, held.lead.output, view).is_spike(held.lead.height)
  }))

  glimpsed = all.filter(held => held.error > 0.0)
  for contact in contacts {
    for held in glimpsed { @offer(held.lead, contact.neighbor, view) }
  }

  contacts.filter_map(contact => @doubt(contact.neighbor, view))
}

// Gives all the leads of a cell that was just split to its halves, and starts any that their old
// witnesses call for.
pub fn Leads.hand_down(edit self, split: Split, view: View, witnesses: Witnesses) -> List<Doubt> {
  inherited = @of_cell.swap_remove(split.cell) else []
  var doubts = List<Doubt>()
  for side in Side.all {
    half = split.half(side, view.cells)
    for held in inherited { @offer(held.lead, half, view) }
    witnesses.recall(half, stakes.thin_age(view.cells[half]), view, (values, depth) => {
      @hear(values, depth, half, view)
    })

    if @doubt(half, view) is some(doubt) { doubts.push(doubt) }
  }

  doubts
}
