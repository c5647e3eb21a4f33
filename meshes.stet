// The cells that the parts have been split into so far, and the choice of which to split next.
//
// Nothing here sees a tolerance or a budget. That's why a run that's stopped and resumed makes the
// same splits as one that isn't, so keep them out.
import ./geometry/charts { Chart }
import ./geometry/cuts { Direction }
import ./geometry/places { Side }
import ./geometry/shapes { Shape }
import ./ledgers { Ledger, Standing }
import ./rules/readings { Reading }

// `solid` is a position among the domain's solids, and `depth` counts the cuts that made the cell.
// `volume` is as that solid's chart draws it.
pub data Cell { solid: Size, shape: Shape, volume: F64, depth: Size, readings: List<Reading> }

// A cell, by its position, and how to cut it.
pub data Split { cell: Size, direction: Direction }

// Returns the position of a half, right after the split.
pub fn Split.half(self, side: Side, cells: [Cell]) -> Size {
  if side is :lower { @cell } else { cells.size - 1 }
}

// What's known from outside a cell says that its errors are at least these. `units` has the length
// along each axis that counts as 1, for choosing a cut.
pub data Doubt { cell: Size, errors: List<F64>, units: List<F64> }

// When a cell is split, its candidates stay in the queues, and the depth shows that they're stale.
// A doubt adds a candidate that comes before the cell's earlier ones.
type Candidate { error: F64, cell: Size, depth: Size }

// A queue has the cells that a cut could improve for its output, and never starts with a stale one.
type Output { ledger: Ledger, queue: Heap<Candidate> }

pub type Mesh {
  pub readonly cells: List<Cell>,
  pub readonly splits: Size,
  pub readonly standings: List<Standing>,
  outputs: List<Output>,
}
  claim @standings.size == @outputs.size
  claim every cell in @cells { cell.readings.size == @outputs.size }
  // A ledger has each cell's reading once and no others, and its standing is up to date.
  claim are_tracking(@outputs, @cells)
  claim every k, output in @outputs { identical(@standings[k], output.ledger.standing()) }

pub fn Mesh.new(outputs: Size) -> Mesh {
  Mesh {
    cells: [],
    splits: 0,
    standings: List.filled(outputs, Standing {}),
    outputs: List.filled_by(outputs, _ => Output { ledger: Ledger.new(), queue: Heap() }),
  }
}

// Returns how many cells were added. Each split has made one more.
pub fn Mesh.added(self) -> Int { @cells.size - @splits }

pub fn Mesh.add(edit self, take cell: Cell) {
  require cell.readings.size == @standings.size

  claim identical(@cells, old @cells + [old cell])
  claim @splits == old @splits and @standings.size == old @standings.size

  enter(edit @outputs, cell, @cells.size)
  @cells.push(cell)
  catch_up(edit @outputs, edit @standings, @cells)
}

// Replaces a cell with its two halves.
pub fn Mesh.split(edit self, at: Size, take lower: Cell, take upper: Cell) {
  require at < @cells.size
  require lower.readings.size == @standings.size, upper.readings.size == @standings.size

  claim identical(@cells, (old @cells).with_item_at(at, old lower) + [old upper])
  claim @splits == old @splits + 1 and @standings.size == old @standings.size

  leave(edit @outputs, @cells[at])
  enter(edit @outputs, lower, at)
  enter(edit @outputs, upper, @cells.size)
  @cells[at] = lower
  @cells.push(upper)
  @splits += 1
  catch_up(edit @outputs, edit @standings, @cells)
}

// Raises cells' errors to what the doubts say, so that the totals and the next split allow for
// them. The cells are in one part, which has this chart.
pub fn Mesh.doubt(edit self, doubts: [Doubt], chart: Chart = charts.plain) {
  claim are_doubted(old @cells, @cells)
  claim every doubt in doubts {
    doubt.cell < @cells.size and is_heeded(doubt, @cells[doubt.cell])
  }

  claim @splits == old @splits and @standings.size == old @standings.size

  for done, doubt in doubts {
    // The ledgers keep up with each doubt, and the standings only catch up at the end.
    invariant are_tracking(@outputs, @cells)
    invariant every earlier in doubts[..done] {
      earlier.cell < @cells.size and is_heeded(earlier, @cells[earlier.cell])
    }

    raise(edit @outputs, edit @cells[doubt.cell], doubt, chart)
  }

  if not doubts.is_empty() { catch_up(edit @outputs, edit @standings, @cells) }
}

fn raise(edit outputs: [Output], edit cell: Cell, doubt: Doubt, chart: Chart) {
  require cell.readings.size == outputs.size

  claim is_doubted(old cell, cell) and is_heeded(doubt, cell)
  claim every k, output in outputs {
    every reading: Reading {
      output.ledger.times_held(reading) - times_in(cell, k, reading)
        == (old outputs)[k].ledger.times_held(reading) - times_in(old cell, k, reading)
    }
  }

  for k, edit output in outputs {
    edit reading = cell.readings[k]
    if not (doubt.errors[k] > reading.error) { continue }

    output.ledger.remove(reading)
    reading.error = doubt.errors[k]
    reading.cut = readings.closer_cut(cell.shape, cell.volume, doubt.units, reading.cut, chart)
    output.enter(reading, doubt.cell, cell.depth)
  }
}

fn enter(edit outputs: [Output], cell: Cell, at: Size) {
  claim have_gained(old outputs, outputs, cell, 1)

  for k, edit output in outputs { output.enter(cell.readings[k], at, cell.depth) }
}

fn leave(edit outputs: [Output], cell: Cell) {
  claim have_gained(old outputs, outputs, cell, -1)

  for k, edit output in outputs { output.ledger.remove(cell.readings[k]) }
}

fn Output.enter(edit self, reading: Reading, cell: Size, depth: Size) {
  @ledger.add(reading)
  if reading.cut is not none {
    @queue.push(Candidate { error: reading.error, cell, depth }, is_before)
  }
}

fn is_before(a: Candidate, b: Candidate) -> Bool {
  a.error > b.error or (a.error == b.error and a.cell < b.cell)
}

fn catch_up(edit outputs: [Output], edit standings: [Standing], cells: [Cell]) {
  require standings.size == outputs.size

  claim every k, output in outputs {
    identical(output.ledger, (old outputs)[k].ledger)
      and identical(standings[k], output.ledger.standing())
  }

  for k, edit output in outputs {
    standings[k] = output.ledger.standing()
    while output.queue.peek() is some(first) and first.depth != cells[first.cell].depth {
      decreases output.queue.size

      output.queue.pop(is_before)
    }
  }
}

// Returns the cell that's least certain for the output whose turn it is, and that output's roughest
// direction there. Returns none if no output can improve.
pub fn Mesh.next_split(self) -> Split? {
  output = try output_in_turn(@standings, @splits)
  first = @outputs[output].queue.peek() else panic("an output that can improve has a candidate")
  direction = @cells[first.cell].readings[output].cut else panic("a candidate has a cut")
  Split { cell: first.cell, direction }
}

// Every other turn goes to the output with the worst relative error, so that many easy outputs
// can't slow a hard one much. The rest go round, so that a hard output with a loose tolerance can't
// starve an easy one with a tight tolerance.
fn output_in_turn(standings: [Standing], turn: Size) -> Size? {
  var open = List<Size>()
  for output, standing in standings {
    if standing.can_improve() { open.push(output) }
  }

  if open.is_empty() { return none }
  if turn % 2 == 1 { return open[turn / 2 % open.size] }
  open.max_by(output => standings[output].relative_error())
}

spec fn are_tracking(outputs: [Output], cells: [Cell]) -> Bool {
  every k, output in outputs {
    every reading: Reading {
      output.ledger.times_held(reading) == cells.sum(cell => times_in(cell, k, reading))
    }
  }
}

spec fn times_in(cell: Cell, output: Int, reading: Reading) -> Int {
  Int(cell.readings.get(output) is some(own) and identical(own, reading))
}

// The cell's readings have been added to the ledgers this many times, and nothing else has.
spec fn have_gained(before: [Output], after: [Output], cell: Cell, times: Int) -> Bool {
  after.size == before.size and every k, output in after {
    every reading: Reading {
      output.ledger.times_held(reading)
        == before[k].ledger.times_held(reading) + times * times_in(cell, k, reading)
    }
  }
}

// The cells are the same ones, with the same values, and no error has fallen.
spec fn are_doubted(before: [Cell], after: [Cell]) -> Bool {
  after.size == before.size and every at, cell in before { is_doubted(cell, after[at]) }
}

spec fn is_doubted(before: Cell, after: Cell) -> Bool {
  identical(after, Cell { ..before, readings: after.readings })
    and after.readings.size == before.readings.size
    and every k, was in before.readings {
      now = after.readings[k]
      identical(now.value, was.value) and (identical(now, was) or now.error > was.error)
    }
}

// For every output, the cell's error is no lower than the doubt's.
spec fn is_heeded(doubt: Doubt, cell: Cell) -> Bool {
  every k, reading in cell.readings {
    k < doubt.errors.size and not (doubt.errors[k] > reading.error)
  }
}
