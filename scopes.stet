// The running totals over some of a mesh's cells, and which of those each output would split next.
//
// Nothing here sees a tolerance or a budget, for the reason that meshes.stet gives.
import ./ledgers { Estimate, Ledger, Standing }
import ./meshes { Cell, Split }
import ./rules/readings { Reading }

// When a cell is split, its candidates stay in the queues, and the depth shows that they're stale.
// A doubt adds a candidate that comes before the cell's earlier ones.
type Candidate { error: F64, cell: Size, depth: Size }

// A queue has the cells that a cut could improve for its output.
type Output { ledger: Ledger, queue: Heap<Candidate> }

// `turns` counts the splits that were chosen here. Once cells have come, gone or been doubted, it
// takes `catch_up` to renew the standings, and to see that no queue starts with a stale candidate.
pub type Scope {
  pub readonly standings: List<Standing>,
  pub readonly turns: Size,
  outputs: List<Output>,
}
  claim @standings.size == @outputs.size

// Counts how often a reading is in an output's totals.
pub spec fn Scope.times_held(self, output: Int, reading: Reading) -> Int {
  if @outputs.get(output) is some(own) { own.ledger.times_held(reading) } else { 0 }
}

pub spec fn Scope.is_up_to_date(self) -> Bool {
  every k, output in @outputs { identical(@standings[k], output.ledger.standing()) }
}

pub spec fn times_in(cell: Cell, output: Int, reading: Reading) -> Int {
  Int(cell.readings.get(output) is some(own) and identical(own, reading))
}

// The cell's readings have been added to the totals this many times, and nothing else has.
spec fn has_gained(before: Scope, after: Scope, cell: Cell, times: Int) -> Bool {
  after.standings.size == before.standings.size and every k in 0..after.standings.size {
    every reading: Reading {
      after.times_held(k, reading)
        == before.times_held(k, reading) + times * times_in(cell, k, reading)
    }
  }
}

pub fn Scope.new(outputs: Size) -> Scope {
  Scope {
    standings: List.filled(outputs, Standing {}),
    turns: 0,
    outputs: List.filled_by(outputs, _ => Output { ledger: Ledger.new(), queue: Heap() }),
  }
}

// `at` is the cell's position in the mesh.
pub fn Scope.enter(edit self, cell: Cell, at: Size) {
  claim has_gained(old self, self, cell, 1)

  for k, edit output in @outputs { output.enter(cell.readings[k], at, cell.depth) }
}

fn Scope.leave(edit self, cell: Cell) {
  claim has_gained(old self, self, cell, -1)

  for k, edit output in @outputs { output.ledger.remove(cell.readings[k]) }
}

// Enters two halves in place of the cell at a position, before the mesh has changed.
pub fn Scope.split(edit self, cells: [Cell], at: Size, lower: Cell, upper: Cell) {
  @leave(cells[at])
  @enter(lower, at)
  @enter(upper, cells.size)
}

// Enters a cell's reading for one output in place of the one that it had, whose error was lower.
pub fn Scope.raise(edit self, output: Size, was: Reading, cell: Cell, at: Size) {
  @outputs[output].ledger.remove(was)
  @outputs[output].enter(cell.readings[output], at, cell.depth)
}

fn Output.enter(edit self, reading: Reading, cell: Size, depth: Size) {
  @ledger.add(reading)
  if reading.direction is not none {
    @queue.push(Candidate { error: reading.error, cell, depth }, is_before)
  }
}

fn is_before(a: Candidate, b: Candidate) -> Bool {
  a.error > b.error or (a.error == b.error and a.cell < b.cell)
}

pub fn Scope.catch_up(edit self, cells: [Cell]) {
  claim @is_up_to_date() and @outputs.size == old @outputs.size
  claim every k, output in @outputs { identical(output.ledger, (old @outputs)[k].ledger) }

  for k, edit output in @outputs {
    @standings[k] = output.ledger.standing()
    while output.queue.peek() is some(first) and first.depth != cells[first.cell].depth {
      decreases output.queue.size

      output.queue.pop(is_before)
    }
  }
}

pub fn Scope.totals(self) -> List<Estimate> { @standings.map(standing => standing.estimate) }

pub fn Scope.count_turn(edit self) { @turns += 1 }

// Returns the worst among the outputs that can improve, or none if none can.
pub fn Scope.worst_relative_error(self) -> F64? {
  @standings
    .filter(standing => standing.can_improve())
    .map(standing => standing.relative_error())
    .max()
}

// Returns the cell that's least certain for the output whose turn it is, and that output's roughest
// direction there. Returns none if no output can improve.
pub fn Scope.next_split(self, cells: [Cell]) -> Split? {
  output = try output_in_turn(@standings, @turns)
  first = @outputs[output].queue.peek() else panic("an output that can improve has a candidate")
  direction = cells[first.cell].readings[output].direction else panic("a candidate has a cut")
  Split { cell: first.cell, direction }
}

// Every other turn goes to the output with the worst relative error, so that many easy outputs
// can't slow a hard one much. The rest go round, so that a hard output with a loose tolerance can't
// starve an easy one with a tight tolerance.
fn output_in_turn(standings: [Standing], turn: Size) -> Size? {
  var open = List<Size>()
  for output, standing in standings {
    if standing.can_improve() { open.push(output) }
  }

  if open.is_empty() { return none }
  if turn % 2 == 1 { return open[turn / 2 % open.size] }
  open.max_by(output => standings[output].relative_error())
}
