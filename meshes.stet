// The cells that the parts have been split into so far, and the choice of which to split next.
//
// Nothing here sees a tolerance or a budget. That's why a run that's stopped and resumed makes the
// same splits as one that isn't, so keep them out.
import ./geometry/charts { Chart }
import ./geometry/cuts { Direction }
import ./geometry/places { Side }
import ./geometry/shapes { Shape }
import ./rules/readings { Reading }
import ./scopes { Scope, times_in }

// `solid` is a position among the domain's solids, and `depth` counts the cuts that made the cell.
// `volume` is as that solid's chart draws it.
pub data Cell { solid: Size, shape: Shape, volume: F64, depth: Size, readings: List<Reading> }

// A cell, by its position, and how to cut it.
pub data Split { cell: Size, direction: Direction }

// Returns the position of a half, right after the split.
pub fn Split.half(self, side: Side, cells: [Cell]) -> Size {
  if side is :lower { @cell } else { cells.size - 1 }
}

// What's known from outside a cell says that its errors are at least these. `units` has the length
// along each axis that counts as 1, for choosing a cut.
pub data Doubt { cell: Size, errors: List<F64>, units: List<F64> }

pub type Mesh {
  pub readonly cells: List<Cell>,
  pub readonly splits: Size,
  pub readonly overall: Scope,
}
  claim every cell in @cells { cell.readings.size == @overall.standings.size }
  // The totals have each cell's readings once and no others, and the standings are up to date.
  claim is_tracking(@overall, @cells) and @overall.is_up_to_date()

pub fn Mesh.new(outputs: Size) -> Mesh {
  Mesh { cells: [], splits: 0, overall: Scope.new(outputs) }
}

pub fn Mesh.outputs(self) -> Size { @overall.standings.size }

// Returns how many cells were added. Each split has made one more.
pub fn Mesh.added(self) -> Int { @cells.size - @splits }

pub fn Mesh.add(edit self, take cell: Cell) {
  require cell.readings.size == @outputs()

  claim identical(@cells, old @cells + [old cell])
  claim @splits == old @splits and @outputs() == (old self).outputs()

  @overall.enter(cell, @cells.size)
  @cells.push(cell)
  @overall.catch_up(@cells)
}

// Replaces a cell with its two halves.
pub fn Mesh.split(edit self, at: Size, take lower: Cell, take upper: Cell) {
  require at < @cells.size
  require lower.readings.size == @outputs(), upper.readings.size == @outputs()

  claim identical(@cells, (old @cells).with_item_at(at, old lower) + [old upper])
  claim @splits == old @splits + 1 and @outputs() == (old self).outputs()

  @overall.leave(@cells[at])
  @overall.enter(lower, at)
  @overall.enter(upper, @cells.size)
  @cells[at] = lower
  @cells.push(upper)
  @splits += 1
  @overall.count_turn()
  @overall.catch_up(@cells)
}

// Raises cells' errors to what the doubts say, so that the totals and the next split allow for
// them. The cells are in one part, which has this chart.
pub fn Mesh.doubt(edit self, doubts: [Doubt], chart: Chart = charts.plain) {
  claim are_doubted(old @cells, @cells)
  claim every doubt in doubts {
    doubt.cell < @cells.size and is_heeded(doubt, @cells[doubt.cell])
  }

  claim @splits == old @splits and @outputs() == (old self).outputs()

  for done, doubt in doubts {
    // The ledgers keep up with each doubt, and the standings only catch up at the end.
    invariant is_tracking(@overall, @cells)
    invariant every earlier in doubts[..done] {
      earlier.cell < @cells.size and is_heeded(earlier, @cells[earlier.cell])
    }

    raise(edit @overall, edit @cells[doubt.cell], doubt, chart)
  }

  if not doubts.is_empty() { @overall.catch_up(@cells) }
}

fn raise(edit scope: Scope, edit cell: Cell, doubt: Doubt, chart: Chart) {
  require cell.readings.size == scope.standings.size

  claim is_doubted(old cell, cell) and is_heeded(doubt, cell)
  claim every k in 0..cell.readings.size {
    every reading: Reading {
      scope.times_held(k, reading) - times_in(cell, k, reading)
        == (old scope).times_held(k, reading) - times_in(old cell, k, reading)
    }
  }

  for k in 0..cell.readings.size {
    was = cell.readings[k]
    if not (doubt.errors[k] > was.error) { continue }

    cut = readings.closer_cut(cell.shape, cell.volume, doubt.units, was.cut, chart)
    cell.readings[k] = Reading { ..was, error: doubt.errors[k], cut }
    scope.raise(k, was, cell, doubt.cell)
  }
}

// Returns none if no output can improve.
pub fn Mesh.next_split(self) -> Split? { @overall.next_split(@cells) }

spec fn is_tracking(scope: Scope, cells: [Cell]) -> Bool {
  every k in 0..scope.standings.size {
    every reading: Reading {
      scope.times_held(k, reading) == cells.sum(cell => times_in(cell, k, reading))
    }
  }
}

// The cells are the same ones, with the same values, and no error has fallen.
spec fn are_doubted(before: [Cell], after: [Cell]) -> Bool {
  after.size == before.size and every at, cell in before { is_doubted(cell, after[at]) }
}

spec fn is_doubted(before: Cell, after: Cell) -> Bool {
  identical(after, Cell { ..before, readings: after.readings })
    and after.readings.size == before.readings.size
    and every k, was in before.readings {
      now = after.readings[k]
      identical(now.value, was.value) and (identical(now, was) or now.error > was.error)
    }
}

// For every output, the cell's error is no lower than the doubt's.
spec fn is_heeded(doubt: Doubt, cell: Cell) -> Bool {
  every k, reading in cell.readings {
    k < doubt.errors.size and not (doubt.errors[k] > reading.error)
  }
}
