// The cells that the parts have been split into so far, and the choice of which to split next.
//
// Nothing here sees a tolerance or a budget. That's why a run that's stopped and resumed makes the
// same splits as one that isn't, so keep them out.
import ./geometry/charts { Chart }
import ./geometry/cuts { Direction, Side }
import ./geometry/shapes { Shape }
import ./rotas { Rota }
import ./rules/readings { Reading }
import ./scopes { Scope, times_in }

// `solid` is a position among the domain's solids, and `depth` counts the cuts that made the cell.
// `volume` is as that solid's chart draws it. `label` is a position among the mesh's labels.
pub data Cell {
  solid: Size,
  shape: Shape,
  volume: F64,
  depth: Size,
  readings: List<Reading>,
  label: Size? = none,
}

// A cell, by its position, and how to cut it. `for_label` is none on the overall totals' turn.
pub data Split { cell: Size, direction: Direction, for_label: Size? = none }

// Returns the position of a half, right after the split.
pub fn Split.half(self, side: Side, cells: [Cell]) -> Size {
  if side is :lower { @cell } else { cells.size - 1 }
}

// What's known from outside a cell says that its errors are at least these. `units` has the length
// along each axis that counts as 1, for choosing a cut.
pub data Doubt { cell: Size, errors: List<F64>, units: List<F64> }

// `labels` has a scope for each label that has tolerances of its own.
pub type Mesh {
  pub readonly cells: List<Cell>,
  pub readonly splits: Size,
  pub readonly overall: Scope,
  pub readonly labels: List<Scope>,
  rota: Rota,
}
  claim every cell in @cells { cell.readings.size == @overall.standings.size }
  claim every scope in @labels { scope.standings.size == @overall.standings.size }
  // The totals have each cell's readings once and no others, and the standings are up to date.
  claim is_tracking(@overall, @cells) and @overall.is_up_to_date()
  // The same goes for each label, and the cells that have it.
  claim are_tracking(@labels, @cells) and every scope in @labels { scope.is_up_to_date() }

pub fn Mesh.new(outputs: Size, labels: Size = 0) -> Mesh {
  Mesh {
    cells: [],
    splits: 0,
    overall: Scope.new(outputs),
    labels: List.filled_by(labels, _ => Scope.new(outputs)),
    rota: Rota.new(labels),
  }
}

pub fn Mesh.outputs(self) -> Size { @overall.standings.size }

// Returns how many cells were added. Each split has made one more.
pub fn Mesh.added(self) -> Int { @cells.size - @splits }

pub fn Mesh.add(edit self, take cell: Cell) {
  require cell.readings.size == @outputs()

  claim identical(@cells, old @cells + [old cell])
  claim @splits == old @splits and @outputs() == (old self).outputs()
  claim @labels.size == old @labels.size

  label = cell.label
  @overall.enter(cell, @cells.size)
  if label is some(own) { @labels[own].enter(cell, @cells.size) }
  @cells.push(cell)
  @overall.catch_up(@cells)
  catch_up(edit @labels, edit @rota, label, @cells)
}

// Replaces a cell with its two halves, on the turn of a label or else of the overall totals.
pub fn Mesh.split(
  edit self,
  at: Size,
  take lower: Cell,
  take upper: Cell,
  for_label: Size? = none,
) {
  require at < @cells.size
  require lower.label == @cells[at].label, upper.label == @cells[at].label
  require lower.readings.size == @outputs(), upper.readings.size == @outputs()

  claim identical(@cells, (old @cells).with_item_at(at, old lower) + [old upper])
  claim @splits == old @splits + 1 and @outputs() == (old self).outputs()
  claim @labels.size == old @labels.size

  label = @cells[at].label
  if for_label is some(own) { @labels[own].count_turn() } else { @overall.count_turn() }
  @rota.charge(for_label, readings.cost(@cells[at].shape))

  @overall.split(@cells, at, lower, upper)
  if label is some(own) { @labels[own].split(@cells, at, lower, upper) }
  @cells[at] = lower
  @cells.push(upper)
  @splits += 1
  @overall.catch_up(@cells)
  catch_up(edit @labels, edit @rota, label, @cells)
}

// Raises cells' errors to what the doubts say, so that the totals and the next split allow for
// them. The cells are in one part, which has this chart.
pub fn Mesh.doubt(edit self, doubts: [Doubt], chart: Chart = charts.plain) {
  claim are_doubted(old @cells, @cells)
  claim every doubt in doubts {
    doubt.cell < @cells.size and is_heeded(doubt, @cells[doubt.cell])
  }

  claim @splits == old @splits and @outputs() == (old self).outputs()
  claim @labels.size == old @labels.size

  for done, doubt in doubts {
    // The ledgers keep up with each doubt, and the overall standings only catch up at the end.
    invariant is_tracking(@overall, @cells) and are_tracking(@labels, @cells)
    invariant every earlier in doubts[..done] {
      earlier.cell < @cells.size and is_heeded(earlier, @cells[earlier.cell])
    }

    raise(edit @overall, edit @labels, edit @cells[doubt.cell], doubt, chart)
    catch_up(edit @labels, edit @rota, @cells[doubt.cell].label, @cells)
  }

  if not doubts.is_empty() { @overall.catch_up(@cells) }
}

fn raise(edit overall: Scope, edit labels: [Scope], edit cell: Cell, doubt: Doubt, chart: Chart) {
  require cell.readings.size == overall.standings.size

  claim is_doubted(old cell, cell) and is_heeded(doubt, cell)
  claim every k in 0..cell.readings.size {
    every reading: Reading {
      overall.times_held(k, reading) - times_in(cell, k, reading)
        == (old overall).times_held(k, reading) - times_in(old cell, k, reading)
    }
  }

  claim every label, scope in labels {
    cell.label == label or identical(scope, (old labels)[label])
  }

  claim every label, scope in labels {
    every k in 0..scope.standings.size {
      every reading: Reading {
        scope.times_held(k, reading) - times_under(label, cell, k, reading)
          == (old labels)[label].times_held(k, reading) - times_under(label, old cell, k, reading)
      }
    }
  }

  for k in 0..cell.readings.size {
    was = cell.readings[k]
    if not (doubt.errors[k] > was.error) { continue }

    direction =
      readings.closer_direction(cell.shape, cell.volume, doubt.units, was.direction, chart)
    cell.readings[k] = Reading { ..was, error: doubt.errors[k], direction }
    overall.raise(k, was, cell, doubt.cell)
    if cell.label is some(own) { labels[own].raise(k, was, cell, doubt.cell) }
  }
}

fn catch_up(edit labels: [Scope], edit rota: Rota, label: Size?, cells: [Cell]) {
  own = label else return
  labels[own].catch_up(cells)
  rota.post(own, labels[own].turns, labels[own].worst_relative_error())
}

// Returns none if no output can improve, overall or for any label.
pub fn Mesh.next_split(self) -> Split? {
  if @rota.is_overall_due() and @overall.next_split(@cells) is some(split) { return split }

  label = @rota.next_label() else return @overall.next_split(@cells)
  split = @labels[label].next_split(@cells) else panic("a label in the rota can improve")
  Split { ..split, for_label: label }
}

spec fn is_tracking(scope: Scope, cells: [Cell]) -> Bool {
  every k in 0..scope.standings.size {
    every reading: Reading {
      scope.times_held(k, reading) == cells.sum(cell => times_in(cell, k, reading))
    }
  }
}

spec fn are_tracking(labels: [Scope], cells: [Cell]) -> Bool {
  every label, scope in labels {
    every k in 0..scope.standings.size {
      every reading: Reading {
        scope.times_held(k, reading) == cells.sum(cell => times_under(label, cell, k, reading))
      }
    }
  }
}

spec fn times_under(label: Int, cell: Cell, output: Int, reading: Reading) -> Int {
  if cell.label is some(own) and own == label { times_in(cell, output, reading) } else { 0 }
}

// The cells are the same ones, with the same values, and no error has fallen.
spec fn are_doubted(before: [Cell], after: [Cell]) -> Bool {
  after.size == before.size and every at, cell in before { is_doubted(cell, after[at]) }
}

spec fn is_doubted(before: Cell, after: Cell) -> Bool {
  identical(after, Cell { ..before, readings: after.readings })
    and after.readings.size == before.readings.size
    and every k, was in before.readings {
      now = after.readings[k]
      identical(now.value, was.value) and (identical(now, was) or now.error > was.error)
    }
}

// For every output, the cell's error is no lower than the doubt's.
spec fn is_heeded(doubt: Doubt, cell: Cell) -> Bool {
  every k, reading in cell.readings {
    k < doubt.errors.size and not (doubt.errors[k] > reading.error)
  }
}
