import ./geometry/places
import ./ledgers { Estimate }

// Output k's cut is across axis k, so a split shows whose turn it was. An error of 0 has no cut.
fn cell(depth: Size, errors: [F64]) -> Cell {
  readings = List.filled_by(errors.size, k => {
    direction: Direction? = if errors[k] > 0.0 { :axis(k) } else { none }
    Reading { value: 1.0, error: errors[k], magnitude: 1.0, direction }
  })

  Cell { solid: 0, shape: :box([]), volume: 1.0, depth, readings }
}

test "the cell with the largest error is next, and a tie goes to the earlier one" {
  var mesh = Mesh.new(1)
  expect mesh.next_split() is none
  for error in [1.0, 4.0, 4.0] { mesh.add(cell(0, [error])) }
  expect mesh.next_split()?.cell == 1

  mesh.split(1, cell(1, [0.5]), cell(1, [2.0]))
  expect mesh.overall.standings[0].estimate == Estimate { value: 4.0, error: 7.5 }
  expect mesh.next_split()?.cell == 2

  mesh.split(2, cell(1, [0.0]), cell(1, [0.0]))
  expect mesh.next_split()?.cell == 3
}

test "a cell that one output split is no longer another's candidate" {
  var mesh = Mesh.new(2)
  mesh.add(cell(0, [9.0, 1.0]))
  mesh.add(cell(0, [2.0, 0.0]))
  mesh.split(0, cell(1, [1.0, 0.0]), cell(1, [0.0, 0.0]))
  expect mesh.next_split() == Split { cell: 1, direction: :axis(0) }
}

test "a doubt raises only the errors that are below it, and makes their cell a candidate" {
  var mesh = Mesh.new(2)
  mesh.add(cell(0, [2.0, 0.0]))
  mesh.add(Cell { ..cell(0, [0.0, 1.0]), shape: places.uneven_box })
  mesh.doubt([Doubt { cell: 1, errors: [3.0, 0.5], units: [1.0, 0.1] }])
  expect mesh.overall.standings.map(standing => standing.estimate.error) == [5.0, 1.0]
  expect mesh.cells[1].readings.map(reading => reading.error) == [3.0, 1.0]
  expect mesh.next_split() == Split { cell: 1, direction: :axis(1) }
}

fn labeled(label: Size, depth: Size, errors: [F64]) -> Cell {
  Cell { ..cell(depth, errors), label }
}

test "a label's totals follow its own cells, as they're added, split and doubted" {
  var mesh = Mesh.new(1, labels: 2)
  mesh.add(cell(0, [64.0]))
  mesh.add(labeled(1, 0, [8.0]))
  mesh.add(Cell { ..labeled(0, 0, [4.0]), shape: places.uneven_box })
  mesh.split(1, labeled(1, 1, [1.0]), labeled(1, 1, [2.0]))
  mesh.doubt([Doubt { cell: 2, errors: [16.0], units: [1.0, 1.0] }])
  expect mesh.overall.standings[0].estimate == Estimate { value: 4.0, error: 83.0 }
  expect mesh.labels.map(scope => scope.standings[0].estimate)
    == [Estimate { value: 1.0, error: 16.0 }, Estimate { value: 2.0, error: 3.0 }]
}

// If they shared a count of turns, each would only ever choose for the same outputs.
test "the overall totals and a label alternate, and each goes round its own outputs" {
  var mesh = Mesh.new(2, labels: 1)
  mesh.add(cell(0, [8.0, 4.0]))
  mesh.add(labeled(0, 0, [2.0, 1.0]))
  chosen = List.filled_by(8, _ => {
    split = mesh.next_split() else panic("no error falls")
    lower = Cell { ..mesh.cells[split.cell], depth: mesh.splits + 1 }
    mesh.split(
      split.cell,
      lower,
      Cell { ..cell(1, [0.0, 0.0]), label: lower.label },
      split.for_label,
    )
    split
  })

  for turn, split in chosen {
    expect (split.cell, split.for_label) == if turn % 2 == 0 { (0, none) } else { (1, 0) }
    expect split.direction == :axis(Int(turn >= 6))
  }
}

test "a label has every turn once the overall totals can't improve" {
  var mesh = Mesh.new(1, labels: 1)
  stuck = Reading { value: 1.0, error: 9.0, magnitude: 1.0, direction: none }
  mesh.add(Cell { ..cell(0, []), readings: [stuck] })
  mesh.add(labeled(0, 0, [1.0]))
  expect mesh.next_split() == Split { cell: 1, direction: :axis(0), for_label: 0 }
  mesh.split(1, labeled(0, 1, [0.0]), labeled(0, 1, [0.0]), for_label: 0)
  expect mesh.next_split() is none
}
