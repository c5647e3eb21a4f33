// The final cells cover the parts, and the report is their sum.
import cubature { Cell, Integration, Problem, Shape }
import math
import random { Rng }
import ./fixtures { relative }
import ./scenes

fn refined(seed: u32) -> Integration {
  parts = scenes.parts_from(seed)
  var run = Integration.new(parts, scenes.outputs)
  _ = run.refine(List.filled(scenes.outputs, relative(1e-9)), (point, edit out) => {
    expect parts[(point[0] / 10.0).to_int() else -1].label == "solid"
    scenes.field(point, edit out)
  }, 8000) catch Problem.out_of_evaluations(_) {}

  run
}

// This expands by minors, unlike the package.
fn determinant(rows: [List<F64>]) -> F64 {
  if rows.is_empty() { return 1.0 }

  var total = 0.0
  for at, x in rows[0] {
    minor = rows[1..].map(row => row[..at] + row[at + 1..])
    total += (-1.0).powi(at) * x * determinant(minor)
  }

  total
}

fn signed_size(vertices: [List<F64>]) -> F64 { determinant(vertices.map(vertex => vertex + [1.0])) }

fn volume_of(shape: Shape) -> F64 {
  match shape {
    :box(sides) => {
      var volume = 1.0
      for side in sides { volume *= side.high - side.low }
      volume
    }
    :simplex(vertices) => signed_size(vertices).abs() / [1.0, 1.0, 2.0, 6.0][vertices.size - 1]
  }
}

fn contains(shape: Shape, point: [F64]) -> Bool {
  match shape {
    :box(sides) => for axis, side in sides {
      if not (side.low <= point[axis] <= side.high) { return false }
    }
    :simplex(vertices) => for at in 0..vertices.size {
      var moved = copy vertices
      moved[at] = copy point
      if signed_size(moved) / signed_size(vertices) < 0.0 { return false }
    }
  }

  true
}

fn point_in(shape: Shape, edit rng: Rng) -> List<F64> {
  match shape {
    :box(sides) => sides.map(side => side.low + rng.float() * (side.high - side.low))
    :simplex(vertices) => {
      weights = vertices.map(_ => rng.float())
      List.filled_by(vertices.size - 1, axis => {
        math.dot(weights, vertices.map(vertex => vertex[axis])) / weights.sum()
      })
    }
  }
}

test "each point of a part is in exactly one cell, which is that part's" (seed: u32) {
  cells = refined(seed).cells()
  var rng = random.stream(seed, 1)
  for index, part in scenes.parts_from(seed) {
    if part.label == "flat" { continue }
    for _ in 0..5 {
      point = point_in(part.shape, edit rng)
      expect cells.filter(cell => contains(cell.shape, point)).map(cell => cell.part) == [index]
    }
  }
}

test "a part's cells have its volume, and a flat part has none" (seed: u32) {
  run = refined(seed)
  (cells, report) = (run.cells(), run.report())
  for cell in cells { expect cell.volume.is_near(volume_of(cell.shape), 1e-12) }
  for index, part in scenes.parts_from(seed) {
    own = cells.filter(cell => cell.part == index)
    expect report.parts[index].cell_count == own.size
    expect report.parts[index].is_flat == (part.label == "flat")
    expect own.is_empty() == (part.label == "flat")
    expect own.sum(cell => cell.volume).is_near(volume_of(part.shape), 1e-12)
  }
}

fn sums_of(cells: [Cell], output: Int) -> (F64, F64) {
  estimates = cells.map(cell => cell.estimates[output])
  (math.exact_sum(estimates.map(it => it.value)), math.exact_sum(estimates.map(it => it.error)))
}

test "totals are the exact sums over the final cells" (seed: u32) {
  run = refined(seed)
  (cells, report) = (run.cells(), run.report())
  for output, total in report.totals {
    expect (total.value, total.error) == sums_of(cells, output)
    for index, part in report.parts {
      own = cells.filter(cell => cell.part == index)
      expect (part.totals[output].value, part.totals[output].error) == sums_of(own, output)

      alike = cells.filter(cell => report.parts[cell.part].label == part.label)
      (value, error) = sums_of(alike, output)
      labeled = (report.labeled(part.label) else panic("a part has that label"))[output]
      expect labeled.value.is_near(value, 1e-14 * value)
        and labeled.error.is_near(error, 1e-14 * error)
    }
  }
}
