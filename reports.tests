import ./meshes { Cell }
import ./rules/readings { Reading }

fn domain() -> Domain {
  Domain.new([
    Part.box("steel", [(0.0, 1.0)]),
    Part.box("seam", [(1.0, 1.0)]),
    Part.box("wood", [(1.0, 2.0)]),
    Part.box("steel", [(2.0, 3.0)]),
  ])
}

// Each pair is a cell's solid and its value. Its error is a quarter of the value.
fn report_with(cells: [(Size, F64)]) -> Report {
  var mesh = Mesh.new(1)
  for (solid, value) in cells {
    reading = Reading { value, error: value / 4.0, magnitude: value, direction: none }
    mesh.add(Cell { solid, shape: :box([]), volume: 1.0, depth: 0, readings: [reading] })
  }

  report_of(domain(), mesh, 0)
}

test "cells add up by part, by label and overall" {
  report = report_with([(0, 4.0), (1, 8.0), (2, 16.0), (0, 32.0)])
  expect report.totals == [Estimate { value: 60.0, error: 15.0 }]
  expect report.parts.map(part => part.totals[0].value) == [36.0, 0.0, 8.0, 16.0]
  expect report.parts.map(part => part.cell_count) == [2, 0, 1, 1]
  expect report.labeled("steel") == [Estimate { value: 52.0, error: 13.0 }]
  expect report.labeled("seam") == [Estimate { value: 0.0, error: 0.0 }]
  expect report.labeled("glass") is none
  expect report.labeled("stee") is none and report.labeled("steels") is none
  expect report.flat_labels() == ["seam"]
}

test "a part that hasn't been sampled has an infinite error, and isn't flat" {
  report = report_with([(0, 4.0), (1, 8.0)])
  unknown = F64.infinity()
  expect report.totals == [Estimate { value: 12.0, error: unknown }]
  expect report.parts.map(part => part.totals[0].error) == [1.0, 0.0, 2.0, unknown]
  expect report.labeled("steel") == [Estimate { value: 4.0, error: unknown }]
  expect report.flat_labels() == ["seam"]
}
