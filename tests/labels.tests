// Labels that have tolerances of their own.
import cubature { Estimate, Part, integrate }
import ./fixtures { phi, relative }

fn normal(point: [F64], edit out: [F64]) {
  out[0] = 1.0
  for x in point { out[0] *= phi(x) }
}

fn bulk_and_tail() -> List<Part> {
  [Part.box("bulk", [(-8.0, 5.0), (-8.0, 8.0)]), Part.box("tail", [(5.0, 12.0), (-8.0, 8.0)])]
}

fn decay(point: [F64], edit out: [F64]) {
  out[0] = (-point[0] - point[1]).exp()
  out[1] = point[0] * out[0]
}

fn plate_tip_and_edge() -> List<Part> {
  [
    Part.box("plate", [(0.0, 1.0), (0.0, 1.0)]),
    Part.simplex("tip", [[20.0, 0.0], [30.0, 0.0], [20.0, 10.0]]),
    Part.box("edge", [(0.0, 1.0), (2.0, 2.0)]),
  ]
}

test "a run with no tolerance for a label gets exactly what it did before labels could have them" {
  report = integrate(bulk_and_tail(), [relative(1e-4)], normal)
  expect (report.splits, report.evaluations) == (60, 4026)
  expect report.totals == [Estimate { value: 1.0000003976573277, error: 9.442444465688182e-5 }]
  expect report.labeled("tail")
    == [Estimate { value: 1.1035873020417416e-6, error: 1.6086062938614336e-6 }]
}

test "so does one whose outputs take turns" {
  report = integrate(plate_tip_and_edge(), List.filled(2, relative(1e-11)), decay)
  expect (report.parts.map(part => part.cell_count), report.evaluations) == ([253, 8, 0], 17370)
  expect report.totals == [
    Estimate { value: 0.39957640295385227, error: 1.0303381134661134e-12 },
    Estimate { value: 0.16703228621682925, error: 1.6630171010220263e-12 },
  ]
}
