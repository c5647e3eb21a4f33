// Some runs' exact answers and calls, so that any change to them is noticed.
import cubature { Estimate, integrate }
import ./fixtures { relative, unit_box }
import ./labels { bulk_and_tail, decay, density, plate_tip_and_edge }

test "a finite box's answer and calls are pinned, so that a change to them is noticed" {
  report =
    integrate([unit_box(2)], [relative(1e-10)], (p, edit out) => { out[0] = (p[0] * p[1]).exp() })

  expect report.totals == [Estimate { value: 1.3179021514544627, error: 1.3060376970514443e-10 }]
  expect (report.splits, report.evaluations) == (92, 6845)
}

test "a run with no tolerance for a label is pinned, so that a change to it is noticed" {
  report = integrate(bulk_and_tail(), [relative(1e-4)], density)
  expect (report.splits, report.evaluations) == (60, 4514)
  expect report.totals == [Estimate { value: 1.0000003976573277, error: 9.442444465688182e-5 }]
  expect report.labeled("tail")
    == [Estimate { value: 1.1035873020417416e-6, error: 1.6086062938614336e-6 }]
}

test "a run whose outputs take turns is pinned, so that a change to it is noticed" {
  report = integrate(plate_tip_and_edge(), List.filled(2, relative(1e-11)), decay)
  expect (report.parts.map(part => part.cell_count), report.evaluations) == ([253, 8, 0], 19390)
  expect report.totals == [
    Estimate { value: 0.39957640295385227, error: 1.0303381134661134e-12 },
    Estimate { value: 0.16703228621682925, error: 1.6630171010220263e-12 },
  ]
}
