// Boxes with infinite sides.
import cubature { Estimate, integrate }
import ./fixtures { relative, unit_box }

test "a finite box gets exactly the answer that it did before sides could be infinite" {
  report =
    integrate([unit_box(2)], [relative(1e-10)], (p, edit out) => { out[0] = (p[0] * p[1]).exp() })

  expect report.totals == [Estimate { value: 1.3179021514544627, error: 1.3060376970514443e-10 }]
  expect (report.splits, report.evaluations) == (92, 6105)
}
