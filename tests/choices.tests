// Which cells are split, and what that costs when the outputs want different things.
import cubature { Cell, Integration, Problem, integrate }
import ./fixtures { covers, relative, unit_box }
import ./scenes

// A split can raise its neighbors' errors, and changes nothing else about them.
fn is_same(before: Cell, after: Cell) -> Bool {
  (before.part, before.shape, before.volume) == (after.part, after.shape, after.volume)
    and [0, 1, 2].all(output => {
      (was, now) = (before.estimates[output], after.estimates[output])
      now.value == was.value and now.error >= was.error
    })
}

test "each split replaces a cell that has the largest error for some output" (seed: u32) {
  var run = Integration.new(scenes.parts_from(seed), scenes.outputs)
  tolerances = List.filled(scenes.outputs, relative(1e-9))

  // No split costs as little as 20 calls, so this makes at most one each time.
  for limit in 0..3000 by 20 {
    (before, splits) = (run.cells(), run.report().splits)
    _ = run.refine(tolerances, scenes.field, limit) catch Problem.out_of_evaluations(_) {}
    if run.report().splits == splits { continue }

    after = run.cells()
    gone = before.filter(cell => not after.any(other => is_same(cell, other)))
    expect gone.size == 1 and after.size == before.size + 1
    expect [0, 1, 2].any(output => {
      before.all(cell => cell.estimates[output].error <= gone[0].estimates[output].error)
    })
  }
}

test "a function of one coordinate is only cut across that axis" {
  rough = each(0..3)
  var run = Integration.new([unit_box(3)], 1)
  report = run.refine([relative(1e-10)], (p, edit out) => { out[0] = (20.0 * p[rough]).sin() })
  expect report.splits > 10
  for cell in run.cells() {
    :box(sides) = cell.shape else panic("a box's cells are boxes")
    for axis, side in sides { expect (side.high - side.low < 1.0) == (axis == rough) }
  }
}

fn smooth(point: [F64]) -> F64 { (3.0 * point.sum()).exp() }

fn splits_for_smooth_alone() -> Int {
  integrate([unit_box(2)], [relative(1e-10)], (p, edit out) => { out[0] = smooth(p) }).splits
}

test "a hard output with a loose tolerance doesn't starve an easy one with a tight tolerance" {
  report = integrate([unit_box(2)], [relative(0.1), relative(1e-10)], (p, edit out) => {
    out.copy_from([F64(Int(p.sum(x => x * x) < 1.0)), smooth(p)])
  })

  expect covers(report.totals[1], (3.0.expm1() / 3.0).powi(2))
  expect report.splits <= 4 * splits_for_smooth_alone()
}

test "many easy outputs at most double the work of a hard one" {
  report = integrate([unit_box(2)], List.filled(20, relative(1e-10)), (p, edit out) => {
    out.fill(p[0].exp())
    out[7] = smooth(p)
  })

  expect report.splits <= 2 * splits_for_smooth_alone()
}
