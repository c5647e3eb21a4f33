// The rules that always hold, tried on drawn boxes with infinite sides.
import cubature { BadPart, Guide, Integration, Interval, Part, Problem, Shape, integrate }
import math
import random { Rng }
import ./fixtures { Canceled, absolute, infinity, phi, relative, whole_line }

const budget = 4000

// The exponent is from -spread to spread.
fn any_size(spread: Int, edit rng: Rng) -> F64 {
  (1.0 + rng.float()).ldexp(min(rng.between(-spread, spread), 1023))
}

fn any_place(spread: Int, edit rng: Rng) -> F64 {
  F64(rng.between(-1, 1)) * any_size(spread, edit rng)
}

// Any side may be finite, but seldom all of them.
fn any_box(n: Int, spread: Int, edit rng: Rng) -> Part {
  sides = List.filled_by(n, _ => {
    end = any_place(spread, edit rng)
    [whole_line, (end, infinity), (-infinity, end), (-1.0, 2.0)][rng.below(4)]
  })

  Part.box("box", sides, sides.map(_ => {
    Guide { center: any_place(spread, edit rng), scale: any_size(spread, edit rng) }
  }))
}

fn sides_of(shape: Shape) -> List<Interval> {
  :box(sides) = shape else panic("every part here is a box")
  sides
}

fn holds(shape: Shape, point: [F64]) -> Bool {
  for axis, side in sides_of(shape) {
    if not (side.low <= point[axis] < side.high) { return false }
  }

  true
}

// Has a peak, a slow tail that changes sign, and a function that diverges.
fn field(point: [F64], edit out: [F64]) {
  square = point.sum(x => x * x)
  out[0] = (-square).exp()
  out[1] = point[0].atan() * (1.0 + square).pow(-F64(point.size) / 2.0 - 0.25)
  out[2] = 1.0
}

test "an infinite box's cells cover it once, and have their real volumes" (seed: u32) {
  var rng = random.new(seed)
  part = any_box(rng.between(1, 3), 8, edit rng)
  var run = Integration.new([part], 3)
  _ = run.refine(List.filled(3, relative(1e-9)), field, budget) catch Problem(_) {}

  cells = run.cells()
  for cell in cells {
    var volume = 1.0
    for side in sides_of(cell.shape) { volume *= side.high - side.low }
    expect cell.volume == volume or (cell.volume / volume).is_near(1.0, 1e-14)
  }

  // A coordinate is on a cell's face, or anywhere at all.
  for _ in 0..20 {
    point = sides_of(cells[rng.below(cells.size)].shape).map(side => {
      [side.low, side.high, any_place(8, edit rng), any_place(1000, edit rng)][rng.below(4)]
    })

    expect cells.count(cell => holds(cell.shape, point)) == Int(holds(part.shape, point))
  }
}

test "with any ends and guides, calls are at finite points inside the box" (seed: u32) {
  var rng = random.new(seed)
  part = any_box(rng.between(1, 3), [60, 300, 1074][rng.below(3)], edit rng)
  var run = Integration.new([part], 3) catch BadPart { flaw: :size_out_of_range, .. } { return }
  (height, sides) = (any_size(1074, edit rng) / 2.0, sides_of(part.shape))
  var calls = 0

  // Every value is finite, so that can't be the failure.
  _ = run.refine(List.filled(3, relative(1e-6)), (point, edit out) => {
    calls += 1
    for axis, x in point {
      expect x.is_finite() and sides[axis].low <= x <= sides[axis].high
    }

    field(point, edit out)
    for edit value in out { value *= height }
  }, budget) catch Problem(:out_of_evaluations(_) | :precision_limit(_) | :overflow(_)) {}

  expect calls == run.evaluations and calls <= budget
  for output, total in run.report().totals {
    estimates = run.cells().map(cell => cell.estimates[output])
    expect total.value == math.exact_sum(estimates.map(estimate => estimate.value))

    // If the first cell overflowed, the part is still unsampled.
    error = math.exact_sum(estimates.map(estimate => estimate.error))
    expect total.error == if estimates.is_empty() { infinity } else { error }
  }
}

test "a tail isn't followed past the largest float" {
  side = each(whole_line, (1e308, infinity), (-infinity, -1e308), (-1e308, infinity))
  part = Part.box("box", [side], [Guide { center: each(0.0, 1e308), scale: each(1e290, 1e303) }])
  expect integrate([part], [relative(1e-3)], (p, edit out) => {
    expect p[0].is_finite() and side.0 <= p[0] <= side.1
    out[0] = 1e-100
  }) fails Problem.precision_limit(0)
}

test "a value that isn't finite is reported at the point that the function got" (seed: u32) {
  var rng = random.new(seed), calls = 0, expected: Problem? = none, problem: Problem? = none
  (part, bad_call) = (any_box(rng.between(1, 3), 8, edit rng), rng.between(1, 400))
  _ = integrate([part], [relative(0.0)], (p, edit out) => {
    calls += 1
    out[0] = if calls == bad_call { F64.nan() } else { (1e9 * p.sum()).sin_full_range() }
    expected = :not_finite(0, "box", copy p)
  }) catch Problem(e) {
    problem = e
  }

  expect problem == expected and calls == bad_call
}

test "a run that's following tails can be stopped and resumed" (seed: u32) {
  var rng = random.new(seed)
  n = rng.between(1, 3)
  var straight = Integration.new(List.filled_by(2, _ => any_box(n, 8, edit rng)), 3)
  var resumed = copy straight
  tolerances = List.filled(3, relative(1e-6))
  _ = straight.refine(tolerances, field, budget) catch Problem(_) {}

  _ = resumed.refine(List.filled(3, relative(0.1)), field, rng.below(budget)) catch Problem(_) {}
  var left = rng.below(500)
  _ = resumed.refine(tolerances, (point, edit out) => {
    if left == 0 { fail Canceled {} }
    left -= 1
    field(point, edit out)
  }, budget) catch _ {}

  cost = straight.evaluations / (straight.cells().size + straight.report().splits)
  wasted = resumed.evaluations - cost * (resumed.cells().size + resumed.report().splits)
  _ = resumed.refine(tolerances, field, budget + wasted) catch Problem(_) {}
  expect resumed.cells() == straight.cells()
}

test "a narrow peak that one of the first samples lands on is counted in full" (seed: u32) {
  set_time_limit(120s)
  var rng = random.new(seed)
  part = Part.box("space", List.filled(rng.between(1, 2), whole_line))
  samples = fixtures.first_samples(part)
  center = samples[rng.below(samples.size)].map(x => x + 0.1 * (rng.float() - 0.5))
  report = integrate([part], [absolute(1e-4)], (point, edit out) => {
    out[0] = 1.0
    for axis, x in point { out[0] *= 10.0 * phi(10.0 * (x - center[axis])) }
  })

  expect report.totals[0].value.is_near(1.0, 1e-3)
}

// This is the joint density of a random matrix's eigenvalues.
test "a density that's 0 on the mirror planes isn't taken for 0" {
  (n, exact) = each((2, 2.0), (3, 12.0))
  report = integrate(
    [Part.box("space", List.filled(n, whole_line))],
    [absolute(1e-2)],
    (p, edit out) => {
      out[0] = 1.0 / exact
      for at, x in p {
        out[0] *= phi(x)
        for y in p[..at] { out[0] *= (x - y) * (x - y) }
      }
    },
  )

  expect report.totals[0].value.is_near(1.0, 1e-2)
}
