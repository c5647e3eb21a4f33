// Labels that have tolerances of their own.
import cubature { Estimate, Integration, LabelTolerances, Part, Problem, Report, integrate }
import ./fixtures { absolute, infinity, normal, own, phi, relative, whole_line }

pub fn density(point: [F64], edit out: [F64]) { out[0] = normal(point) }

pub fn bulk_and_tail() -> List<Part> {
  [Part.box("bulk", [(-8.0, 5.0), (-8.0, 8.0)]), Part.box("tail", [(5.0, 12.0), (-8.0, 8.0)])]
}

pub fn decay(point: [F64], edit out: [F64]) {
  out[0] = (-point[0] - point[1]).exp()
  out[1] = point[0] * out[0]
}

pub fn plate_tip_and_edge() -> List<Part> {
  [
    Part.box("plate", [(0.0, 1.0), (0.0, 1.0)]),
    Part.simplex("tip", [[20.0, 0.0], [30.0, 0.0], [20.0, 10.0]]),
    Part.box("edge", [(0.0, 1.0), (2.0, 2.0)]),
  ]
}

fn totals_of(report: Report, label: Str) -> List<Estimate> {
  report.labeled(label) else panic("a part has that label")
}

// Both the real error and the estimated one have to be within a relative tolerance.
fn is_within(estimate: Estimate, exact: F64, tolerance: F64) -> Bool {
  estimate.value.is_near(exact, tolerance * exact) and estimate.error <= tolerance * estimate.value
}

test "a small tail beside the bulk meets its own tolerance" {
  report =
    integrate(bulk_and_tail(), [relative(1e-4)], density, 50_000, [own("tail", [relative(1e-4)])])
  expect is_within(report.totals[0], 1.0, 1e-4)
  expect is_within(totals_of(report, "tail")[0], 2.8665157e-7, 1e-4)
}

test "a chance of failure in all of space meets its own tolerance" {
  parts = [
    Part.box("works", [(-infinity, 5.0), whole_line, whole_line]),
    Part.box("fails", [(5.0, infinity), whole_line, whole_line]),
  ]

  report = integrate(parts, [relative(1e-3)], density, 500_000, [own("fails", [relative(1e-4)])])
  expect is_within(report.totals[0], 1.0, 1e-3)
  expect is_within(totals_of(report, "fails")[0], 2.8665157e-7, 1e-4)
}

test "two tails that share a label meet its tolerance together" {
  parts = [
    Part.box("bulk", [(-10.0, 10.0)]),
    Part.box("tails", [(-infinity, -10.0)]),
    Part.box("tails", [(10.0, infinity)]),
  ]

  report = integrate(parts, [relative(1e-6)], density, by_label: [own("tails", [relative(1e-8)])])
  expect is_within(report.totals[0], 1.0, 1e-6)
  expect is_within(totals_of(report, "tails")[0], 1.52397060483e-23, 1e-8)
}

test "a faint triangle meets its tolerances for two outputs, and a flat label meets one of 0" {
  report = integrate(plate_tip_and_edge(), List.filled(2, relative(1e-3)), decay, by_label: [
    own("tip", List.filled(2, relative(1e-8))),
    own("edge", List.filled(2, relative(0.0))),
  ])

  expect is_within(report.totals[0], 0.3995764, 1e-3)
    and is_within(report.totals[1], 0.1670323, 1e-3)
  expect is_within(totals_of(report, "tip")[0], 2.06012428391e-9, 1e-8)
  expect is_within(totals_of(report, "tip")[1], 4.32579311507e-8, 1e-8)
  expect totals_of(report, "edge") == List.filled(2, Estimate { value: 0.0, error: 0.0 })
}

fn odd(point: [F64], edit out: [F64]) { out[0] = point[0].powi(3) * (-point[0] * point[0]).exp() }

test "a label that floats keep from its tolerance is named, once the others have met theirs" {
  parts = [Part.box("middle", [(-1.0, 1.0)]), Part.box("side", [(1.0, 5.0)])]
  side = own("side", [relative(1e-10)])
  var run = Integration.with_labels(parts, 1, ["middle", "side"])
  expect run.refine([relative(1e-3)], odd, by_label: [
    own("middle", [relative(1e-6)]),
    side,
  ]) fails Problem.label_precision_limit("middle", 0)
  expect is_within(totals_of(run.report(), "side")[0], 0.367879440991, 1e-10)
  expect is_within(run.report().totals[0], 0.367879440991, 1e-3)

  report =
    integrate(parts, [relative(1e-3)], odd, by_label: [own("middle", [absolute(1e-12)]), side])
  expect totals_of(report, "middle")[0].value.is_near(0.0, 1e-12)
  expect is_within(totals_of(report, "side")[0], 0.367879440991, 1e-10)
}

fn never_called(_point: [F64], edit _out: [F64]) { panic("it should have been refused") }

// Returns why a single call was refused.
fn refusal(by_label: [LabelTolerances]) -> Problem? {
  _ = integrate(
    bulk_and_tail(),
    [relative(1e-4)],
    never_called,
    by_label: by_label,
  ) catch Problem(problem) {
    return problem
  }

  none
}

test "a label's tolerances are checked before the function is called" {
  fine = relative(1e-4)
  expect refusal([own("Tail", [fine])]) == :unknown_label("Tail")
  expect refusal([own("tail", [fine]), own("bulk", [fine]), own("tail", [fine])])
    == :repeated_label("tail")
  expect refusal([own("tail", [fine, fine])]) == :wrong_label_tolerance_count("tail", 2, 1)
  expect refusal([own("tail", [])]) == :wrong_label_tolerance_count("tail", 0, 1)

  bad = each(relative(-1.0), absolute(-1.0), relative(F64.nan()), absolute(F64.nan()))
  expect refusal([own("bulk", [fine]), own("tail", [bad])]) == :bad_label_tolerance("tail", 0)
}

test "a run that can be resumed takes tolerances for just the labels that it was started with" {
  expect Integration.with_labels(bulk_and_tail(), 2, ["Tail"]) fails Problem.unknown_label("Tail")
  expect Integration.with_labels(bulk_and_tail(), 2, ["tail", "tail"]) fails Problem.repeated_label(
    "tail"
  )

  var run = Integration.with_labels(bulk_and_tail(), 2, ["tail"])
  fine = List.filled(2, relative(1e-4))
  tail = own("tail", fine)
  cases: List<(List<LabelTolerances>, Problem)> = [
    ([tail, own("Tail", fine)], :unknown_label("Tail")),
    ([tail, tail], :repeated_label("tail")),
    ([tail, own("bulk", fine)], :added_label("bulk")),
    ([], :dropped_label("tail")),
    ([own("tail", [fine[0], relative(-1.0)])], :bad_label_tolerance("tail", 1)),
  ]

  for (by_label, expected) in cases {
    var problem: Problem? = none
    _ = run.refine(fine, never_called, by_label: by_label) catch e { problem = e }
    expect problem == expected
  }
}

test "a run refuses to drop its second label, and then takes both in either order" {
  parts = [Part.box("a", [(0.0, 1.0)]), Part.box("b", [(1.0, 2.0)])]
  fine = [relative(1e-6)]
  (a, b) = (own("a", fine), own("b", fine))
  var run = Integration.with_labels(parts, 1, ["a", "b"])
  expect run.refine(fine, never_called, by_label: [a]) fails Problem.dropped_label("b")

  report = run.refine(fine, (p, edit out) => { out[0] = p[0] }, by_label: [b, a])
  expect is_within(totals_of(report, "a")[0], 0.5, 1e-6)
  expect is_within(totals_of(report, "b")[0], 1.5, 1e-6)
}

test "each problem with a label has a message that names it" {
  expect "{Problem.unknown_label("lid")}" == "no part has the label lid"
  expect "{Problem.repeated_label("lid")}" == "the label lid is given twice"
  expect "{Problem.added_label("lid")}"
    == "lid can't have tolerances, since the run wasn't started with that label"
  expect "{Problem.dropped_label("lid")}"
    == "lid needs tolerances, since the run was started with that label"
  expect "{Problem.wrong_label_tolerance_count("lid", 1, 2)}"
    == "expected a tolerance for each of 2 outputs, but got 1, in lid"
  expect "{Problem.bad_label_tolerance("lid", 1)}"
    == "output 1's tolerance is negative or NaN, in lid"
  expect "{Problem.label_precision_limit("lid", 1)}"
    == "rounding keeps output 1 from meeting its tolerance, in lid"
}

test "a label with a divergent tail is named, with its output, though the whole is stuck too" {
  parts = [Part.box("near", [(-9.0, -5.0)]), Part.box("far", [(1.0, infinity)])]
  var run = Integration.with_labels(parts, 2, ["far", "near"])
  fine = List.filled(2, relative(1e-9))
  expect run.refine(
    fine,
    (p, edit out) => {
      out.copy_from([phi(p[0]), if p[0] > 0.0 { 1.0 / p[0] } else { phi(p[0]) }])
    },
    by_label: [own("far", fine), own("near", fine)],
  ) fails Problem.label_precision_limit("far", 1)

  report = run.report()
  expect is_within(report.totals[0], 0.158655540583029, 1e-9)
  expect is_within(totals_of(report, "far")[0], 0.158655253931457, 1e-9)
  expect totals_of(report, "near").all(total => is_within(total, 2.8665157187908e-7, 1e-9))
}

test "overall totals that are stuck don't keep a label from its tolerance" {
  parts = [Part.box("left", [(-5.0, -1.0)]), Part.box("right", [(1.0, 5.0)])]
  var run = Integration.with_labels(parts, 1, ["right"])
  expect run.refine([relative(1e-3)], odd, by_label: [
    own("right", [relative(1e-10)]),
  ]) fails Problem.precision_limit(0)
  expect is_within(totals_of(run.report(), "right")[0], 0.367879440991, 1e-10)
}

test "a relative tolerance is of the label's own total, even if its parts cancel" {
  parts = [
    Part.box("ends", [(-5.0, -1.0)]),
    Part.box("ends", [(1.0, 5.0)]),
    Part.box("rest", [(0.0, 1.0)]),
  ]
  expect integrate(parts, [relative(1e-3)], odd, by_label: [
    own("ends", [relative(1e-3)]),
  ]) fails Problem.label_precision_limit("ends", 0)
}

test "tolerances for a flat label change no split" {
  overall = List.filled(2, relative(1e-8))
  report = integrate(plate_tip_and_edge(), overall, decay, by_label: [own("edge", overall)])
  expect Report { ..report, by_label: Map() } == integrate(plate_tip_and_edge(), overall, decay)
}

test "a label's error is infinite until its own parts have been sampled" {
  var run = Integration.with_labels(bulk_and_tail(), 1, ["bulk", "tail"])
  loose = [absolute(infinity)]
  expect run.refine(loose, density, 40, [
    own("bulk", loose),
    own("tail", loose),
  ]) fails Problem.out_of_evaluations(40)
  expect totals_of(run.report(), "bulk")[0].error.is_finite()
  expect totals_of(run.report(), "tail")[0].error == infinity
}

test "a label's tolerance can be tightened, and loosened without a call" {
  var run = Integration.with_labels(bulk_and_tail(), 1, ["tail"])
  overall = [relative(1e-2)]
  rough = run.refine(overall, density, by_label: [own("tail", [relative(1e-2)])])
  tight = [own("tail", [relative(1e-6)])]
  fine = run.refine(overall, density, by_label: tight)
  expect rough.splits < fine.splits
  expect fine == integrate(bulk_and_tail(), overall, density, by_label: tight)
  expect run.refine(overall, never_called, 0, [own("tail", [absolute(infinity)])]) == fine
}

fn noisy_near_zero(x: F64) -> F64 { ((-x).exp() - 1.0 + x) / (x * x) }

fn steady_near_zero(x: F64) -> F64 {
  if x < 0.001 { 0.5 - x / 6.0 + x * x / 24.0 } else { noisy_near_zero(x) }
}

// README.md warns of this, and gives these remedies.
test "a label that was let go fails a formula that loses its digits, but not one that keeps them" {
  parts = [Part.box("low", [(0.0, 1.0)]), Part.box("high", [(1.0, 1000.0)])]
  (overall, let_go) = ([relative(1e-8)], [own("low", [absolute(infinity)])])
  expect integrate(parts, overall, (p, edit out) => {
    out[0] = noisy_near_zero(p[0])
  }, by_label: let_go) fails Problem.not_finite(0, "low", _)

  steady = integrate(parts, overall, (p, edit out) => {
    out[0] = steady_near_zero(p[0])
  }, by_label: let_go)

  unnamed = integrate(parts, overall, (p, edit out) => { out[0] = noisy_near_zero(p[0]) })
  expect is_within(steady.totals[0], 6.48597094, 1e-8)
  expect is_within(unnamed.totals[0], 6.48597094, 1e-8)
}

test "a second output fails a formula that loses its digits, but not one that keeps them" {
  (parts, tolerances) = ([Part.box("low", [(0.0, 1.0)])], List.filled(2, relative(1e-6)))
  expect integrate(parts, tolerances, (p, edit out) => {
    out.copy_from([noisy_near_zero(p[0]), (50.0 * p[0]).sin()])
  }) fails Problem.not_finite(0, "low", _)

  steady = integrate(parts, tolerances, (p, edit out) => {
    out.copy_from([steady_near_zero(p[0]), (50.0 * p[0]).sin()])
  })

  expect is_within(steady.totals[0], 0.42872016, 1e-6)
}
