// The rules that always hold, tried on drawn runs in which labels have their own tolerances.
import cubature { Estimate, Integration, Part, Problem, Tolerance }
import math
import random { Rng }
import ./fixtures { Canceled, absolute, infinity, own, relative }
import ./scenes

const budget = 4000

// The parts share three labels, and most of those are among `labels`.
data Scene { parts: List<Part>, labels: List<Text> }

fn scene_from(seed: u32, edit rng: Rng) -> Scene {
  var parts = scenes.parts_from(seed), labels = List<Text>()
  for edit part in parts {
    part.label = "label {rng.below(3)}"
    if rng.chance(0.7) { labels.push_unique(part.label) }
  }

  Scene { parts, labels }
}

fn Scene.start(self) -> Integration { Integration.with_labels(@parts, scenes.outputs, @labels) }

// Each part is far fainter than the last, so the overall tolerances alone would neglect it.
fn fading(point: [F64], edit out: [F64]) {
  scenes.field(point, edit out)
  for edit value in out { value *= (-point[0]).exp() }
}

fn any_tolerances(most_digits: Int, edit rng: Rng) -> List<Tolerance> {
  List.filled_by(scenes.outputs, _ => relative(10.0.powi(-rng.between(0, most_digits))))
}

fn loosened(tolerances: [Tolerance], edit rng: Rng) -> List<Tolerance> {
  tolerances.map(
    tolerance => relative(tolerance.relative * [1.0, 10.0, 1e3, infinity][rng.below(4)])
  )
}

fn sums_over_cells(run: Integration, parts: [Part], label: Str) -> List<Estimate> {
  cells = run.cells().filter(cell => parts[cell.part].label == label)
  List.filled_by(cells.first()?.estimates.size else scenes.outputs, output => Estimate {
    value: math.exact_sum(cells.map(cell => cell.estimates[output].value)),
    error: math.exact_sum(cells.map(cell => cell.estimates[output].error)),
  })
}

fn are_within(totals: [Estimate], tolerances: [Tolerance]) -> Bool {
  for output, total in totals {
    if total.error > tolerances[output].relative * total.value.abs() { return false }
  }

  true
}

test "a run succeeds just when the whole and each label are within their tolerances" (seed: u32) {
  var rng = random.stream(seed, 1), has_succeeded = true, calls = 0
  scene = scene_from(seed, edit rng)
  overall = any_tolerances(3, edit rng)
  by_label = scene.labels.map(label => own(label, any_tolerances(4, edit rng)))
  var run = scene.start()
  _ = run.refine(overall, (point, edit out) => {
    calls += 1
    fading(point, edit out)
  }, budget, by_label) catch Problem.out_of_evaluations(_) {
    has_succeeded = false
  }

  report = run.report()
  var is_met = are_within(report.totals, overall)
  for given in by_label {
    totals = sums_over_cells(run, scene.parts, given.label)
    expect report.labeled(given.label) == totals
    is_met = is_met and are_within(totals, given.tolerances)
  }

  expect has_succeeded == is_met
  expect calls == run.evaluations and calls <= budget
}

// Adding up the parts' rounded totals would sometimes differ in the last digit.
test "a label's reported error is just enough, and one float less isn't" (seed: u32) {
  parts = scenes.parts_from(seed)
  anything = List.filled(scenes.outputs, absolute(infinity))
  var run = Integration.with_labels(parts, scenes.outputs, ["solid"])
  _ = run.refine(anything, scenes.field, 1500, [
    own("solid", List.filled(scenes.outputs, relative(0.0))),
  ]) catch Problem(_) {}

  totals = run.report().labeled("solid") else panic("the first part isn't flat")
  var tolerances = totals.map(total => absolute(total.error))
  expect run.refine(anything, scenes.field, 0, [own("solid", tolerances)]) == run.report()

  edit tightened = tolerances[Int(seed) % scenes.outputs]
  tightened.absolute = F64.from_bits(tightened.absolute.bits() - 1)
  expect run.refine(anything, scenes.field, 0, [own("solid", tolerances)]) fails Problem(
    :out_of_evaluations(_) | :label_precision_limit("solid", _)
  )
}

test "a resumed run ends as an uninterrupted one does, in whatever order its labels are given" (
  seed: u32,
) {
  set_time_limit(120s)
  var rng = random.stream(seed, 1), scene = scene_from(seed, edit rng)
  overall = any_tolerances(4, edit rng)
  by_label = scene.labels.map(label => own(label, any_tolerances(5, edit rng)))
  var straight = scene.start()
  _ = straight.refine(overall, fading, budget, by_label) catch Problem(_) {}

  rng.shuffle(edit scene.labels)
  var resumed = scene.start(), wasted = 0
  for _ in 0..4 {
    var looser = by_label.map(given => own(given.label, loosened(given.tolerances, edit rng)))
    rng.shuffle(edit looser)
    limit = rng.below(budget) + wasted
    _ = resumed.refine(loosened(overall, edit rng), fading, limit, looser) catch Problem(_) {}

    // No step takes so few calls, so all of these are thrown away.
    var left = rng.below(5)
    before = resumed.evaluations
    _ = resumed.refine(overall, (point, edit out) => {
      if left == 0 { fail Canceled {} }
      left -= 1
      fading(point, edit out)
    }, budget + wasted, by_label) catch _ {}

    wasted += resumed.evaluations - before
  }

  _ = resumed.refine(overall, fading, budget + wasted, by_label) catch Problem(_) {}

  // Cells are numbered as they're made, so the splits were in the same order too.
  expect resumed.cells() == straight.cells()
  expect resumed.report().by_label == straight.report().by_label
  expect resumed.evaluations == straight.evaluations + wasted
}

test "a peak that's been found in a faint label is counted in full" (seed: u32) {
  set_time_limit(120s)
  var rng = random.new(seed)
  (x, y) = (8.0 + 24.0 * rng.float(), 8.0 + 24.0 * rng.float())
  parts = [
    Part.box("bulk", [(-2.0, -1.0), (0.0, 1.0)]),
    Part.box("faint", [(0.0, 40.0), (0.0, 40.0)]),
  ]
  var run = Integration.with_labels(parts, 1, ["faint"])
  report = run.refine(
    [relative(1e-3)],
    (p, edit out) => {
      out[0] = if p[0] < 0.0 { 1e30 } else { fixtures.phi(p[0] - x) * fixtures.phi(p[1] - y) }
    },
    by_label: [own("faint", [relative(1e-4)])],
  )

  totals = sums_over_cells(run, parts, "faint")
  expect report.labeled("faint") == totals and totals[0].value.is_near(1.0, 1e-3)
}

test "a label with no tolerances adds up just its own parts, however far the run has got" (
  seed: u32,
) {
  var rng = random.stream(seed, 1)
  scene = scene_from(seed, edit rng)
  var run = Integration.new(scene.parts, scenes.outputs)
  _ = run.refine(any_tolerances(6, edit rng), fading, rng.below(budget / 4)) catch Problem(_) {}

  report = run.report()
  for k in 0..=3 {
    parts = report.parts.filter(part => part.label == "label {k}")
    sums = List.filled_by(scenes.outputs, output => Estimate {
      value: math.exact_sum(parts.map(part => part.totals[output].value)),
      error: math.exact_sum(parts.map(part => part.totals[output].error)),
    })

    expect report.labeled("label {k}") == if parts.is_empty() { none } else { some(sums) }
  }
}
