// However a run is stopped, resuming it makes the same splits as one that never was.
import cubature { Integration, Problem, Tolerance }
import ./fixtures { Canceled, covers, relative, unit_box }
import ./scenes

const budget = 6000

type Digits = Int where 0 <= it <= 6
type Calls = Int where 0 <= it <= budget

// A looser run leaves some digits off each output's tolerance, and not the same number off each.
type Stop = looser(Digits, Digits, Digits) | budget_of(Calls) | canceled_after(Calls)
type Stops = List<Stop> where it.size <= 6

fn tolerances_of(digits: [Int]) -> List<Tolerance> {
  digits.map(count => relative(10.0.powi(-count)))
}

// Refines, and keeps the points that it sampled. Returns why it failed, if it did.
fn refine(
  edit run: Integration,
  digits: [Int],
  limit: Int,
  edit points: List<List<F64>>,
) -> Problem? {
  _ = run.refine(tolerances_of(digits), (point, edit out) => {
    points.push(copy point)
    scenes.field(point, edit out)
  }, limit) catch problem {
    return problem
  }

  none
}

test "a resumed run ends as an uninterrupted one does" (
  seed: u32,
  goal: (Digits, Digits, Digits),
  stops: Stops,
) {
  digits = [goal.0, goal.1, goal.2]
  var straight = Integration.new(scenes.parts_from(seed), scenes.outputs)
  var resumed = copy straight
  var straight_points = List<List<F64>>(), resumed_points = List<List<F64>>()
  ending = refine(edit straight, digits, budget, edit straight_points)

  // These are the calls that were spent on a split that a cancel then threw away.
  var wasted = 0
  for stop in stops {
    match stop {
      :looser(a, b, c) => {
        looser = [goal.0 - a, goal.1 - b, goal.2 - c]
        _ = refine(edit resumed, looser, budget + wasted, edit resumed_points)
      }
      :budget_of(calls) => _ = refine(edit resumed, digits, calls + wasted, edit resumed_points)
      :canceled_after(calls) => {
        var made = 0, replay = copy resumed
        _ = resumed.refine(tolerances_of(digits), (point, edit out) => {
          made += 1
          if made > calls { fail Canceled {} }
          scenes.field(point, edit out)
        }, budget + wasted) catch _ {}

        // With a budget in place of the cancel, the same splits are made and no call is wasted.
        limit = min(replay.evaluations + calls, budget + wasted)
        _ = refine(edit replay, digits, limit, edit resumed_points)
        expect replay.cells() == resumed.cells()
        wasted += resumed.evaluations - replay.evaluations
      }
    }
  }

  resumed_ending = refine(edit resumed, digits, budget + wasted, edit resumed_points)
  expect (resumed_ending is none) == (ending is none)
  expect resumed_points == straight_points
  expect resumed.cells() == straight.cells()
  expect resumed.report().totals == straight.report().totals
  expect resumed.evaluations == straight.evaluations + wasted
}

// Anything that's forgotten at a stop shows here, whichever split it would have changed.
test "a run that's following peaks can be stopped before and during every split" (seed: u32) {
  set_time_limit(120s)
  peaks = scenes.peaks_from(seed, 2)
  tolerances = tolerances_of([4, 4])
  var straight = Integration.new([peaks.part], 2)
  var resumed = copy straight
  _ = straight.refine(
    tolerances,
    (p, edit out) => peaks.field(p, edit out),
    budget,
  ) catch Problem(_) {}

  cost = straight.evaluations / (1 + 2 * straight.report().splits)
  for splits in 0..=straight.report().splits {
    step_cost = if splits == 0 { cost } else { 2 * cost }
    last_call = resumed.evaluations + 1 + (Int(seed) + 7 * splits) % step_cost
    var call = resumed.evaluations
    expect resumed.refine(tolerances, (point, edit out) => {
      call += 1
      if call == last_call { fail Canceled {} }
      peaks.field(point, edit out)
    }) fails Canceled {}

    limit = resumed.evaluations + step_cost
    _ = resumed.refine(
      tolerances,
      (p, edit out) => peaks.field(p, edit out),
      limit,
    ) catch Problem(_) {}
    expect resumed.report().splits == splits
  }

  expect resumed.cells() == straight.cells()
  expect resumed.report().totals == straight.report().totals
}

fn wave(point: [F64], edit out: [F64]) { out[0] = (9.0 * point[0]).cos() * point[1].exp() }

test "a tighter tolerance adds to the work that was done, and a looser one needs none" {
  var run = Integration.new([unit_box(2)], 1)
  rough = run.refine([relative(1e-3)], wave)
  fine = run.refine([relative(1e-10)], wave)
  expect 0 < rough.splits < fine.splits
  expect covers(fine.totals[0], 9.0.sin() / 9.0 * 1.0.expm1())
  expect run.refine([relative(1e-3)], wave, 0) == fine
}

test "the function's own failure reaches the caller" {
  var run = Integration.new([unit_box(2)], 1)
  expect run.refine([relative(0.1)], (_, edit _) => fail Canceled {}) fails Canceled {}
  expect run.cells().is_empty() and run.evaluations == 1
}
