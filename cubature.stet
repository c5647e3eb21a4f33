// Integrates a function with one or more outputs over labeled boxes and simplices, by adaptive
// cubature.
//
//     plate = Part.box("plate", [(0.0, 2.0), (0.0, 1.0)])
//     report = integrate([plate], [Tolerance { relative: 1e-9 }], (point, edit out) => {
//       out[0] = (point[0] * point[1]).exp()
//     })
//
// To stop and resume, or to read the best answer after a failure, use an Integration.

pub module

part steps

import ./domains { Domain }
import ./doubts/lookouts { Lookout }
import ./geometry/charts { Chart }
import ./geometry/cuts { Cut }
import ./geometry/shapes
import ./histories { History, Record, View }
import ./ledgers
import ./meshes { Mesh, Split }
import ./problems
import ./regions { Region, regions_of }
import ./reports
import ./rules/lenses { Lens }
import ./rules/readings
import ./stopping { has_succeeded }
import ./tolerances as tolerance_rules { are_sound, check_overall, goals_of, positions_of }

pub type Part = domains.Part
pub type Shape = shapes.Shape
pub type Interval = shapes.Interval
pub type Guide = charts.Guide
pub type BadPart = domains.BadPart
pub type Flaw = shapes.Flaw
pub type Estimate = ledgers.Estimate
pub type Report = reports.Report
pub type PartReport = reports.PartReport
pub type Tolerance = tolerance_rules.Tolerance
pub type LabelTolerances = tolerance_rules.LabelTolerances
pub type Problem = problems.Problem

// Without a budget, a function that never settles would be sampled until memory ran out.
pub const default_max_evaluations = 10_000_000

// These two say what success means, for the overall totals and for the labels.
pub spec fn meets_all(totals: [Estimate], tolerances: [Tolerance]) -> Bool {
  tolerance_rules.meets_all(totals, tolerances)
}

pub spec fn meets_labels(report: Report, by_label: [LabelTolerances]) -> Bool {
  every own in by_label {
    report.labeled(own.label) is some(totals) and meets_all(totals, own.tolerances)
  }
}

// Integrates in one call. There's a tolerance for each output, and `f` sets every output at a
// point. Any label may have its own tolerances as well, in `by_label`.
pub fn integrate<E>(
  take parts: List<Part>,
  tolerances: [Tolerance],
  f: fn([F64], edit [F64]) fails E,
  max_evaluations: Int = default_max_evaluations,
  by_label: [LabelTolerances] = [],
) -> Report fails BadPart | Problem | E {
  claim if succeeds {
    meets_all(result.totals, tolerances) and meets_labels(result, by_label)
  }

  claim if succeeds { reports.lists_parts(result, old parts) }

  // It makes one run, which starts afresh and is given this budget. Every claim about calls has to
  // let `f` off, or it couldn't integrate too.
  claim before Integration.refine(run, _, _, limit, _) {
    run.evaluations == 0 and limit == max_evaluations
  } except [f]

  claim Integration.refine.calls.size <= 1 except [f]

  var integration = Integration.with_labels(parts, tolerances.size, by_label.map(own => own.label))
  integration.refine(tolerances, f, max_evaluations, by_label)
}

// A piece of a part. `part` is that part's position among those that were given. A cell that
// reaches infinity has that as its end, and as its volume.
pub data Cell { part: Size, shape: Shape, volume: F64, estimates: List<Estimate> }

// A run that can be stopped and resumed. `evaluations` counts the calls of the user's function.
pub type Integration {
  domain: Domain,
  mesh: Mesh,
  history: History,
  lookout: Lookout,
  pub readonly evaluations: Size,
}
  claim every cell in @mesh.cells { cell.solid < @domain.solids.size }
  // A cell counts toward the label of its own part, and no other.
  claim @mesh.labels.size == @domain.labels.size
  claim every cell in @mesh.cells { cell.label == @domain.solids[cell.solid].label }
  // Once a box has been sampled, each of its points is in exactly one of its cells, and no other
  // point is in any.
  claim regions.cover(regions_of(@mesh.cells), @domain, @mesh.added())

// Checks the parts. Nothing is sampled until `refine` is called.
pub fn Integration.new(take parts: List<Part>, outputs: Size) -> Integration fails BadPart {
  claim if succeeds { identical(result.domain.parts, old parts) }

  Integration.over(Domain.new(parts), outputs)
}

// Starts a run in which these labels have their own tolerances, which each `refine` has to give.
//
// They're named now because they get their share of the splits from the start. If one were added or
// dropped later, the run wouldn't make the same splits as an uninterrupted one.
pub fn Integration.with_labels(take parts: List<Part>, outputs: Size, labels: [Text]) -> Integration
    fails BadPart | Problem {
  claim if succeeds { identical(result.domain.parts, old parts) }

  domain = Domain.new(parts, labels)
  _ = positions_of(labels, domain)
  Integration.over(domain, outputs)
}

fn Integration.over(take domain: Domain, outputs: Size) -> Integration {
  Integration {
    mesh: Mesh.new(outputs, domain.labels.size),
    domain,
    history: History.new(),
    lookout: Lookout.new(),
    evaluations: 0,
  }
}

// Splits cells until every output meets its tolerance, and fails if it can't get there. `by_label`
// has the tolerances of each label that the run was started with, which have to be met too.
//
// `f` has to set every output at the point that it's given, and be the same function each time. It
// can stop the run by failing. However the run stops, `report` has the best answer so far, and
// another call carries on from there. `max_evaluations` includes those of earlier calls.
pub fn Integration.refine<E>(
  edit self,
  tolerances: [Tolerance],
  f: fn([F64], edit [F64]) fails E,
  max_evaluations: Int = default_max_evaluations,
  by_label: [LabelTolerances] = [],
) -> Report fails Problem | E {
  claim if succeeds {
    meets_all(result.totals, tolerances) and meets_labels(result, by_label)
  }

  claim if succeeds { reports.lists_parts(result, old @domain.parts) }
  claim if succeeds { identical(result, @report()) }
  claim if succeeds { @mesh.added() >= @domain.solids.size }
  claim identical(@domain, old @domain)

  // Labels' tolerances that make no sense are refused before any call.
  claim if not are_sound(by_label, old @domain.parts, (old @mesh).outputs()) {
    fails and @evaluations == old @evaluations
  }

  // The budget is kept, however the run ends.
  claim old @evaluations <= @evaluations <= max(old @evaluations, max_evaluations)

  // The run only changes by steps, each of which is the next for the state that it's in. A step
  // isn't given the tolerances or the budget, so those only decide where the run stops.
  claim is_reached(self, old self) except [f]
  claim before Integration.add_solid(run, solid) {
    is_reached(run, old self) and solid == run.mesh.added()
  } except [f]

  claim before Integration.split(run, split) {
    is_reached(run, old self)
      and run.mesh.added() >= run.domain.solids.size
      and split == run.mesh.next_split()
      and not (meets_all(run.mesh.overall.totals(), tolerances) and every own in by_label {
        run.domain.labels.position(own.label) is some(at)
          and meets_all(run.mesh.labels[at].totals(), own.tolerances)
      })
  } except [f]

  check_overall(tolerances, @mesh.outputs())
  goals = goals_of(by_label, @domain, @mesh.outputs())

  for solid in @mesh.added()..@domain.solids.size {
    invariant is_reached(self, old self) and @mesh.added() == solid

    @afford(readings.cost(@part_of(solid).shape), max_evaluations)
    @add_solid(solid, f)
  }

  var lagging: Size = 0
  while not has_succeeded(tolerances, goals, @mesh, edit lagging) {
    // Every part has been sampled by now, and only splits change the run from here on.
    invariant is_reached(self, old self) and @mesh.added() >= @domain.solids.size

    split = @mesh.next_split() else panic("an output can still improve")
    @afford(2 * readings.cost(@mesh.cells[split.cell].shape), max_evaluations)
    @split(split, f)
  }

  @report()
}

// Returns the answer so far, whether or not it meets any tolerance. While a part is still to be
// sampled, its errors and the overall ones are infinite.
pub fn Integration.report(self) -> Report {
  claim reports.lists_parts(result, @domain.parts) and result.evaluations == @evaluations
  claim reports.adds_up(result, @domain, @mesh)
  claim if @mesh.added() >= @domain.solids.size { reports.shows_labels(result, @domain, @mesh) }
  claim if @mesh.added() >= @domain.solids.size {
    identical(result.totals, @mesh.overall.totals())
  } else {
    every total in result.totals { total.error == F64.infinity() }
  }

  reports.report_of(@domain, @mesh, @evaluations)
}

// Returns the cells that the parts have been split into so far.
pub fn Integration.cells(self) -> List<Cell> {
  claim every cell in result {
    cell.part < @domain.parts.size and not @domain.parts[cell.part].shape.is_flat()
  }

  claim result.size == @mesh.cells.size and every at, cell in @mesh.cells {
    result[at].part == @domain.solids[cell.solid].part
      and shows(result[at], cell, @domain.solids[cell.solid].chart)
  }

  @mesh.cells.map(cell => Cell {
    part: @domain.solids[cell.solid].part,
    shape: cell.shape,
    volume: @domain.solids[cell.solid].chart.real_volume(cell.shape, cell.volume),
    estimates: cell.readings.map(reading => Estimate {
      value: reading.value,
      error: reading.error,
    }),
  })
}

spec fn shows(shown: Cell, cell: meshes.Cell, chart: Chart) -> Bool {
  volume = if chart.is_plain() { cell.volume } else { chart.real_volume(cell.shape, cell.volume) }
  identical((shown.shape, shown.volume), (cell.shape, volume))
    and identical(
      shown.estimates.map(estimate => (estimate.value, estimate.error)),
      cell.readings.map(reading => (reading.value, reading.error)),
    )
}

fn Integration.afford(self, cost: Int, max_evaluations: Int) fails Problem {
  if @evaluations + cost > max_evaluations { fail :out_of_evaluations(max_evaluations) }
}
