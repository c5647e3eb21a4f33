// Integrates a function with one or more outputs over labeled boxes and simplices, by adaptive
// cubature.
//
//     plate = Part.box("plate", [(0.0, 2.0), (0.0, 1.0)])
//     report = integrate([plate], [Tolerance { relative: 1e-9 }], (point, edit out) => {
//       out[0] = (point[0] * point[1]).exp()
//     })
//
// To stop and resume, or to read the best answer after a failure, use an Integration.

pub module

import ./domains { Domain, Solid }
import ./geometry/charts { Chart }
import ./geometry/cuts
import ./geometry/marks { Cut }
import ./geometry/shapes
import ./histories { History, Record, View }
import ./ledgers
import ./meshes { Doubt, Mesh, Split }
import ./problems
import ./regions { Region, regions_of }
import ./reports
import ./rules/lenses { Lens }
import ./rules/readings
import ./stopping { has_succeeded }
import ./tolerances as tolerance_rules { are_sound, check_overall, goals_of, positions_of }
import ./doubts/lookouts { Lookout }

pub type Part = domains.Part
pub type Shape = shapes.Shape
pub type Interval = shapes.Interval
pub type Guide = charts.Guide
pub type BadPart = domains.BadPart
pub type Flaw = shapes.Flaw
pub type Estimate = ledgers.Estimate
pub type Report = reports.Report
pub type PartReport = reports.PartReport
pub type Tolerance = tolerance_rules.Tolerance
pub type LabelTolerances = tolerance_rules.LabelTolerances
pub type Problem = problems.Problem

// Without a budget, a function that never settles would be sampled until memory ran out.
pub const default_max_evaluations = 10_000_000

// These two say what success means, for the overall totals and for the labels.
pub spec fn meets_all(totals: [Estimate], tolerances: [Tolerance]) -> Bool {
  tolerance_rules.meets_all(totals, tolerances)
}

pub spec fn meets_labels(report: Report, by_label: [LabelTolerances]) -> Bool {
  every own in by_label {
    report.labeled(own.label) is some(totals) and meets_all(totals, own.tolerances)
  }
}

// Integrates in one call. There's a tolerance for each output, and `f` sets every output at a
// point. Any label may have its own tolerances as well, in `by_label`.
pub fn integrate<E>(
  take parts: List<Part>,
  tolerances: [Tolerance],
  f: fn([F64], edit [F64]) fails E,
  max_evaluations: Int = default_max_evaluations,
  by_label: [LabelTolerances] = [],
) -> Report fails BadPart | Problem | E {
  claim if succeeds {
    meets_all(result.totals, tolerances) and meets_labels(result, by_label)
  }

  claim if succeeds { reports.lists_parts(result, old parts) }

  // It makes one run, which starts afresh and is given this budget. Every claim about calls has to
  // let `f` off, or it couldn't integrate too.
  claim before Integration.refine(run, _, _, limit, _) {
    run.evaluations == 0 and limit == max_evaluations
  } except [f]

  claim Integration.refine.calls.size <= 1 except [f]

  var integration = Integration.with_labels(parts, tolerances.size, by_label.map(own => own.label))
  integration.refine(tolerances, f, max_evaluations, by_label)
}

// A piece of a part. `part` is that part's position among those that were given. A cell that
// reaches infinity has that as its end, and as its volume.
pub data Cell { part: Size, shape: Shape, volume: F64, estimates: List<Estimate> }

// A run that can be stopped and resumed. `evaluations` counts the calls of the user's function.
pub type Integration {
  domain: Domain,
  mesh: Mesh,
  history: History,
  lookout: Lookout,
  pub readonly evaluations: Size,
}
  claim every cell in @mesh.cells { cell.solid < @domain.solids.size }
  // A cell counts toward the label of its own part, and no other.
  claim @mesh.labels.size == @domain.labels.size
  claim every cell in @mesh.cells { cell.label == @domain.solids[cell.solid].label }
  // Once a box has been sampled, each of its points is in exactly one of its cells, and no other
  // point is in any.
  claim regions.cover(regions_of(@mesh.cells), @domain, @mesh.added())

// Checks the parts. Nothing is sampled until `refine` is called.
pub fn Integration.new(take parts: List<Part>, outputs: Size) -> Integration fails BadPart {
  claim if succeeds { identical(result.domain.parts, old parts) }

  Integration.over(Domain.new(parts), outputs)
}

// Starts a run in which these labels have their own tolerances, which each `refine` has to give.
//
// They're named now because they get their share of the splits from the start. If one were added or
// dropped later, the run wouldn't make the same splits as an uninterrupted one.
pub fn Integration.with_labels(take parts: List<Part>, outputs: Size, labels: [Text]) -> Integration
    fails BadPart | Problem {
  claim if succeeds { identical(result.domain.parts, old parts) }

  domain = Domain.new(parts, labels)
  _ = positions_of(labels, domain)
  Integration.over(domain, outputs)
}

fn Integration.over(take domain: Domain, outputs: Size) -> Integration {
  Integration {
    mesh: Mesh.new(outputs, domain.labels.size),
    domain,
    history: History.new(),
    lookout: Lookout.new(),
    evaluations: 0,
  }
}

// Splits cells until every output meets its tolerance, and fails if it can't get there. `by_label`
// has the tolerances of each label that the run was started with, which have to be met too.
//
// `f` has to set every output at the point that it's given, and be the same function each time. It
// can stop the run by failing. However the run stops, `report` has the best answer so far, and
// another call carries on from there. `max_evaluations` includes those of earlier calls.
pub fn Integration.refine<E>(
  edit self,
  tolerances: [Tolerance],
  f: fn([F64], edit [F64]) fails E,
  max_evaluations: Int = default_max_evaluations,
  by_label: [LabelTolerances] = [],
) -> Report fails Problem | E {
  claim if succeeds {
    meets_all(result.totals, tolerances) and meets_labels(result, by_label)
  }

  claim if succeeds { reports.lists_parts(result, old @domain.parts) }
  claim if succeeds { identical(result, @report()) }
  claim if succeeds { @mesh.added() >= @domain.solids.size }
  claim identical(@domain, old @domain)

  // Labels' tolerances that make no sense are refused before any call.
  claim if not are_sound(by_label, old @domain.parts, (old @mesh).outputs()) {
    fails and @evaluations == old @evaluations
  }

  // The budget is kept, however the run ends.
  claim old @evaluations <= @evaluations <= max(old @evaluations, max_evaluations)

  // The run only changes by steps, each of which is the next for the state that it's in. A step
  // isn't given the tolerances or the budget, so those only decide where the run stops.
  claim is_reached(self, old self) except [f]
  claim before Integration.add_solid(run, solid) {
    is_reached(run, old self) and solid == run.mesh.added()
  } except [f]

  claim before Integration.split(run, split) {
    is_reached(run, old self)
      and run.mesh.added() >= run.domain.solids.size
      and split == run.mesh.next_split()
      and not (meets_all(run.mesh.overall.totals(), tolerances) and every own in by_label {
        run.domain.labels.position(own.label) is some(at)
          and meets_all(run.mesh.labels[at].totals(), own.tolerances)
      })
  } except [f]

  check_overall(tolerances, @mesh.outputs())
  goals = goals_of(by_label, @domain, @mesh.outputs())

  for solid in @mesh.added()..@domain.solids.size {
    invariant is_reached(self, old self) and @mesh.added() == solid

    @afford(readings.cost(@part_of(solid).shape), max_evaluations)
    @add_solid(solid, f)
  }

  var lagging: Size = 0
  while not has_succeeded(tolerances, goals, @mesh, edit lagging) {
    // Every part has been sampled by now, and only splits change the run from here on.
    invariant is_reached(self, old self) and @mesh.added() >= @domain.solids.size

    split = @mesh.next_split() else panic("an output can still improve")
    @afford(2 * readings.cost(@mesh.cells[split.cell].shape), max_evaluations)
    @split(split, f)
  }

  @report()
}

// Returns the answer so far, whether or not it meets any tolerance. While a part is still to be
// sampled, its errors and the overall ones are infinite.
pub fn Integration.report(self) -> Report {
  claim reports.lists_parts(result, @domain.parts) and result.evaluations == @evaluations
  claim reports.adds_up(result, @domain, @mesh)
  claim if @mesh.added() >= @domain.solids.size { reports.shows_labels(result, @domain, @mesh) }
  claim if @mesh.added() >= @domain.solids.size {
    identical(result.totals, @mesh.overall.totals())
  } else {
    every total in result.totals { total.error == F64.infinity() }
  }

  reports.report_of(@domain, @mesh, @evaluations)
}

// Returns the cells that the parts have been split into so far.
pub fn Integration.cells(self) -> List<Cell> {
  claim every cell in result {
    cell.part < @domain.parts.size and not @domain.parts[cell.part].shape.is_flat()
  }

  claim result.size == @mesh.cells.size and every at, cell in @mesh.cells {
    result[at].part == @domain.solids[cell.solid].part
      and shows(result[at], cell, @domain.solids[cell.solid].chart)
  }

  @mesh.cells.map(cell => Cell {
    part: @domain.solids[cell.solid].part,
    shape: cell.shape,
    volume: @domain.solids[cell.solid].chart.real_volume(cell.shape, cell.volume),
    estimates: cell.readings.map(reading => Estimate {
      value: reading.value,
      error: reading.error,
    }),
  })
}

spec fn shows(shown: Cell, cell: meshes.Cell, chart: Chart) -> Bool {
  volume = if chart.is_plain() { cell.volume } else { chart.real_volume(cell.shape, cell.volume) }
  identical((shown.shape, shown.volume), (cell.shape, volume))
    and identical(
      shown.estimates.map(estimate => (estimate.value, estimate.error)),
      cell.readings.map(reading => (reading.value, reading.error)),
    )
}

fn Integration.afford(self, cost: Int, max_evaluations: Int) fails Problem {
  if @evaluations + cost > max_evaluations { fail :out_of_evaluations(max_evaluations) }
}

fn Integration.part_of(self, solid: Size) -> read Part { @domain.parts[@domain.solids[solid].part] }

// This covers every field but the count of calls, including any that's added later.
spec fn has_same_state(a: Integration, b: Integration) -> Bool {
  identical(a, Integration { ..b, evaluations: a.evaluations })
}

// The run is as it was at the start, or as one of the steps since then left it.
spec fn is_reached(run: Integration, start: Integration) -> Bool {
  has_same_state(run, start)
    or (any Integration.add_solid(left) returned _ { has_same_state(run, left) })
    or any Integration.split(left) returned _ { has_same_state(run, left) }
}

spec fn spends_at_most(before: Integration, after: Integration, calls: Int) -> Bool {
  0 <= after.evaluations - before.evaluations <= calls
}

fn Integration.add_solid<E>(edit self, solid: Size, f: fn([F64], edit [F64]) fails E) {
  require solid < @domain.solids.size
  proved require solid == @mesh.added()

  claim identical(@domain, old @domain) and @mesh.outputs() == (old @mesh).outputs()
  claim if succeeds {
    @mesh.added() == (old @mesh).added() + 1
  } else {
    has_same_state(self, old self)
  }

  claim spends_at_most(old self, self, readings.cost(@part_of(solid).shape))

  // A part's first cell is the whole of it.
  claim if succeeds {
    whole = Region { solid, shape: @part_of(solid).shape, volume: @domain.solids[solid].volume }
    identical(regions_of(@mesh.cells), regions_of(old @mesh.cells) + [whole])
  }

  (cell, record) = @measure(solid, @part_of(solid).shape, @domain.solids[solid].volume, 0, f)
  @history.add(record)
  @mesh.add(cell)
}

// Both halves are measured before anything changes, so a failure leaves the run as it was.
fn Integration.split<E>(edit self, split: Split, f: fn([F64], edit [F64]) fails E) {
  require split.cell < @mesh.cells.size

  claim identical(@domain, old @domain) and @mesh.outputs() == (old @mesh).outputs()
  claim if succeeds { @mesh.added() == (old @mesh).added() } else { has_same_state(self, old self) }
  claim spends_at_most(old self, self, 2 * readings.cost((old @mesh.cells)[split.cell].shape))

  // Both halves stay in the part that the cell was in, and so does every other cell.
  claim if succeeds {
    @mesh.cells.map(cell => cell.solid)
      == (old @mesh.cells).map(cell => cell.solid) + [(old @mesh.cells)[split.cell].solid]
  }

  claim if succeeds {
    was = (old @mesh.cells)[split.cell]
    halves = cuts.halves(was.shape, split.direction, @domain.solids[was.solid].chart)
    regions.is_halved(regions_of(old @mesh.cells), regions_of(@mesh.cells), split.cell, halves)
  }

  whole = @mesh.cells[split.cell]
  (solid, volume, depth) = (whole.solid, whole.volume, whole.depth + 1)
  chart = @domain.solids[solid].chart
  (a, b) = cuts.halves(whole.shape, split.direction, chart)
  spec halves = (a, b)
  (lower, lower_record) = @measure(solid, a.shape, a.share * volume, depth, f)
  (upper, upper_record) = @measure(solid, b.shape, b.share * volume, depth, f)

  // The neighbors are found from the whole cell's faces, so they're warned while it's still there.
  before = View { cells: @mesh.cells, history: @history, solid: @domain.solids[solid] }
  @mesh.doubt(@lookout.warn_neighbors(split.cell, before), chart)

  @history.split(split.cell, Cut.new(split.direction, lower.shape), lower_record, upper_record)
  @mesh.split(split.cell, lower, upper, split.for_label)
  spec halved = regions_of(@mesh.cells)

  // What the cell held is judged by its halves' shapes and samples, so they have to be in place.
  after = View { cells: @mesh.cells, history: @history, solid: @domain.solids[solid] }
  @mesh.doubt(@lookout.hand_down(split, after), chart)
  prove identical(regions_of(@mesh.cells), halved)
  proof regions.halving_keeps_cover(regions_of(old @mesh.cells), halved, split.cell, halves)
}

fn Integration.measure<E>(
  edit self,
  solid: Size,
  take shape: Shape,
  volume: F64,
  depth: Size,
  f: fn([F64], edit [F64]) fails E,
) -> (meshes.Cell, Record) {
  proved require solid < @domain.solids.size and not @part_of(solid).shape.is_flat()

  claim if succeeds {
    result.0.solid == solid
      and result.0.label == @domain.solids[solid].label
      and identical((result.0.shape, result.0.volume), (old shape, volume))
  }

  claim has_same_state(self, old self)
  claim spends_at_most(old self, self, readings.cost(old shape))

  (start, cost) = (@evaluations, readings.cost(shape))
  outputs = @mesh.outputs()
  var lens = Lens.for_cell(shape, @domain.solids[solid].chart, outputs)
  stretched = lens.map(own => own.drawn_shape())
  drawn_shape = stretched else shape
  var values = List<F64>()
  values.reserve(cost * outputs)
  tally = readings.sample(drawn_shape, outputs, (drawn, edit out) => {
    invariant 0 <= @evaluations - start <= cost
    invariant has_same_state(self, old self)

    if @evaluations - start >= cost { panic("a rule takes as many samples as its cost") }
    if edit lens is some(own) {
      own.aim(drawn)
      @sample(solid, own.point, edit out, f)
      own.pass(drawn, edit out)
    } else {
      @sample(solid, drawn, edit out, f)
    }

    values.extend(out)
  })

  units = @domain.solids[solid].widths
  found = if lens is some(own) {
    readings.through_lens(own, tally, shape, volume, units)
  } else {
    readings.from_tally(tally, shape, volume, units)
  }

  if found.find_where(reading => not reading.is_finite()) is some(output) {
    fail Problem.overflow(output)
  }

  record = Record { volume, errors: found.map(reading => reading.error), values }
  label = @domain.solids[solid].label
  (meshes.Cell { solid, shape, volume, depth, readings: found, label }, record)
}

// This is the only place where the user's function is called.
fn Integration.sample<E>(
  edit self,
  solid: Size,
  point: [F64],
  edit out: [F64],
  f: fn([F64], edit [F64]) fails E,
) {
  claim has_same_state(self, old self) and @evaluations == old @evaluations + 1
  claim if succeeds {
    every value in out { value.is_finite() }
  }

  // An output that `f` forgets would otherwise keep a value from another point.
  out.fill(F64.nan())
  @evaluations += 1
  f(point, edit out)
  if out.find_where(value => not value.is_finite()) is some(output) {
    fail Problem.not_finite(output, @part_of(solid).label, copy point)
  }
}
