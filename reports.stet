// What a run has found, overall and for each part.
import math
import ./domains { Domain, Part }
import ./ledgers { Estimate }
import ./meshes { Mesh }

// A flat part has no cells, and its totals are exactly 0.
pub data PartReport { label: Text, is_flat: Bool, cell_count: Size, totals: List<Estimate> }

// Each list of totals has an estimate for each output. `parts` is in the order that they were
// given. Once every part has been sampled, `by_label` has the totals of each label that has its own
// tolerances. `parts_of` has the positions of every label's parts.
pub data Report {
  totals: List<Estimate>,
  parts: List<PartReport>,
  splits: Size,
  evaluations: Size,
  by_label: Map<Text, List<Estimate>> = Map(),
  parts_of: Map<Text, List<Size>>,
}

// Returns the totals over all the parts that have a label, or none if no part has it.
pub fn Report.labeled(self, label: Str) -> List<Estimate>? {
  claim if @by_label.get(label) is some(held) { result is some(totals) and identical(totals, held) }

  // These are the figures that were held to the tolerances. The parts' totals are each rounded, so
  // their sum could be just outside.
  if @by_label.get(label) is some(totals) { return totals }

  positions = try @parts_of.get(label)
  List.filled_by(@totals.size, output => sum(positions.map(at => @parts[at].totals[output])))
}

// Returns the labels of the parts that have no volume, and so were never sampled.
pub fn Report.flat_labels(self) -> List<Text> {
  @parts.filter(part => part.is_flat).map(part => part.label)
}

// The report has each part in its place, and says whether it's flat.
pub spec fn lists_parts(report: Report, parts: [Part]) -> Bool {
  report.parts.size == parts.size and every index, part in parts {
    report.parts[index].label == part.label and report.parts[index].is_flat == part.shape.is_flat()
  }
}

// Each part's figures come from all of its own cells, and from no others.
pub spec fn adds_up(report: Report, domain: Domain, mesh: Mesh) -> Bool {
  every index, part in report.parts {
    is_sum_over(part, cells_in(index, domain, mesh.cells.size, mesh), mesh)
  }
}

// A label that has its own tolerances is reported with its own running totals.
pub spec fn shows_labels(report: Report, domain: Domain, mesh: Mesh) -> Bool {
  every label: Text {
    if domain.labels.position(label) is some(at) {
      at < mesh.labels.size
        and report.by_label.get(label) is some(totals)
        and identical(totals, mesh.labels[at].totals())
    }
  }
}

// Returns the positions of a part's cells, among the first `count`.
spec fn cells_in(part: Int, domain: Domain, count: Int, mesh: Mesh) -> [Int] {
  range_list(0, count).filter(
    at => mesh.cells.get(at) is some(cell)
      and domain.solids.get(cell.solid) is some(solid)
      and solid.part == part
  )
}

spec fn is_sum_over(part: PartReport, cells: [Int], mesh: Mesh) -> Bool {
  part.cell_count == cells.size
    and part.totals.size == mesh.outputs()
    and every output, total in part.totals {
      if cells.is_empty() and not part.is_flat {
        total.error == F64.infinity()
      } else {
        identical(
          total.value,
          math.exact_sum(cells.map(at => mesh.cells[at].readings[output].value)),
        )
          and identical(
            total.error,
            math.exact_sum(cells.map(at => mesh.cells[at].readings[output].error)),
          )
      }
    }
}

pub fn report_of(domain: Domain, mesh: Mesh, evaluations: Size) -> Report {
  require mesh.labels.size == domain.labels.size

  claim lists_parts(result, domain.parts) and result.evaluations == evaluations
  claim if mesh.added() >= domain.solids.size { shows_labels(result, domain, mesh) }
  claim if mesh.added() >= domain.solids.size {
    identical(result.totals, mesh.overall.totals())
  } else {
    every total in result.totals { total.error == F64.infinity() }
  }

  claim adds_up(result, domain, mesh)
  claim identical(
    result.totals.map(total => total.value),
    mesh.overall.standings.map(standing => standing.estimate.value),
  )

  var cells_of = List.filled(domain.parts.size, List<Size>())
  for at, cell in mesh.cells {
    invariant every index, own in cells_of { own == cells_in(index, domain, at, mesh) }

    cells_of[domain.solids[cell.solid].part].push(at)
  }

  parts =
    List.filled_by(cells_of.size, index => part_report(domain.parts[index], cells_of[index], mesh))

  // Nothing is known about a part until it has been sampled.
  var totals = mesh.overall.totals(), by_label = Map<Text, List<Estimate>>()
  if mesh.added() < domain.solids.size {
    for edit total in totals { total.error = F64.infinity() }
  } else {
    for at, scope in mesh.labels { by_label[domain.labels.key_at(at)] = scope.totals() }
  }

  Report {
    totals,
    parts,
    splits: mesh.splits,
    evaluations,
    by_label,
    parts_of: positions_by_label(domain.parts),
  }
}

fn positions_by_label(parts: [Part]) -> Map<Text, List<Size>> {
  var positions = Map<Text, List<Size>>()
  for at, part in parts { positions.get_or_insert(part.label, []).push(at) }
  positions
}

fn part_report(part: Part, cells: [Size], mesh: Mesh) -> PartReport {
  claim result.label == part.label and result.is_flat == part.shape.is_flat()
  claim if every at in cells { at < mesh.cells.size } { is_sum_over(result, cells, mesh) }

  is_flat = part.shape.is_flat()
  totals = List.filled_by(mesh.outputs(), output => {
    if cells.is_empty() and not is_flat { return Estimate { value: 0.0, error: F64.infinity() } }
    sum(cells.map(cell => estimate_in(mesh, cell, output)))
  })

  PartReport { label: part.label, is_flat, cell_count: cells.size, totals }
}

fn estimate_in(mesh: Mesh, cell: Size, output: Size) -> Estimate {
  reading = mesh.cells[cell].readings[output]
  Estimate { value: reading.value, error: reading.error }
}

fn sum(estimates: [Estimate]) -> Estimate {
  Estimate {
    value: math.exact_sum(estimates.map(estimate => estimate.value)),
    error: math.exact_sum(estimates.map(estimate => estimate.error)),
  }
}
