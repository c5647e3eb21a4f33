// What a run has found, overall and for each part.
import math
import ./domains { Domain }
import ./ledgers { Estimate }
import ./meshes { Mesh }

// A flat part has no cells, and its totals are exactly 0.
pub data PartReport { label: Text, is_flat: Bool, cell_count: Size, totals: List<Estimate> }

// Each list of totals has an estimate for each output. `parts` is in the order that they were
// given.
pub data Report { totals: List<Estimate>, parts: List<PartReport>, splits: Size, evaluations: Size }

// Returns the totals over all the parts that have a label, or none if no part has it.
pub fn Report.labeled(self, label: Str) -> List<Estimate>? {
  parts = @parts.filter(part => part.label == label)
  if parts.is_empty() { return none }
  List.filled_by(@totals.size, output => sum(parts.map(part => part.totals[output])))
}

// Returns the labels of the parts that have no volume, and so were never sampled.
pub fn Report.flat_labels(self) -> List<Text> {
  @parts.filter(part => part.is_flat).map(part => part.label)
}

pub fn report_of(domain: Domain, mesh: Mesh, evaluations: Size) -> Report {
  claim if mesh.added() >= domain.solids.size {
    identical(result.totals, mesh.standings.map(standing => standing.estimate))
  }

  outputs = mesh.standings.size
  var parts = domain.parts.map(part => PartReport {
    label: part.label,
    is_flat: true,
    cell_count: 0,
    totals: List.filled(outputs, Estimate { value: 0.0, error: 0.0 }),
  })

  var cells_of = List.filled(domain.solids.size, List<Size>())
  for at, cell in mesh.cells { cells_of[cell.solid].push(at) }

  for at, solid in domain.solids {
    edit part = parts[solid.part]
    part.is_flat = false
    part.cell_count = cells_of[at].size
    for output, edit total in part.totals {
      total = sum(cells_of[at].map(cell => estimate_in(mesh, cell, output)))
      if part.cell_count == 0 { total.error = F64.infinity() }
    }
  }

  // Nothing is known about a part until it has been sampled.
  var totals = mesh.standings.map(standing => standing.estimate)
  if mesh.added() < domain.solids.size {
    for edit total in totals { total.error = F64.infinity() }
  }

  Report { totals, parts, splits: mesh.splits, evaluations }
}

fn estimate_in(mesh: Mesh, cell: Size, output: Size) -> Estimate {
  reading = mesh.cells[cell].readings[output]
  Estimate { value: reading.value, error: reading.error }
}

fn sum(estimates: [Estimate]) -> Estimate {
  Estimate {
    value: math.exact_sum(estimates.map(estimate => estimate.value)),
    error: math.exact_sum(estimates.map(estimate => estimate.error)),
  }
}
