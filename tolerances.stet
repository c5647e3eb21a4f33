// The user's tolerances: what it means to meet them, and which ones are refused.
import ./domains { Domain, Part }
import ./ledgers { Estimate }
import ./problems { Problem }

// An output meets its tolerance when its error is within either of these. An integral that may be
// 0 needs an absolute one.
pub data Tolerance { absolute: F64 = 0.0, relative: F64 = 0.0 }

pub fn Tolerance.is_met_by(self, estimate: Estimate) -> Bool {
  estimate.value.is_finite()
    and estimate.error.is_finite()
    and (estimate.error <= @absolute or estimate.error <= @relative * estimate.value.abs())
}

// This is what success means. It's spelled out apart from is_met_by, so that it checks that too.
pub spec fn meets_all(totals: [Estimate], tolerances: [Tolerance]) -> Bool {
  totals.size == tolerances.size and every output, total in totals {
    total.value.is_finite()
      and total.error.is_finite()
      and (total.error <= tolerances[output].absolute
        or total.error <= tolerances[output].relative * total.value.abs())
  }
}

// A label's own tolerances, one for each output. They apply to the totals over all the parts that
// have the label, and a relative one is relative to that total.
pub data LabelTolerances { label: Text, tolerances: List<Tolerance> }

// Each label is a part's and is given once, with a tolerance for each output that isn't negative or
// NaN.
pub spec fn are_sound(by_label: [LabelTolerances], parts: [Part], outputs: Int) -> Bool {
  every index, own in by_label {
    (any part in parts { part.label == own.label })
      and (every earlier in by_label[..index] { earlier.label != own.label })
      and own.tolerances.size == outputs
      and every tolerance in own.tolerances {
        tolerance.absolute >= 0.0 and tolerance.relative >= 0.0
      }
  }
}

pub fn check_overall(tolerances: [Tolerance], outputs: Size) fails Problem {
  if tolerances.size != outputs { fail :wrong_tolerance_count(tolerances.size, outputs) }
  if first_bad(tolerances) is some(output) { fail :bad_tolerance(output) }
}

fn first_bad(tolerances: [Tolerance]) -> Size? {
  tolerances.find_where(tolerance => not (tolerance.absolute >= 0.0 and tolerance.relative >= 0.0))
}

// A label's tolerances once they've been checked. `at` is its position among the run's labels.
pub data Goal { label: Text, at: Size, tolerances: List<Tolerance> }

pub fn goals_of(by_label: [LabelTolerances], domain: Domain, outputs: Size) -> List<Goal>
    fails Problem {
  claim if succeeds { are_sound(by_label, domain.parts, outputs) }
  claim if succeeds {
    result.size == by_label.size and every index, goal in result {
      goal.label == by_label[index].label
        and domain.labels.position(goal.label) == goal.at
        and identical(goal.tolerances, by_label[index].tolerances)
    }
  }

  positions = positions_of(by_label.map(own => own.label), domain)
  var goals = List<Goal>()
  for index, own in by_label {
    if own.tolerances.size != outputs {
      fail :wrong_label_tolerance_count(own.label, own.tolerances.size, outputs)
    }

    if first_bad(own.tolerances) is some(output) { fail :bad_label_tolerance(own.label, output) }
    goals.push(Goal { label: own.label, at: positions[index], tolerances: own.tolerances })
  }

  given = Set.of(positions)
  for at in 0..domain.labels.size {
    if not given.has(at) { fail :dropped_label(domain.labels.key_at(at)) }
  }

  goals
}

// Returns where each label is among the run's.
pub fn positions_of(labels: [Text], domain: Domain) -> List<Size> fails Problem {
  claim if succeeds {
    result.size == labels.size and every index, label in labels {
      domain.labels.position(label) == result[index] and not labels[..index].has(label)
    }
  }

  var positions = List<Size>(), seen = Set<Text>()
  for label in labels {
    at = domain.labels.position(label) else {
      is_known = domain.parts.any(part => part.label == label)
      fail if is_known { Problem.added_label(label) } else { Problem.unknown_label(label) }
    }

    if not seen.add(label) { fail :repeated_label(label) }
    positions.push(at)
  }

  positions
}
