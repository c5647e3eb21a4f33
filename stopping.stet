// Decides whether a run has succeeded, needs another split, or is stuck.
import ./meshes { Mesh }
import ./problems { Problem }
import ./scopes { Scope }
import ./tolerances { Goal, Tolerance, meets_all }

// Returns whether every tolerance is met, and fails if more splits would be no use. One output or
// label that's stuck doesn't stop the others from reaching theirs.
// `lagging` is the goal that last held the run back.
pub fn has_succeeded(tolerances: [Tolerance], goals: [Goal], mesh: Mesh, edit lagging: Size) -> Bool
    fails Problem {
  require tolerances.size == mesh.outputs()
  proved require are_for(goals, mesh)

  // It also never holds back a success, unless a total has overflowed.
  claim (succeeds and result)
    == (mesh.overall.standings.all(standing => standing.is_finite())
      and meets_all(mesh.overall.totals(), tolerances)
      and meets_goals(mesh, goals))

  claim if succeeds and not result {
    not (meets_all(mesh.overall.totals(), tolerances) and meets_goals(mesh, goals))
  }

  // It only gives up once no unmet output can improve, overall or for a label, and it names one of
  // those.
  claim if fails :precision_limit(output) {
    is_unmet(output, tolerances, mesh.overall)
      and is_settled(tolerances, mesh.overall)
      and meets_goals(mesh, goals)
  }

  claim if fails :label_precision_limit(label, output) {
    (any goal in goals {
      goal.label == label and is_unmet(output, goal.tolerances, mesh.labels[goal.at])
    })
      and is_settled(tolerances, mesh.overall)
      and every goal in goals { is_settled(goal.tolerances, mesh.labels[goal.at]) }
  }

  // A label's totals can't overflow unless the overall error or magnitude does.
  if mesh.overall.standings.find_where(standing => not standing.is_finite()) is some(output) {
    fail :overflow(output)
  }

  if needs_splits(tolerances, mesh.overall) { return false }
  if find_lagging(goals, mesh, lagging) is some(index) {
    lagging = index
    return false
  }

  // A label's divergent tail leaves the overall totals stuck too, and the label says more.
  for goal in goals {
    output = first_unmet(goal.tolerances, mesh.labels[goal.at]) else continue
    fail :label_precision_limit(goal.label, output)
  }

  if first_unmet(tolerances, mesh.overall) is some(output) { fail :precision_limit(output) }
  true
}

// Returns a goal that needs more splits. Looking from the last one that did saves going through all
// the labels at every split.
fn find_lagging(goals: [Goal], mesh: Mesh, start: Size) -> Size? {
  proved require are_for(goals, mesh)

  claim if result is some(index) {
    index < goals.size
      and not meets_all(mesh.labels[goals[index].at].totals(), goals[index].tolerances)
  } else {
    every goal in goals { is_settled(goal.tolerances, mesh.labels[goal.at]) }
  }

  found = goals[start..].find_where(goal => needs_splits(goal.tolerances, mesh.labels[goal.at]))
  if found is some(skipped) { return start + skipped }
  goals[..start].find_where(goal => needs_splits(goal.tolerances, mesh.labels[goal.at]))
}

fn needs_splits(tolerances: [Tolerance], scope: Scope) -> Bool {
  require tolerances.size == scope.standings.size

  claim result == not is_settled(tolerances, scope)
  claim if result { not meets_all(scope.totals(), tolerances) }

  for output, standing in scope.standings {
    if standing.can_improve() and not tolerances[output].is_met_by(standing.estimate) {
      return true
    }
  }

  false
}

fn first_unmet(tolerances: [Tolerance], scope: Scope) -> Size? {
  require tolerances.size == scope.standings.size

  claim (result is none) == meets_all(scope.totals(), tolerances)
  claim if result is some(output) { is_unmet(output, tolerances, scope) }

  for output, standing in scope.standings {
    if not tolerances[output].is_met_by(standing.estimate) { return output }
  }

  none
}

spec fn are_for(goals: [Goal], mesh: Mesh) -> Bool {
  every goal in goals {
    goal.at < mesh.labels.size and goal.tolerances.size == mesh.outputs()
  }
}

spec fn meets_goals(mesh: Mesh, goals: [Goal]) -> Bool {
  every goal in goals { meets_all(mesh.labels[goal.at].totals(), goal.tolerances) }
}

spec fn is_unmet(output: Int, tolerances: [Tolerance], scope: Scope) -> Bool {
  0 <= output < scope.standings.size
    and not tolerances[output].is_met_by(scope.standings[output].estimate)
}

spec fn is_settled(tolerances: [Tolerance], scope: Scope) -> Bool {
  every output, standing in scope.standings {
    tolerances[output].is_met_by(standing.estimate) or not standing.can_improve()
  }
}
