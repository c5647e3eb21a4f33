// Runs the survey of labels' costs through optimized code. Beside integrating the whole and each
// label separately, one label's tolerances may take about twice the calls, and more labels' about
// four times.
import ../bench/labels

fn main() -> u8 {
  var code: u8 = 0
  for job in labels.usual_jobs() {
    cost = job.cost()
    Console.print("{job.name}: {cost}")
    allowed = if job.labels.size == 1 { 2.2 } else { 4.4 }
    if F64(cost.together) > allowed * F64(cost.separately) { code = 1 }
  }

  code
}
