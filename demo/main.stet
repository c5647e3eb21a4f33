// Finds the mass and the center of mass of a stone hut whose density falls with height: roughly at
// first, and then precisely, by resuming the same run.
import cubature { Integration, Part, Report, Tolerance }

// The roof is a pyramid, made of two tetrahedra that share a label.
fn hut() -> List<Part> {
  apex: List<F64> = [1.0, 1.0, 5.0]
  [
    Part.box("walls", [(0.0, 4.0), (0.0, 3.0), (0.0, 2.0)]),
    Part.simplex("roof", [[0.0, 0.0, 2.0], [4.0, 0.0, 2.0], [4.0, 3.0, 2.0], apex]),
    Part.simplex("roof", [[0.0, 0.0, 2.0], [0.0, 3.0, 2.0], [4.0, 3.0, 2.0], apex]),
    Part.box("doormat", [(1.0, 2.0), (-1.0, 0.0), (0.0, 0.0)]),
  ]
}

// The outputs are the mass, and its moments along x, y and z.
fn moments(point: [F64], edit out: [F64]) {
  density = 2.0 * (-point[2]).exp()
  out[0] = density
  for axis, x in point { out[axis + 1] = density * x }
}

fn show(title: Str, report: Report) {
  Console.print("{title}, after {report.splits} splits and {report.evaluations} evaluations:")
  for label in ["walls", "roof"] {
    mass = (report.labeled(label) else panic("the hut has that part"))[0]
    Console.print("  {label}: {mass.value.to_fixed(10)} t, give or take {mass.error.to_fixed(10)}")
  }

  center = report.totals[1..].map(moment => (moment.value / report.totals[0].value).to_fixed(6))
  Console.print("  center of mass: {center.join(", ")}")
  Console.print("  flat: {report.flat_labels().join(", ")}")
}

fn main() {
  var run = Integration.new(hut(), 4)
  show("Roughly", run.refine(List.filled(4, Tolerance { relative: 1e-3 }), moments))
  show("Precisely", run.refine(List.filled(4, Tolerance { relative: 1e-10 }), moments))
}
