// Measures what labels' own tolerances cost, beside integrating the whole and each label by itself.
import cubature { LabelTolerances, Part, Tolerance, integrate }
import math { tau }

const infinity = F64.infinity()
const line = (-infinity, infinity)

// Every tolerance is relative, and is the same for each output.
pub data Job {
  name: Text,
  parts: List<Part>,
  f: fn([F64], edit [F64]),
  overall: F64,
  labels: List<(Text, F64)>,
  outputs: Size = 1,
}

pub data Cost { together: Int, separately: Int }

fn Job.tolerances(self, relative: F64) -> List<Tolerance> {
  List.filled(@outputs, Tolerance { relative })
}

fn Job.calls(self, take parts: List<Part>, relative: F64, by_label: [LabelTolerances] = []) -> Int {
  integrate(parts, @tolerances(relative), @f, by_label: by_label).evaluations
}

pub fn Job.cost(self) -> Cost {
  var separately = @calls(@parts, @overall), by_label = List<LabelTolerances>()
  for (label, relative) in @labels {
    separately += @calls(@parts.filter(part => part.label == label), relative)
    by_label.push(LabelTolerances { label, tolerances: @tolerances(relative) })
  }

  Cost { together: @calls(@parts, @overall, by_label), separately }
}

fn normal(point: [F64], edit out: [F64]) {
  out[0] = 1.0
  for x in point { out[0] *= (-x * x / 2.0).exp() / tau.sqrt() }
}

fn decay(point: [F64], edit out: [F64]) {
  out[0] = (-point[0] - point[1]).exp()
  out[1] = point[0] * out[0]
}

// Has a disk's edge in the unit square, and is smooth and faint beyond it.
fn disk_and_glow(point: [F64], edit out: [F64]) {
  out[0] = F64(Int(point.sum(x => x * x) < 1.0)) + (-3.0 * point.sum()).exp()
}

fn tail(take name: Text, overall: F64, own: F64) -> Job {
  Job {
    name,
    parts: [
      Part.box("bulk", [(-8.0, 5.0), (-8.0, 8.0)]),
      Part.box("tail", [(5.0, 12.0), (-8.0, 8.0)]),
    ],
    f: normal,
    overall,
    labels: [("tail", own)],
  }
}

// Cuts a normal density into strips, which each have a tolerance. The last one's may be different.
fn strips(count: Int, usual: F64, last: F64) -> Job {
  width = 8.0 / F64(count)
  Job {
    name: "{count} strips to {usual}, and the last to {last}",
    parts: List.filled_by(count, k => Part.box("{k}", [
      (F64(k) * width, F64(k + 1) * width),
      (-8.0, 8.0),
    ])),
    f: normal,
    overall: usual,
    labels: List.filled_by(count, k => ("{k}", if k == count - 1 { last } else { usual })),
  }
}

fn disk_beside_glow(take name: Text, take labels: List<(Text, F64)>) -> Job {
  parts = [Part.box("disk", [(0.0, 1.0), (0.0, 1.0)]), Part.box("glow", [(2.0, 4.0), (0.0, 2.0)])]
  Job { name, parts, f: disk_and_glow, overall: 1e-1, labels }
}

// These have one or two labels, or many whose tolerances are the same.
pub fn usual_jobs() -> List<Job> {
  [
    tail("a tail", 1e-4, 1e-4),
    tail("a tight tail", 1e-2, 1e-10),
    tail("a loose tail", 1e-10, 1e-2),
    Job {
      name: "a failure in all of space",
      parts: [
        Part.box("works", [(-infinity, 5.0), line, line]),
        Part.box("fails", [(5.0, infinity), line, line]),
      ],
      f: normal,
      overall: 1e-3,
      labels: [("fails", 1e-4)],
    },
    Job {
      name: "two tails",
      parts: [
        Part.box("bulk", [(-10.0, 10.0)]),
        Part.box("tails", [(-infinity, -10.0)]),
        Part.box("tails", [(10.0, infinity)]),
      ],
      f: normal,
      overall: 1e-6,
      labels: [("tails", 1e-8)],
    },
    Job {
      name: "a triangle with two outputs",
      parts: [
        Part.box("plate", [(0.0, 1.0), (0.0, 1.0)]),
        Part.simplex("tip", [[20.0, 0.0], [30.0, 0.0], [20.0, 10.0]]),
      ],
      f: decay,
      overall: 1e-3,
      labels: [("tip", 1e-8)],
      outputs: 2,
    },
    disk_beside_glow("a tight label beside a step", [("glow", 1e-10)]),
    disk_beside_glow("a tight label beside a loose one with a step", [
      ("disk", 1e-1),
      ("glow", 1e-10),
    ]),
    strips(10, 1e-6, 1e-6),
    strips(100, 1e-6, 1e-6),
  ]
}

fn main() {
  for job in usual_jobs() + [3, 10, 100].map(count => strips(count, 1e-2, 1e-8))[..] {
    cost = job.cost()
    ratio = F64(cost.together) / F64(cost.separately)
    Console.print("{job.name}: {cost}, or {ratio.to_fixed(1)} times")
  }
}
