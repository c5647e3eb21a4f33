// Random domains and functions, for tests of what has to hold in every run.
import cubature { Part }
import math
import random
import ./fixtures { corner_vertices }

pub const outputs = 3

// Makes a few boxes and simplices, some of them flat. Part k lies between 10k and 10k + 4 on
// axis 0.
pub fn parts_from(seed: u32) -> List<Part> {
  var rng = random.new(seed)
  n = rng.between(1, 3)
  List.filled_by(rng.between(1, 4), k => {
    var corners = List.filled_by(n + 1, _ => List.filled_by(n, _ => 4.0 * rng.float()))
    for edit corner in corners { corner[0] += 10.0 * F64(k) }

    is_flat = k > 0 and rng.chance(0.3)
    if is_flat { corners[1] = corners[0] }
    label = if is_flat { "flat" } else { "solid" }
    if rng.chance(0.5) { return Part.simplex(label, corners) }

    (a, b) = (corners[0], corners[1])
    Part.box(label, List.filled_by(n, axis => (min(a[axis], b[axis]), max(a[axis], b[axis]))))
  })
}

// Has a wave, a kink and a ridge, whose scales and rough directions differ.
pub fn field(point: [F64], edit out: [F64]) {
  (first, last) = (point[0] % 10.0, point[point.size - 1] % 10.0)
  out[0] = 1e6 * (2.0 + (3.0 * first).sin())
  out[1] = 1e-6 * (last - 1.7).abs()
  out[2] = 1.0 / (0.3 + (first + last - 4.0).powi(2))
}

// A wide part with a narrow peak for each output, so that cells have to answer for what their
// neighbors and their earlier samples saw.
pub data Peaks { part: Part, centers: List<List<F64>> }

// The part is a box or a simplex, with a corner at the origin and a different width on each axis.
pub fn peaks_from(seed: u32, count: Size) -> Peaks {
  var rng = random.new(seed)
  n = rng.choice([1, 2, 2, 2, 3]) else panic("there are five")
  widths = List.filled_by(n, _ => 30.0 + 90.0 * rng.float())
  centers = List.filled_by(count, _ => widths.map(width => width * rng.float() / F64(n)))
  if rng.chance(0.5) {
    return Peaks { part: Part.box("wide", widths.map(width => (0.0, width))), centers }
  }

  Peaks { part: Part.simplex("wide", corner_vertices(widths)), centers }
}

pub fn Peaks.field(self, point: [F64], edit out: [F64]) {
  for output, center in @centers {
    out[output] = (-math.sum_of_pairs(center, point, (a, b) => (a - b) * (a - b)) / 2.0).exp()
  }
}
