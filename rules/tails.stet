// Watches how a function falls across a cell, on its way out along an infinite side.
//
// A slow tail is drawn as a singularity. The probe beside it puts the error at about 250 times its
// value times its distance, which covers what lies beyond for any power steeper than 1.004. This
// looks for the tails that the probe can't answer for.
import ../geometry/shapes { Interval }
import ../geometry/stretches { Stretch }
import ./tally { probe_margin }

// A tail is level if its heft keeps this much between two samples, as powers up to 1.006 do.
const level_share = 0.98

// On a cell's axis, only the rules' outer point and the probe are further out than this.
const outer_depth = 0.9

// The axis doesn't speak for a face whose corners, of both signs, are this many times its size.
// That can't go on, since in a half the axis has about half of what its corners do.
const far_above_axis = 4.0

// Beyond this many strides, a formula may well be 0 just because a term overflowed, as x^20 does.
const horizon = 1e14

// A heft is a value's size times its remoteness, so for 1/|x| it's constant. These are the totals
// of the probes beside each of two faces, and the last two hefts on the cell's axis.
type Hefts { near_face: F64 = 0.0, far_face: F64 = 0.0, outer: F64 = 0.0, probe: F64 = 0.0 }

// An output's values at the probes beside the far face, as the rules see them. One of those is on
// the cell's axis, and the rest are in its corners.
type FarFace {
  on_axis: F64 = 0.0,
  lowest: Probe = Probe { value: F64.infinity() },
  highest: Probe = Probe { value: -F64.infinity() },
}

type Probe { value: F64, sample: List<F64> = [] }

pub type Tail {
  pub readonly axis: Size,
  is_upward: Bool,
  // The cell runs on far beyond its last sample. If not, it's beyond the horizon.
  pub readonly is_open: Bool,
  of_output: List<Hefts>,
  far_faces: List<FarFace>,
}

// Returns none if there's nothing to watch for along this side of a cell.
pub fn Tail.along(axis: Size, stretch: Stretch, side: Interval, outputs: Size) -> Tail? {
  is_open = stretch.trails_off(side, probe_margin)
  if not (is_open or stretch.is_beyond(side, horizon)) { return none }

  of_output = List.filled(outputs, Hefts {})
  far_faces = List.filled(outputs, FarFace {})
  Tail { axis, is_upward: stretch.is_upward(side), is_open, of_output, far_faces }
}

fn Tail.depth_of(self, sample: [F64]) -> F64 {
  if @is_upward { sample[@axis] } else { 1.0 - sample[@axis] }
}

fn Tail.is_on_axis(self, sample: [F64], center: [F64]) -> Bool {
  sample[..@axis] == center[..@axis] and sample[@axis + 1..] == center[@axis + 1..]
}

// Takes in the function's own values at a sample. It and the cell's center are as they're drawn.
pub fn Tail.hear(edit self, sample: [F64], center: [F64], remoteness: F64, values: [F64]) {
  depth = @depth_of(sample)
  if probe_margin < depth < outer_depth { return }

  is_on_axis = @is_on_axis(sample, center)
  for output, edit hefts in @of_output {
    heft = values[output].abs() * remoteness
    if depth <= probe_margin {
      hefts.near_face += heft
    } else if depth >= 1.0 - probe_margin {
      hefts.far_face += heft
      if is_on_axis { hefts.probe = heft }
    } else if is_on_axis {
      hefts.outer = heft
    }
  }
}

// Takes in the same sample's values as the rules see them.
pub fn Tail.hear_drawn(edit self, sample: [F64], center: [F64], values: [F64]) {
  if @depth_of(sample) < 1.0 - probe_margin { return }

  is_on_axis = @is_on_axis(sample, center)
  for output, edit face in @far_faces {
    value = values[output]
    if is_on_axis { face.on_axis = value }
    if value < face.lowest.value { face.lowest = Probe { value, sample: copy sample } }
    if value > face.highest.value { face.highest = Probe { value, sample: copy sample } }
  }
}

// Returns an axis across which an open tail changes sign so evenly that its own axis misses it.
// Whether it's level can only be told once the cell has been cut there.
pub fn Tail.axis_of_balance(self, output: Size) -> Size? {
  face = @far_faces[output]
  balanced = min(face.highest.value, -face.lowest.value)
  if not (@is_open and balanced > far_above_axis * face.on_axis.abs()) { return none }

  for axis, x in face.highest.sample {
    if x != face.lowest.sample[axis] { return axis }
  }

  // The cell is too narrow for floats to keep its corners apart.
  none
}

// Returns how much an open tail varies across its far face.
pub fn Tail.spread(self, output: Size) -> F64 {
  face = @far_faces[output]
  if @is_open { face.highest.value - face.lowest.value } else { 0.0 }
}

// Returns whether an output falls no faster than about 1/|x|, so that nothing bounds what's beyond.
// The axis shows that past the bulk of a function, and the faces do if it's 0 on the axis.
pub fn Tail.is_level(self, output: Size) -> Bool {
  hefts = @of_output[output]
  @is_open
    and (hefts.probe > level_share * hefts.outer or hefts.far_face > level_share * hefts.near_face)
}

// Returns whether an output has turned to 0 so far out that floats are the likely cause. An open
// cell is cut first, since its samples are too far apart to tell a sudden drop from a gradual one.
pub fn Tail.has_vanished(self, output: Size) -> Bool {
  hefts = @of_output[output]
  not @is_open and hefts.near_face > 0.0 and hefts.far_face == 0.0
}
