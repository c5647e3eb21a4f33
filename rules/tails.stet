// Watches how a function falls across a cell, on its way out along an infinite side.
//
// A slow tail is drawn as a singularity. The probe beside it puts the error at about 250 times its
// value times its distance, which covers what lies beyond for any power steeper than 1.004. This
// looks for the tails that the probe can't answer for.
import ../geometry/shapes { Interval }
import ../geometry/stretches { Spot, Stretch }
import ./tally { probe_margin }

// A tail is level if its heft keeps this much between two samples, as powers up to 1.006 do.
const level_share = 0.98

// On a cell's axis, only the rules' outer point and the probe are further out than this.
const outer_depth = 0.9

// The axis doesn't speak for a face whose corners, of both signs, are this many times its size.
// That can't go on, since in a half the axis has about half of what its corners do.
const far_above_axis = 4.0

// Beyond this many strides, a formula may well be 0 just because a term overflowed, as x^20 does.
const horizon = 1e14

// What a cell's samples show of one output's tail. One probe beside each face is on the cell's
// axis, and the rest are in its corners.
type Account {
  // A heft is a value's size times its remoteness, so for 1/|x| it's constant. These are the totals
  // for the probes beside two faces, and the last two on the axis.
  near_face_heft: F64 = 0.0,
  far_face_heft: F64 = 0.0,
  outer_heft: F64 = 0.0,
  probe_heft: F64 = 0.0,
  // These are values beside the far face, as the rules see them.
  on_axis: F64 = 0.0,
  lowest: Probe = Probe { value: F64.infinity() },
  highest: Probe = Probe { value: -F64.infinity() },
}

type Probe { value: F64, sample: List<F64> = [] }

pub type Tail {
  pub readonly axis: Size,
  is_upward: Bool,
  // The cell runs on far beyond its last sample. If not, it's beyond the horizon.
  pub readonly is_open: Bool,
  accounts: List<Account>,
}

// Returns none if there's nothing to watch for along this side of a cell.
pub fn Tail.along(axis: Size, stretch: Stretch, side: Interval, outputs: Size) -> Tail? {
  is_open = stretch.trails_off(side, probe_margin)
  if not (is_open or stretch.is_beyond(side, horizon)) { return none }

  accounts = List.filled(outputs, Account {})
  Tail { axis, is_upward: stretch.is_upward(side), is_open, accounts }
}

fn Tail.depth_of(self, sample: [F64]) -> F64 {
  if @is_upward { sample[@axis] } else { 1.0 - sample[@axis] }
}

fn Tail.is_on_axis(self, sample: [F64], center: [F64]) -> Bool {
  sample[..@axis] == center[..@axis] and sample[@axis + 1..] == center[@axis + 1..]
}

// Takes in the function's own values at a sample. It and the cell's center are as they're drawn,
// and `spots` says where it really was.
pub fn Tail.hear(edit self, sample: [F64], center: [F64], spots: [Spot], values: [F64]) {
  depth = @depth_of(sample)
  if probe_margin < depth < outer_depth { return }

  is_on_axis = @is_on_axis(sample, center)
  remoteness = spots[@axis].remoteness
  for output, edit account in @accounts {
    heft = values[output].abs() * remoteness
    if depth <= probe_margin {
      account.near_face_heft += heft
    } else if depth >= 1.0 - probe_margin {
      account.add_far_probe(sample, is_on_axis, heft, stretches.weigh_at(spots, values[output]))
    } else if is_on_axis {
      account.outer_heft = heft
    }
  }
}

fn Account.add_far_probe(edit self, sample: [F64], is_on_axis: Bool, heft: F64, value: F64) {
  @far_face_heft += heft
  if is_on_axis { (@probe_heft, @on_axis) = (heft, value) }
  if value < @lowest.value { @lowest = Probe { value, sample: copy sample } }
  if value > @highest.value { @highest = Probe { value, sample: copy sample } }
}

// Returns an axis across which an open tail changes sign so evenly that its own axis misses it.
// Whether it's level can only be told once the cell has been cut there.
pub fn Tail.axis_of_balance(self, output: Size) -> Size? {
  account = @accounts[output]
  balanced = min(account.highest.value, -account.lowest.value)
  if not (@is_open and balanced > far_above_axis * account.on_axis.abs()) { return none }

  for axis, x in account.highest.sample {
    if x != account.lowest.sample[axis] { return axis }
  }

  // The cell is too narrow for floats to keep its corners apart.
  none
}

// Returns how much an open tail varies across its far face.
pub fn Tail.spread(self, output: Size) -> F64 {
  account = @accounts[output]
  if @is_open { account.highest.value - account.lowest.value } else { 0.0 }
}

// Returns whether an output falls no faster than about 1/|x|, so that nothing bounds what's beyond.
// The axis shows that past the bulk of a function, and the faces do if it's 0 on the axis.
pub fn Tail.is_level(self, output: Size) -> Bool {
  account = @accounts[output]
  @is_open
    and (account.probe_heft > level_share * account.outer_heft
      or account.far_face_heft > level_share * account.near_face_heft)
}

// Returns whether an output has turned to 0 so far out that floats are the likely cause. An open
// cell is cut first, since its samples are too far apart to tell a sudden drop from a gradual one.
pub fn Tail.has_vanished(self, output: Size) -> Bool {
  account = @accounts[output]
  not @is_open and account.near_face_heft > 0.0 and account.far_face_heft == 0.0
}
