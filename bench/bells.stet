// Normal peaks of unit variance in a wide part, on a floor whose integral is known too.
import cubature { Part }
import math { tau }
import random { Rng }

// Less than 1e-14 of a peak lies beyond a face that's this far from its center.
const clearance = 8.0

// A cube with a corner at the origin, or the simplex that has that corner's edges.
pub data Site { is_box: Bool, n: Int, width: F64 }

pub fn Site.part(self) -> Part {
  if @is_box { return Part.box("cube", List.filled(@n, (0.0, @width))) }
  Part.simplex("corner", List.filled_by(@n + 1, at => {
    List.filled_by(@n, axis => if axis + 1 == at { @width } else { 0.0 })
  }))
}

pub fn Site.name(self) -> Text { "{@n}D {if @is_box { "box" } else { "simplex" }}" }

// Returns whether all of a peak with this center is inside.
pub fn Site.holds(self, center: [F64]) -> Bool {
  center.all(x => clearance <= x <= @width - clearance)
    and (@is_box or @width - center.sum() >= clearance * F64(@n).sqrt())
}

pub fn Site.draw_center(self, edit rng: Rng) -> List<F64> {
  loop {
    center = List.filled_by(@n, _ => @width * rng.float())
    if @holds(center) { return center }
  }
}

// Returns the integral of a power of the first coordinate.
fn Site.moment(self, power: Int) -> F64 {
  var total = @width.powi(@n + power)
  for k in 1..=(if @is_box { 1 } else { @n }) { total /= F64(power + k) }
  total
}

// A peak whose mass is negative is a dip.
pub data Bell { center: List<F64>, mass: F64 = 1.0 }

pub fn Bell.distance(self, point: [F64]) -> F64 {
  math.sum_of_pairs(@center, point, (a, b) => (a - b) * (a - b)).sqrt()
}

// The floor is a power of the first coordinate, scaled to have its mass.
pub data Landscape { site: Site, bells: List<Bell>, floor_mass: F64 = 0.0, floor_power: Int = 0 }

pub fn Landscape.value(self, point: [F64]) -> F64 {
  peaks = @bells.sum(bell => bell.mass * (-bell.distance(point).powi(2) / 2.0).exp())
  floor = @floor_mass * point[0].powi(@floor_power) / @site.moment(@floor_power)
  peaks / tau.sqrt().powi(@site.n) + floor
}

pub fn Landscape.exact(self) -> F64 { @floor_mass + @bells.sum(bell => bell.mass) }
