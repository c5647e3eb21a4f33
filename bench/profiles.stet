// Counts how often a success gets a peak wrong although a sample came near it. There are thousands
// of trials, in parts of drawn widths, since the worst mistakes are the rarest.
import cubature { Tolerance, integrate }
import math { pi, tau }
import random { Rng }
import ./bells { Site }
import ./surveys { Survey }

// The first three are normal. A bump is a polynomial that comes down smoothly to 0, and stays
// there.
pub type Profile = round | stretched | tilted | bump

const bump_radius = 4.0

// A peak whose mass is 1. It has a standard deviation for each axis. If it's tilted, its center on
// the other axes moves along with the first coordinate.
data Peak { profile: Profile, center: List<F64>, deviations: List<F64> }

fn Peak.draw(profile: Profile, site: Site, edit rng: Rng) -> Peak {
  Peak {
    profile,
    center: site.draw_center(edit rng),
    deviations: List.filled_by(site.n, axis => match profile {
      :stretched => 0.1.pow(rng.float())
      :tilted if axis > 0 => 0.1.pow(rng.float())
      else => 1.0
    }),
  }
}

// This is in standard deviations.
fn Peak.distance(self, point: [F64]) -> F64 {
  var squares = 0.0
  for axis, x in point {
    shift = if @profile is :tilted and axis > 0 { point[0] - @center[0] } else { 0.0 }
    squares += ((x - @center[axis] - shift) / @deviations[axis]).powi(2)
  }

  squares.sqrt()
}

fn Peak.height(self, distance: F64) -> F64 {
  if @profile is :bump {
    n = @center.size
    mass = 6.0 * (bump_radius * pi.sqrt()).powi(n) / (F64(n) / 2.0 + 4.0).gamma()
    return max(1.0 - (distance / bump_radius).powi(2), 0.0).powi(3) / mass
  }

  var height = (-distance * distance / 2.0).exp()
  for deviation in @deviations { height /= tau.sqrt() * deviation }
  height
}

// This only counts the runs in which a sample came within 2 standard deviations.
pub fn survey(profile: Profile, is_box: Bool, n: Int, tolerance: F64, trials: Int) -> Survey {
  var outcome = Survey {}
  for seed in 0..trials {
    var rng = random.new(seed)
    site = Site { is_box, n, width: (if is_box { 17.0 } else { 45.0 }) * 6.0.pow(rng.float()) }
    peak = Peak.draw(profile, site, edit rng)
    var nearest = F64.infinity()
    report = integrate([site.part()], [Tolerance { relative: tolerance }], (point, edit out) => {
      distance = peak.distance(point)
      nearest = min(nearest, distance)
      out[0] = peak.height(distance)
    })

    if nearest <= 2.0 {
      outcome.count(report, 1.0, Tolerance { relative: tolerance })
    }
  }

  outcome
}

fn main() {
  for profile in Profile.all {
    for (is_box, n) in [(true, 1), (true, 2), (false, 1), (false, 2)] {
      for tolerance in [1e-2, 1e-3, 1e-5] {
        part = Site { is_box, n, width: 1.0 }.name()
        Console.print(
          "{profile}, {part}, {tolerance}: {survey(profile, is_box, n, tolerance, 4000)}"
        )
      }
    }
  }
}
