// Polynomials that are 0 on all of a part's mirror planes, and whose integrals are known. Its
// surveys count how often they still go unnoticed.
import cubature { Tolerance, integrate }
import random { Rng }
import ./bells { Site }
import ./surveys { Survey }

// What has to differ from one axis to the next, for a term not to be 0. In a box that's the
// distances from the center or else the coordinates, and in a simplex it's the vertices' weights.
type Variable = distance | coordinate | weight

// This is the product of the variables' squared differences on some of the axes. Each variable v
// also gives a factor of v^rise * (1 - v)^fall, which moves the lobes between the planes.
pub type Lobes { site: Site, variable: Variable, axes: List<Int>, rise: Int, fall: Int, scale: F64 }

// Draws lobes with this mean over the part. A box needs two dimensions, and a simplex three.
pub fn Lobes.draw(site: Site, mean: F64, edit rng: Rng) -> Lobes {
  variable: Variable = if not site.is_box {
    :weight
  } else if site.n >= 4 and rng.chance(0.5) {
    :coordinate
  } else {
    :distance
  }

  all = List.filled_by(if site.is_box { site.n } else { site.n + 1 }, axis => axis)
  fewest = if variable is :distance { 2 } else { 4 }
  count = if rng.chance(0.5) { all.size } else { rng.between(fewest, all.size) }
  lobes = Lobes {
    site,
    variable,
    axes: rng.sample(all, count),
    rise: rng.between(Int(variable is :distance), 3),
    fall: if site.is_box { rng.between(0, 4) } else { 0 },
    scale: 1.0,
  }

  Lobes { ..lobes, scale: mean / lobes.unscaled_mean() }
}

// Returns whether it's 0 on the planes between every two axes, and not just some.
pub fn Lobes.is_on_all_axes(self) -> Bool { @axes.size == @site.n + Int(not @site.is_box) }

pub fn Lobes.value(self, point: [F64]) -> F64 {
  variables = @axes.map(axis => {
    along = (if axis == @site.n { @site.width - point.sum() } else { point[axis] }) / @site.width
    if @variable is :distance { (2.0 * along - 1.0).powi(2) } else { along }
  })

  var product = @scale
  for at, v in variables {
    product *= v.powi(@rise) * (1.0 - v).powi(@fall)
    for other in variables[..at] { product *= (v - other) * (v - other) }
  }

  product
}

// These are Selberg's integrals.
fn Lobes.unscaled_mean(self) -> F64 {
  (m, n) = (F64(@axes.size), F64(@site.n))
  a = F64(@rise) + if @variable is :distance { 0.5 } else { 1.0 }
  b = F64(@fall) + 1.0

  var log_mean = match @variable {
    :distance => -m * 2.0.ln()
    :coordinate => 0.0
    :weight => (n + 1.0).ln_gamma() - (n + 1.0 + m * (m - 1.0 + F64(@rise))).ln_gamma()
  }

  for k in 0..@axes.size {
    j = F64(k)
    log_mean += (a + j).ln_gamma() + (j + 2.0).ln_gamma()
    if @site.is_box {
      log_mean += (b + j).ln_gamma() - (a + b + m + j - 1.0).ln_gamma()
    }
  }

  log_mean.exp()
}

// This stops a run at its first cell.
const any_error = Tolerance { absolute: F64.infinity() }

// Tries 1000 lobes with this mean, on a floor of exp(rate * x) in a box, where x is the first
// coordinate. A simplex's floor is (1 + rate * x)^-(n + 1). Each is scaled to have a mean of 1.
// A miss is a success whose own error estimate was below the true error.
fn survey(site: Site, mean: F64, rate: F64, tolerance: Tolerance) -> Survey {
  volume = site.part().shape.volume() else panic("the part isn't flat")
  var rng = random.new(site.n), found = Survey {}
  for _ in 0..1000 {
    lobes = Lobes.draw(site, mean, edit rng)
    report = integrate([site.part()], [tolerance], (point, edit out) => {
      out[0] = lobes.value(point)
        + if site.is_box and rate > 0.0 {
          (rate * point[0]).exp() * rate / rate.expm1()
        } else {
          (1.0 + rate) * (1.0 + rate * point[0]).powi(-site.n - 1)
        }
    })

    found.count_within(report, (1.0 + mean) * volume, report.totals[0].error)
  }

  found
}

// Returns how many orderings of n coordinates the first samples of a cube fall in.
fn orderings_sampled(n: Int) -> Int {
  var seen = Set<List<Int>>()
  _ = integrate([Site { is_box: true, n, width: 1.0 }.part()], [any_error], (point, edit out) => {
    ranks: List<Int> = point.map(x => point.count(other => other < x))
    if Set.of(ranks).size == n { seen.add(ranks) }
    out.fill(0.0)
  })

  seen.size
}

fn main() {
  for is_box in [true, false] {
    for n in (if is_box { 2 } else { 3 })..=10 {
      site = Site { is_box, n, width: 1.0 }
      Console.print("{site.name()}, level: {survey(site, 1.0, 0.0, any_error)}")
    }
  }

  for (is_box, n, rate) in [(true, 2, 3.0), (true, 3, 3.0), (false, 3, 1.0)] {
    site = Site { is_box, n, width: 1.0 }
    for mean in [1e-1, 1e-2, 1e-3] {
      for relative in [1e-3, 1e-4] {
        found = survey(site, mean, rate, Tolerance { relative })
        Console.print("{site.name()}, {mean} of a curve, to {relative}: {found}")
      }
    }
  }

  for n in 3..=5 {
    Console.print("{orderings_sampled(n)} orderings of {n} are sampled")
  }
}
