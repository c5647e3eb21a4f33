// Random functions on the unit cube whose integrals are known. Most are from Genz's test package.
import cubature { Part }
import math { pi }
import random { Rng }

pub type Family = wave | peak | gaussian | kink | step | ball | root

// On each axis, `rate` is how fast the function changes, and `place` is where its feature is.
pub data Axis { rate: F64, place: F64 }
pub data Example { family: Family, axes: List<Axis> }

pub fn Example.draw(family: Family, n: Int, edit rng: Rng) -> Example {
  axes =
    List.filled_by(n, _ => Axis { rate: 1.0 + 7.0 * rng.float(), place: 0.05 + 0.9 * rng.float() })
  Example { family, axes }
}

pub fn Example.value(self, point: [F64]) -> F64 {
  var sum = 0.0, product = 1.0
  for k, axis in @axes {
    offset = point[k] - axis.place
    scaled = axis.rate * offset
    match @family {
      :wave => sum += scaled
      :peak => product /= 1.0 + scaled * scaled
      :gaussian => sum += scaled * scaled
      :kink => sum += scaled.abs()
      :step => sum += if k == 0 and offset > 0.0 { F64.infinity() } else { point[k] }
      :ball => sum += point[k] * point[k]
      :root => sum += if k == 0 { point[k].ln() * 0.8 * axis.place } else { point[k] }
    }
  }

  match @family {
    :wave => 2.0 + sum.cos()
    :peak => product
    :ball => if sum.sqrt() < @radius() { 1.0 } else { 0.0 }
    :gaussian | :kink | :step | :root => (-sum).exp()
  }
}

fn Example.radius(self) -> F64 { 0.5 + @axes[0].place / 2.0 }

pub fn Example.exact(self) -> F64 {
  var phase = 0.0, product = 1.0
  for k, axis in @axes {
    (below, above) = (axis.rate * axis.place, axis.rate * (1.0 - axis.place))
    phase += (above - below) / 2.0
    product *= match @family {
      :wave => 2.0 * (axis.rate / 2.0).sin() / axis.rate
      :peak => (below.atan() + above.atan()) / axis.rate
      :gaussian => pi.sqrt() / 2.0 * (below.erf() + above.erf()) / axis.rate
      :kink => (2.0 - (-below).exp() - (-above).exp()) / axis.rate
      :step => 1.0 - (if k == 0 { -axis.place } else { -1.0 }).exp()
      :ball => @radius() * pi.sqrt() / 2.0
      :root => if k == 0 { 1.0 / (1.0 - 0.8 * axis.place) } else { 1.0 - (-1.0).exp() }
    }
  }

  match @family {
    :wave => 2.0 + phase.cos() * product
    :ball => product / (F64(@axes.size) / 2.0 + 1.0).gamma()
    else => product
  }
}

pub fn cube_as_box(n: Int) -> List<Part> { [Part.box("cube", List.filled(n, (0.0, 1.0)))] }

// There's a simplex for each order in which a path from one corner to the opposite takes the axes.
pub fn cube_as_simplices(n: Int) -> List<Part> {
  var paths: List<List<List<F64>>> = [[List.filled(n, 0.0)]]
  for step in 0..n {
    var longer = List<List<List<F64>>>()
    for path in paths {
      for axis in 0..n {
        if path[step][axis] == 1.0 { continue }
        var next = copy path[step]
        next[axis] = 1.0
        longer.push(path + [next])
      }
    }

    paths = longer
  }

  paths.map(path => Part.simplex("cube", path))
}
