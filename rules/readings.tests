import random
import ../geometry/shapes { box }
import ../tests/fixtures { discriminant, unit_box, unit_simplex }
import ../geometry/places

fn readings_of(
  shape: Shape,
  units: [F64],
  outputs: Size,
  f: fn([F64], edit [F64]),
) -> List<Reading> {
  volume = shape.volume() else panic("the shape isn't flat")
  from_tally(sample(shape, outputs, f), shape, volume, units)
}

fn reading_of(shape: Shape, units: [F64], f: fn([F64]) -> F64) -> Reading {
  readings_of(shape, units, 1, (point, edit out) => { out[0] = f(point) })[0]
}

test "a constant comes out exactly, with only rounding for its error, and needs no cut" {
  shape = each(box([(0.0, 2.0), (0.0, 3.0)]), Shape.simplex([[0.0, 0.0], [4.0, 0.0], [0.0, 3.0]]))
  reading = reading_of(shape, [1.0, 1.0], _ => 0.1)
  expect reading.value == 6.0 * 0.1
  expect 0.0 < reading.error < 1e-13
  expect reading.direction is none
}

test "each output has its own roughest axis, even if that's the shortest" {
  shape = box([(0.0, 4.0), (0.0, 1.0)])
  readings = readings_of(shape, [1.0, 1.0], 2, (p, edit out) => {
    out[0] = p[0].exp() + p[1].exp()
    out[1] = p[0] + (5.0 * p[1]).exp()
  })

  expect readings[0].direction == :axis(0) and readings[1].direction == :axis(1)
  exact = 4.0.expm1() + 4.0 * 1.0.expm1()
  expect readings[0].value.is_near(exact, readings[0].error) and readings[0].error < 0.15
}

test "a simplex is cut through its roughest edge, even if that's the shortest" {
  shape = Shape.simplex([[0.0, 9.0], [-1.0, 0.0], [1.0, 0.0]])
  expect reading_of(shape, [1.0, 1.0], p => (3.0 * p[0]).cosh()).direction == :edge(1, 2)
}

test "if no axis accounts for the error, the cut is across the longest in its own units" {
  shape = box([(-8.0, 8.0), (-1.0, 1.0), (-1.0, 1.0)])
  reading = reading_of(shape, [64.0, 4.0, 2.0], p => (p[0] / 100.0).exp() + (p[1] * p[2]).powi(4))
  expect reading.direction == :axis(2)
}

test "there's no cut if the rough axis is too narrow for one" {
  shape = box([(1.0, 1.0 + 1e-13), (0.0, 1.0)])
  reading = reading_of(shape, [1.0, 1.0], p => F64(Int(p[0] > 1.0 + 3e-14)))
  expect reading.direction is none and reading.error > 1e-15
}

test "there's no cut if a half's volume would be subnormal" {
  shape = box([(0.0, 2e-154), (0.0, 2e-154)])
  expect reading_of(shape, [1.0, 1.0], p => (p[0] * 1e154).exp()).direction is none
}

test "to get closer, a cell keeps its own cut unless that direction is much the shortest" {
  shape = box([(0.0, 8.0), (0.0, 1.0)])
  expect closer_direction(shape, 8.0, [2.0, 1.0], :axis(1)) == :axis(1)
  expect closer_direction(shape, 8.0, [1.0, 1.0], :axis(1)) == :axis(0)
  expect closer_direction(shape, 8.0, [16.0, 1.0], none) == :axis(1)
  expect closer_direction(box([(0.0, 2e-154), (0.0, 2e-154)]), 4e-308, [1.0, 1.0], none) is none
}

// Each of these has its error decided by a different part of the rules.
type Look = zero | constant | underflow | smooth | kink | step | stairs | hidden

fn Look.at(self, point: [F64]) -> F64 {
  x = point[point.size - 1]
  match self {
    :zero => 0.0
    :constant => 1e9
    :underflow => (x - 737.0).exp()
    :smooth => (5.0 * x).sin()
    :kink => (1.0 - x).powi(7) + 0.1 * max(x - 0.85, 0.0)
    :step => F64(Int(x > 0.99))
    :stairs => (2.9 * x).floor()
    :hidden => discriminant(point)
  }
}

test "an output's reading is the same alone as in any place among others" (seed: u32) {
  var rng = random.new(seed)
  n = rng.between(1, 6)
  shape = places.standard(if rng.chance(0.5) { unit_box(n).shape } else { unit_simplex(n).shape })

  looks = List.filled_by(rng.between(2, 12), _ => Look.all[rng.below(Look.all.size)])
  together = readings_of(shape, shape.widths(), looks.size, (point, edit out) => {
    for output, look in looks { out[output] = look.at(point) }
  })

  expect together == looks.map(look => reading_of(shape, shape.widths(), point => look.at(point)))
}
