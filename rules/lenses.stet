// Lets a box's rules sample a cell of a part that has infinite sides.
//
// The rules see the cell as it's drawn, where a value counts for more by as much as its
// surroundings have shrunk. The function only sees real coordinates.
import ../geometry/charts { Chart }
import ../geometry/shapes { Interval }
import ../geometry/stretches { Spot }
import ./box_rule
import ./tally { Tally, Verdict }

// `spots` and `point` both say where the latest sample really was.
pub type Lens { chart: Chart, sides: List<Interval>, spots: List<Spot>, point: List<F64> }

pub fn Lens.new(chart: Chart, sides: [Interval]) -> Lens {
  Lens {
    chart,
    sides: copy sides,
    spots: sides.map(_ => Spot { x: 0.0, remoteness: 1.0 }),
    point: sides.map(_ => 0.0),
  }
}

// Returns the box for the rules to sample. Along a stretched axis, a coordinate is a fraction.
pub fn Lens.drawn_sides(self) -> List<Interval> {
  List.filled_by(@sides.size, axis => {
    if @chart.along(axis) is none { @sides[axis] } else { Interval { low: 0.0, high: 1.0 } }
  })
}

pub fn Lens.sample<E>(edit self, drawn: [F64], edit out: [F64], f: fn([F64], edit [F64]) fails E)
    fails E {
  for axis, edit spot in @spots {
    if @chart.along(axis) is some(stretch) {
      spot = stretch.at(@sides[axis], drawn[axis])
    } else {
      spot.x = drawn[axis]
    }

    @point[axis] = spot.x
  }

  f(@point, edit out)
  for spot in @spots {
    for edit value in out { value = spot.weigh(value) }
  }
}

// Returns what a value at the cell's center counts for.
pub fn Lens.weigh(self, value: F64) -> F64 {
  var weighed = value
  for axis, side in @sides {
    if @chart.along(axis) is some(stretch) { weighed = stretch.at(side, 0.5).weigh(weighed) }
  }

  weighed
}

pub fn Lens.verdict(self, tally: Tally, output: Size) -> Verdict {
  cores = List.filled_by(@sides.size, axis => @chart.core(axis, @sides[axis]))
  box_rule.verdict(tally, cores, output)
}
