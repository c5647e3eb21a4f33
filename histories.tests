import random
import ./geometry/charts
import ./geometry/cuts { Direction }
import ./geometry/places { point_at, uneven_box, uneven_triangle }
import ./geometry/shapes { Shape }

// Makes random cuts in a part, and returns their history and the final cells.
fn cut_up(part: Shape, seed: u32) -> (History, List<Shape>) {
  var rng = random.new(seed), history = History.new(), cells: List<Shape> = [part]
  blank = Record { volume: 0.0, errors: [], values: [] }
  history.add(blank)
  for _ in 0..20 {
    cell = rng.below(cells.size)
    direction = rng.choice(cuts.directions(part)) else panic("a shape has a direction")
    (lower, upper) = cuts.halves(cells[cell], direction)
    history.split(cell, Cut.new(direction, lower.shape), blank, blank)
    cells[cell] = lower.shape
    cells.push(upper.shape)
  }

  (history, cells)
}

// This goes by the user's coordinates, and by the signed areas that the point makes with the edges.
fn is_on_boundary(part: Shape, point: [F64]) -> Bool {
  match part {
    :box(sides) => [0, 1].any(axis => [sides[axis].low, sides[axis].high].has(point[axis]))
    :simplex(vertices) => [0, 1, 2].any(at => {
      (a, b) = (vertices[at], vertices[(at + 1) % 3])
      (a[0] - point[0]) * (b[1] - point[1]) == (a[1] - point[1]) * (b[0] - point[0])
    })
  }
}

test "a face leads to the same point in another cell, unless it's on the part's boundary" (
  seed: u32,
  is_box: Bool,
) {
  part = if is_box { uneven_box } else { uneven_triangle }
  (history, cells) = cut_up(part, seed)
  for cell, shape in cells {
    for face, center in marks.face_centers(shape, charts.plain) {
      point = point_at(shape, places.face_places(shape)[face])
      var mark = copy center
      found = history.cross(cell, edit mark)
      expect (found is none) == is_on_boundary(part, point)
      other = found else continue
      expect other != cell
      if is_box {
        expect mark.coordinates == point and has(cells[other], point)
      } else {
        expect mark.coordinates.all(x => 0.0 <= x <= 1.0)
        expect point_at(cells[other], mark.coordinates) == point
      }
    }
  }
}

// The cells close in on the center, so that they're soon a smaller fraction of the part than a
// float can tell from 0.
test "a box's face leads to a cell that touches it, however small they are" (seed: u32) {
  var rng = random.new(seed), history = History.new()
  var cells: List<Shape> = [:box(List.filled(2, shapes.Interval { low: -1e30, high: 1e30 }))]
  blank = Record { volume: 0.0, errors: [], values: [] }
  history.add(blank)
  for _ in 0..700 {
    at_center =
      List.filled_by(cells.size, cell => cell).filter(cell => has(cells[cell], [0.0, 0.0]))
    cell = rng.choice(at_center) else panic("the cells cover the part")
    direction = Direction.axis(rng.below(2))
    (lower, upper) = cuts.halves(cells[cell], direction)
    history.split(cell, Cut.new(direction, lower.shape), blank, blank)
    cells[cell] = lower.shape
    cells.push(upper.shape)
  }

  for cell, shape in cells {
    for center in marks.face_centers(shape, charts.plain) {
      point = center.coordinates
      var mark = copy center
      if history.cross(cell, edit mark) is some(other) {
        expect other != cell and has(cells[other], point)
      } else {
        expect point.any(x => x.abs() == 1e30)
      }
    }
  }
}

fn has(shape: Shape, point: [F64]) -> Bool {
  shape is :box(sides) and [0, 1].all(axis => sides[axis].low <= point[axis] <= sides[axis].high)
}
