// Every cell that a run has measured, and the cuts that led from one to another.
//
// A `cell` is a position in the mesh, which a split reuses. A `node` is a position here, and stays
// with what it was measured for.
import ./domains { Solid }
import ./geometry/cuts { Cut, Side }
import ./geometry/marks { Mark }
import ./meshes { Cell }

// What was measured in a cell. `errors` has the rules' own estimate for each output, and `values`
// has a row of outputs for each sample.
pub data Record { volume: F64, errors: List<F64>, values: List<F64> }

pub fn Record.values_at(self, sample: Size) -> [F64] { @values.chunk(sample, @errors.size) }

// A node's halves are next to each other, in the order of their sides.
type Fork { cut: Cut, lower: Size }
type Node { record: Record, cell: Size, parent: Size?, fork: Fork? = none }

pub type History { nodes: List<Node>, node_of_cell: List<Size> }

// A run's cells and their history, and the part that a split is in.
pub data View { cells: [Cell], history: read History, solid: read Solid }

pub fn History.new() -> History { History { nodes: [], node_of_cell: [] } }

// This and `split` number the cells as the mesh does.
pub fn History.add(edit self, take record: Record) {
  cell = @node_of_cell.size
  @node_of_cell.push(@nodes.size)
  @nodes.push(Node { record, cell, parent: none })
}

pub fn History.split(edit self, cell: Size, cut: Cut, take lower: Record, take upper: Record) {
  parent = @node_of_cell[cell]
  @nodes[parent].fork = Fork { cut, lower: @nodes.size }
  @node_of_cell[cell] = @nodes.size
  @nodes.push(Node { record: lower, cell, parent })

  added = @node_of_cell.size
  @node_of_cell.push(@nodes.size)
  @nodes.push(Node { record: upper, cell: added, parent })
}

pub fn History.record_at(self, node: Size) -> read Record { @nodes[node].record }
pub fn History.record_of(self, cell: Size) -> read Record { @record_at(@node_of_cell[cell]) }

// One cut on the way down from a part. `node` is what was cut, and `side` is the half to go on in.
pub data Step { node: Size, cut: Cut, side: Side }

fn History.step_to(self, node: Size) -> Step? {
  parent = try @nodes[node].parent
  fork = @nodes[parent].fork else panic("a parent was cut")
  Step { node: parent, cut: fork.cut, side: Side.all[node - fork.lower] }
}

fn History.step_to_half(self, node: Size) -> Step {
  @step_to(node) else panic("the cell was made by that many cuts")
}

pub fn History.last_cut(self, cell: Size) -> Cut { @step_to_half(@node_of_cell[cell]).cut }

// Returns the last cuts that made a cell, latest first.
pub fn History.steps_back(self, cell: Size, count: Size) -> List<Step> {
  var node = @node_of_cell[cell]
  List.filled_by(count, _ => {
    step = @step_to_half(node)
    node = step.node
    step
  })
}

// Where the center of one of a cell's faces touches another cell. The mark is in that neighbor.
pub data Contact { face: Size, neighbor: Size, mark: Mark }

pub fn History.contacts(self, cell: Size, take face_centers: List<Mark>) -> List<Contact> {
  var contacts = List<Contact>()
  for face, center in take face_centers {
    var mark = center
    neighbor = @cross(cell, edit mark) else continue
    contacts.push(Contact { face, neighbor, mark })
  }

  contacts
}

// Takes a mark on one of a cell's faces, and turns it into a mark in the cell on the other side,
// which it returns. Returns none if the face is on the boundary of the part.
fn History.cross(self, cell: Size, edit mark: Mark) -> Size? {
  var node = @node_of_cell[cell]
  loop {
    step = try @step_to(node)
    mark.climb_from(step.cut, step.side)
    if mark.is_on(step.cut) {
      other = step.side.other()
      mark.descend_to(step.cut, other)
      sibling = node - Int(step.side) + Int(other)
      return @descend(sibling, edit mark)
    }

    node = step.node
  }
}

// Follows a mark from a node down to the cell that has it.
fn History.descend(self, start: Size, edit mark: Mark) -> Size {
  var node = start
  while @nodes[node].fork is some(fork) { node = fork.lower + Int(mark.descend(fork.cut)) }
  @nodes[node].cell
}
