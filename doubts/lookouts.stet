// Makes each cell answer for what the rest of its part has seen, since its own samples can miss it.
//
// Three kinds of evidence divide the work, and each can call for a higher error, which is a doubt.
// - A witness looks back. It's a sample that an earlier, larger cell took inside this one, and it
//   keeps a peak from being lost in a split.
// - An alarm looks across a face. It says that a much smaller neighbor had to be split, and it
//   catches the edge of a peak that no sample in this cell has seen.
// - A lead looks along a thin ridge. It starts from a witness that's still a spike after many cuts,
//   and goes from cell to cell, so that a piece answers for the whole length.
//
// The doubts have to be heeded in the order that they're returned. Each one that raises an error
// also reconsiders the direction that the one before it chose, so another order makes other splits.
import ../geometry/marks
import ../histories { View }
import ../meshes { Doubt, Split }
import ./alarms { Alarms }
import ./leads { Leads }
import ./witnesses { Witnesses }

pub type Lookout { alarms: Alarms, witnesses: Witnesses, leads: Leads }

pub fn Lookout.new() -> Lookout {
  Lookout { alarms: Alarms.new(), witnesses: Witnesses.new(), leads: Leads.new() }
}

// Returns the doubts for the neighbors of a cell that's about to be split.
pub fn Lookout.warn_neighbors(edit self, cell: Size, view: View) -> List<Doubt> {
  contacts =
    view.history.contacts(cell, marks.face_centers(view.cells[cell].shape, view.solid.chart))

  // The leads go first, so that one that a neighbor puts an end to doesn't sound an alarm.
  passed_on = @leads.pass_on(cell, contacts, view)
  passed_on + @alarms.sound(cell, contacts, @leads.errors_in(cell, view), view)
}

// Gives all that a cell held to its halves, right after it's split, and returns their doubts.
pub fn Lookout.hand_down(edit self, split: Split, view: View) -> List<Doubt> {
  var doubts = @alarms.hand_down(split, view)
  doubts += @witnesses.hand_down(split, view)

  // The leads go last, since new ones start from the witnesses that each half now has.
  doubts += @leads.hand_down(split, view, @witnesses)
  doubts
}
