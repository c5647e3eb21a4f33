// Chooses whose turn it is to have a cell split: the overall totals', or one label's.
//
// Nothing here sees a tolerance or a budget, for the reason that meshes.stet gives.
import sorted { SortedSet }

// How much a label needs a turn. In each field, the lower comes first.
type Rank { turns: Size, accuracy: Int }

// A label is a position, and has a rank while a split could improve it. There may be as many labels
// as parts, so they're kept in order and never searched.
pub type Rota {
  ranks: List<Rank?>,
  by_turns: SortedSet<(Size, Size)> = SortedSet.new(),
  by_accuracy: SortedSet<(Int, Size)> = SortedSet.new(),
  label_turns: Size = 0,
  // The samples of the cells that were split for labels, less those for the overall totals. Turns
  // wouldn't do, since in many dimensions a box costs far more than a simplex.
  label_surplus: Int = 0,
}

pub fn Rota.new(labels: Size) -> Rota { Rota { ranks: List.filled(labels, none) } }

// Records how many turns a label has had, and its relative error, or none if it can't improve.
pub fn Rota.post(edit self, label: Size, turns: Size, relative_error: F64?) {
  if @ranks[label].take() is some(rank) {
    _ = @by_turns.remove((rank.turns, label))
    _ = @by_accuracy.remove((rank.accuracy, label))
  }

  // A float can't be a key, but the bits of those that aren't negative are in the same order.
  error = relative_error else return
  rank = Rank { turns, accuracy: -Int(error.bits()) }
  _ = @by_turns.add((rank.turns, label))
  _ = @by_accuracy.add((rank.accuracy, label))
  @ranks[label] = rank
}

// Records a split that was for a label, or else for the overall totals, of a cell with this cost.
pub fn Rota.charge(edit self, label: Size?, cost: Int) {
  if label is none {
    @label_surplus -= cost
  } else {
    @label_surplus += cost
    @label_turns += 1
  }
}

// The overall totals get half of the calls, and the labels share the rest.
pub fn Rota.is_overall_due(self) -> Bool { @label_surplus >= 0 }

// Every other turn goes to the label with the worst relative error, so that many easy labels can't
// slow a hard one much. The rest go to the one that has had the fewest, so that a hard label with a
// loose tolerance can't starve an easy one with a tight tolerance.
pub fn Rota.next_label(self) -> Size? {
  if @label_turns % 2 == 0 { (try @by_accuracy.first()).1 } else { (try @by_turns.first()).1 }
}
