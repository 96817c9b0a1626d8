// What edits cost. The methods here, whose names start with `of`, are for users to call. A *price*
// is always that of a move.
part cost_specs, former_cost_specs

import ./forest { Edit, Step }
import ./pairing { Pair }

pub type Cost = Int where it >= 0

// The cost of each kind of edit, as a function of its labels. `relabel` takes the old label and
// then the new one, and is only asked about labels that differ.
pub data Costs<Label: Owned> {
  insert: fn(Label) -> Cost,
  delete: fn(Label) -> Cost,
  relabel: fn(Label, Label) -> Cost,
}

// Costs under which the distance is the number of edits.
pub fn Costs.unit() -> Costs<Label> {
  Costs { insert: one<Label>, delete: one<Label>, relabel: one_for_two<Label> }
}

fn one<Label: Owned>(_label: Label) -> Cost { 1 }
fn one_for_two<Label: Owned>(_from: Label, _to: Label) -> Cost { 1 }

// Returns what it costs to turn one label into another, which is nothing if they're equal.
pub fn Costs.of_change<Label: Owned + Equal>(self, from: Label, to: Label) -> Cost {
  // The code and the claims about it both use this, so it needs its own.
  claim if from == to { result == 0 }
  claim if from != to { result == @relabel(from, to) }
  claim result == @change_cost(from, to)

  if from == to { 0 } else { @relabel(from, to) }
}

// Returns what an edit costs.
pub fn Costs.of<Label: Owned + Equal>(self, change: Edit<Label>) -> Cost {
  claim if change is :relabel(_, from, to) and from != to { result == @relabel(from, to) }
  claim if change is :relabel(_, from, to) and from == to { result == 0 }
  claim if change is :delete(_, label) { result == @delete(label) }
  claim if change is :insert(_, label, _, _) { result == @insert(label) }
  claim result == @edit_cost(change)

  match change {
    :relabel(_, from, to) => @of_change(from, to)
    :delete(_, label) => @delete(label)
    :insert(_, label, _, _) => @insert(label)
  }
}

// Returns what a move or an edit costs. Every move has the same price, whatever its size.
pub fn Costs.of_step<Label: Owned + Equal>(self, step: Step<Label>, move_price: Cost) -> Cost {
  claim if step is :plain(change) { result == @of(change) } else { result == move_price }
  claim result == @step_cost(step, move_price)

  match step {
    :move(_, _, _, _) => move_price
    :plain(change) => @of(change)
  }
}
